// Has cgo compile the C files that come with the library.
#include "lib/carousel_rt.c"
#include "lib/carousel_try.c"
