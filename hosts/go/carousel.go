// Package carousel simulates a baggage carousel, by calling a library that's written in Stet.
// Any number of goroutines may call it at once, and each gets the answer that it would get alone.
// When there are hundreds of calls, the later ones wait for a turn.
package carousel

// #cgo LDFLAGS: ${SRCDIR}/lib/libcarousel.a
// #include <stdlib.h>
// #include "lib/carousel.h"
import "C"

import (
	"embed"
	"errors"
	"runtime"
	"unsafe"
)

// Go only knows that the package needs the files in lib because they're embedded. Otherwise
// `go mod vendor` would leave them out, and the build cache wouldn't notice when they change. The
// linker drops this unused copy.
//
//go:embed lib
var _ embed.FS

// Simulate runs all the traffic on one carousel, until every family has left.
// If a number is out of range, or the parts of the plan don't fit together, the error says which.
func Simulate(carousel Carousel, traffic Traffic) (Report, error) {
	return callLibrary(carousel, traffic, trySimulate, goReport)
}

// Compare runs the flights together, and then each with the carousel to itself. It returns an
// Effect for each flight, in the order of Report.Flights, and refuses the plans that Simulate does.
func Compare(carousel Carousel, traffic Traffic) ([]Effect, error) {
	return callLibrary(carousel, traffic, tryCompare, func(effects *C.carousel_EffectList) []Effect {
		return goSlice(effects.data, effects.size, goEffect)
	})
}

// callLibrary gives a plan to one of the library's exports, and converts its answer for Go.
func callLibrary[Answer, Result any](
	carousel Carousel,
	traffic Traffic,
	export func(*C.carousel_Heap, *C.carousel_Carousel, *C.carousel_Traffic) outcome,
	convert func(*Answer) Result,
) (Result, error) {
	var none Result
	if err := checkRanges(carousel, traffic); err != nil {
		return none, err
	}
	c := beginCall()
	defer c.end()

	got := export(c.heap, c.carousel(carousel), c.traffic(traffic))
	if got.status != C.carousel_RETURNED {
		return none, stopped()
	}
	if !got.accepted {
		return none, c.refusal((*C.carousel_Problem)(got.union))
	}
	return convert((*Answer)(got.union)), nil
}

// An outcome is how an export ended. If it returned, its result is a C union, which holds the answer
// if the plan was accepted, and otherwise a Problem. Go has no unions, so cgo shows that as an array
// of bytes named anon0, and a cast through unsafe.Pointer is the only way to read a member in place.
type outcome struct {
	status   C.carousel_TryStatus
	accepted bool
	union    unsafe.Pointer
}

func trySimulate(heap *C.carousel_Heap, carousel *C.carousel_Carousel, traffic *C.carousel_Traffic) outcome {
	var result C.carousel_ReportOrProblem
	status := C.carousel_try_simulate(heap, carousel, traffic, &result)
	return outcome{status, result.kind == C.carousel_ReportOrProblem_ok, unsafe.Pointer(&result.anon0)}
}

func tryCompare(heap *C.carousel_Heap, carousel *C.carousel_Carousel, traffic *C.carousel_Traffic) outcome {
	var result C.carousel_EffectListOrProblem
	status := C.carousel_try_compare(heap, carousel, traffic, &result)
	return outcome{status, result.kind == C.carousel_EffectListOrProblem_ok, unsafe.Pointer(&result.anon0)}
}

// A call holds the memory that the library uses, until its result has been copied into Go's.
type call struct {
	heap   *C.carousel_Heap
	pinner runtime.Pinner
}

// Each call in the library has a thread to itself, and Go ends a process that has 10,000 threads. A
// call that's waiting for a turn needs none. There are enough turns to use every core, and far more,
// so that a short call isn't kept waiting by long ones.
var turns = make(chan struct{}, runtime.NumCPU()+256)

func beginCall() *call {
	turns <- struct{}{}

	// The library keeps the reason that a call stopped with its thread.
	runtime.LockOSThread()
	return &call{heap: (*C.carousel_Heap)(C.calloc(1, C.sizeof_carousel_Heap))}
}

func (c *call) end() {
	C.carousel_free_heap(c.heap)
	C.free(unsafe.Pointer(c.heap))
	c.pinner.Unpin()
	runtime.UnlockOSThread()
	<-turns
}

func stopped() error {
	return errors.New("carousel: " + C.GoString(C.carousel_stopped()))
}

func (c *call) refusal(problem *C.carousel_Problem) error {
	var text C.carousel_Text
	if C.carousel_try_explain(c.heap, problem, &text) != C.carousel_RETURNED {
		return stopped()
	}
	return errors.New("carousel: " + C.GoStringN(text.data, C.int(text.size)))
}
