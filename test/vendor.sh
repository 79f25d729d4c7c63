#!/bin/sh
# Checks that a planner that vendors its modules builds from the vendored copy alone.
set -e

work=$(mktemp -d)
trap 'rm -rf "$work"' EXIT

# The library is built in a copy of the package, which can be removed.
mkdir "$work/package" "$work/caller"
for file in hosts/go/*; do
  [ "$file" = hosts/go/lib ] || cp -R "$file" "$work/package"
done
stet build carousel.stet --lib c -o "$work/package/lib"

sed -n '/^```go$/,/^```$/p' README.md | grep -v '^```' > "$work/caller/main.go"
cd "$work/caller"
cat > go.mod <<END
module caller

go 1.24

require carousel v0.0.0

replace carousel => ../package
END

go run . > ../example.txt
echo "65 seconds" | diff - ../example.txt

go mod vendor
rm -r ../package
go run . > ../example.txt
echo "65 seconds" | diff - ../example.txt
