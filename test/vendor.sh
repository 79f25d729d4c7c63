#!/bin/sh
# Checks that a planner that vendors its modules builds from the vendored copy alone, and gets the
# same answers. The callers are README.md's example and the sample planner.
set -e

work=$(mktemp -d)
trap 'rm -rf "$work"' EXIT

# The library is built in a copy of the package, which can be removed.
mkdir "$work/package" "$work/caller"
for file in hosts/go/*; do
  [ "$file" = hosts/go/lib ] || cp -R "$file" "$work/package"
done
stet build carousel.stet --lib c -o "$work/package/lib"

sed -n '/^```go$/,/^```$/p' README.md | grep -v '^```' > "$work/caller/main.go"
cp -R hosts/go/planner "$work/caller"
rm "$work"/caller/planner/*_test.go
cd "$work/caller"
cat > go.mod <<END
module caller

go 1.24

require carousel v0.0.0

replace carousel => ../package
END

go run . > ../example.txt
echo "65 seconds" | diff - ../example.txt
go run ./planner > ../direct.txt

go mod vendor
rm -r ../package
go run . > ../example.txt
echo "65 seconds" | diff - ../example.txt
go run ./planner > ../vendored.txt
diff ../direct.txt ../vendored.txt
