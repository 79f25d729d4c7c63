#!/bin/sh
# Makes 20,000 calls at once from Go, twice, which takes about a minute on four cores. Start it in
# the project's top folder, once the library is built.
set -e

cd hosts/go
go test -count=1 -v -run LargeSweep ./planner
