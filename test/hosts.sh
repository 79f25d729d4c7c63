#!/bin/sh
# Builds the library for Go, and runs Go's tests with cgo's strictest checks on pointers.
set -e

stet build carousel.stet --lib c -o hosts/go/lib
cd hosts/go
go vet ./...
GOEXPERIMENT=cgocheck2 go test -short -count=1 ./...
go run ./planner
