#!/bin/sh
# Runs a month of hourly flights from Go, with a store and without, which takes up to a minute. Start it
# in the project's top folder, once the library is built.
set -e

cd hosts/go
go test -count=1 -v -run Month ./planner
