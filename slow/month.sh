#!/bin/sh
# Runs a month of hourly flights from Go, as it is, with a store, with assisted families and with
# unclaimed bags, which takes about a minute. Start it in the project's top folder, once the library
# is built.
set -e

cd hosts/go
go test -count=1 -v -run Month ./planner
