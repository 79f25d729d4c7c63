# Around the Baggage Carousel
A library, written in Stet and called from Go, that circulates bags past arriving passengers. It
shows how slow passport control fills a carousel with unclaimed luggage, and so blocks the bags of
those who are already waiting.

You supply the carousel (its length, speed, chutes, walls and porters), the carts and their bags, and
when each family gets to the hall.

- `Simulate` returns each flight's waits and blocked feed time, a timeline of the hall by the minute,
  each bag's trip, and where each family stood.
- `Compare` returns how each flight fares alone on the belt, and with the others.

## Running it
You need Go 1.24 or later, and a C compiler for cgo.

    stet build carousel.stet --lib c -o hosts/go/lib
    cd hosts/go
    go run ./planner

For a build to ship, write `release` in place of `build`. The sample planner's output begins:

    One flight. Families who use the smart gates arrive at the same times in each row.
    desks  porters  their mean wait  feed blocked  bags lifted
       24        0           12m18s         7m42s            0
        4        0           35m36s        68m22s            0
        4        2           18m59s        26m17s          188

Its figures for desks, carts and families are made up, and haven't been checked against a real hall.

## Calling it
In your go.mod, write `require carousel v0.0.0` and `replace carousel => PATH/hosts/go`.

```go
package main

import (
	"fmt"
	"log"

	"carousel"
)

func main() {
	belt := carousel.Carousel{Length: 6000, Speed: 50, Chutes: []carousel.Centimeters{0}}
	traffic := carousel.Traffic{
		Families: []carousel.Family{{Flight: 2, Arrives: 300, Width: 80, Reach: 50, GrabTime: 6}},
		Carts:    []carousel.Cart{{Arrives: 0, Chute: 0, FeedTime: 4}},
		Bags:     []carousel.Bag{{Family: 0, Cart: 0, Length: 70}, {Family: 0, Cart: 0, Length: 90}},
	}
	report, err := carousel.Simulate(belt, traffic)
	if err != nil {
		log.Fatal(err)
	}
	fmt.Println(report.Flights[0].Waits.Longest, "seconds") // 65 seconds
}
```

Lengths are whole centimeters, up to 1 km. Times are whole seconds from a start that you choose, up
to 31 days. A plan that's out of range or doesn't fit together gives an error. The same plan always
gives the same report, and goroutines may call at the same time. One large flight takes about 20 ms,
and a month of hourly ones about 20 s.

hosts/go/plan.go and report.go describe each field, and NOTES.md says how people and porters behave.
The library's exports are in carousel.stet, and the simulation is in reclaim/.

## What's proved
Of every report that the library's `simulate` returns:
- No two bags ever lay on the same part of the belt, and each took up its full length.
- Each bag has exactly one trip, with its steps in order: cart, belt, perhaps a porter's lift to the
  floor, and family. So it's in exactly one place at any time.
- Each bag was picked up by its own family, and no family left before it had all its loaded bags.

Of the steps within a run:
- A bag that's offered is kept back only if no long enough gap is passing the chute, and a family
  grabs only its own bags that are passing within reach. Working out which part of the belt is
  passing is only tested.
- No family stands in a wall or in another's place.

## What's only tested or checked
- **Timing and behavior:** who acts when, where families stand, who steps back and what porters lift.
  Whole runs are compared with a separate model that moves the belt a centimeter at a time.
- **That every run ends,** and that sound plans are accepted. That every bag has been collected and
  every family has left by the end is checked on every call.
- **The figures:** waits, blocked time, the timeline and the comparison.
- **The Go package,** which copies plans in and reports out. Numbers' ranges are checked on every
  call, and a panic in the library comes back as an error.
