package carousel

// #include "lib/carousel.h"
import "C"

import (
	"cmp"
	"fmt"
)

type limits struct{ low, high int64 }

var (
	lengths    = limits{1, C.carousel_max_length}
	positions  = limits{0, C.carousel_max_length - 1}
	speeds     = limits{1, C.carousel_max_speed}
	reaches    = limits{0, C.carousel_max_reach}
	laps       = limits{1, C.carousel_max_laps}
	arrivals   = limits{0, C.carousel_max_seconds}
	delays     = limits{0, C.carousel_max_delay}
	capacities = limits{0, C.carousel_max_capacity}
)

// checkRanges names the first number that's outside its fixed range. The library would refuse it
// too, but could only name its type. Indexes have no fixed range, and the library names those.
func checkRanges(carousel Carousel, traffic Traffic) error {
	err := cmp.Or(
		within(lengths, "Carousel.Length", carousel.Length),
		within(speeds, "Carousel.Speed", carousel.Speed),
		each("Carousel.Chutes", carousel.Chutes, func(chute Centimeters) error {
			return within(positions, "", chute)
		}),
		each("Carousel.Walls", carousel.Walls, func(wall Arc) error {
			return cmp.Or(within(positions, ".Start", wall.Start), within(lengths, ".Length", wall.Length))
		}),
		each("Carousel.Porters", carousel.Porters, func(porter Porter) error {
			return cmp.Or(
				within(positions, ".Position", porter.Position),
				within(laps, ".Laps", porter.Laps),
				within(delays, ".LiftTime", porter.LiftTime),
			)
		}),
		within(delays, "Carousel.FloorTime", carousel.FloorTime),
		within(capacities, "Carousel.Store.Capacity", carousel.Store.Capacity),
		within(delays, "Carousel.Store.Notice", carousel.Store.Notice),
		within(delays, "Carousel.Store.FetchTime", carousel.Store.FetchTime),
		each("Traffic.Families", traffic.Families, func(family Family) error {
			return cmp.Or(
				within(arrivals, ".Arrives", family.Arrives),
				within(lengths, ".Width", family.Width),
				within(reaches, ".Reach", family.Reach),
				within(delays, ".GrabTime", family.GrabTime),
			)
		}),
		each("Traffic.Carts", traffic.Carts, func(cart Cart) error {
			return cmp.Or(within(arrivals, ".Arrives", cart.Arrives), within(delays, ".FeedTime", cart.FeedTime))
		}),
		each("Traffic.Bags", traffic.Bags, func(bag Bag) error {
			return within(lengths, ".Length", bag.Length)
		}),
	)
	if err != nil {
		return fmt.Errorf("carousel: %v", err)
	}
	return nil
}

func within[Number ~int | ~int64](allowed limits, field string, value Number) error {
	if int64(value) < allowed.low || int64(value) > allowed.high {
		return fmt.Errorf("%s is %d, and must be from %d to %d", field, value, allowed.low, allowed.high)
	}
	return nil
}

// each returns the first error for a list's items, with that item's name in front of it.
func each[Item any](list string, items []Item, check func(Item) error) error {
	for index, item := range items {
		if err := check(item); err != nil {
			return fmt.Errorf("%s[%d]%v", list, index, err)
		}
	}
	return nil
}
