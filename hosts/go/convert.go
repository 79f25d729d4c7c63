package carousel

// #include "lib/carousel.h"
import "C"

import "unsafe"

// lend converts a slice for the library to read, and keeps it in place until the call ends.
func lend[From, To any](c *call, items []From, convert func(From) To) (*To, C.size_t) {
	if len(items) == 0 {
		return nil, 0
	}
	converted := make([]To, len(items))
	for i, item := range items {
		converted[i] = convert(item)
	}
	c.pinner.Pin(&converted[0])
	return &converted[0], C.size_t(len(converted))
}

func (c *call) carousel(from Carousel) *C.carousel_Carousel {
	to := &C.carousel_Carousel{
		length:     C.int64_t(from.Length),
		speed:      C.int64_t(from.Speed),
		floor_time: C.int64_t(from.FloorTime),
		store: C.carousel_Store{
			capacity:   C.int64_t(from.Store.Capacity),
			notice:     C.int64_t(from.Store.Notice),
			fetch_time: C.int64_t(from.Store.FetchTime),
		},
	}
	to.chutes.data, to.chutes.size = lend(c, from.Chutes, func(position Centimeters) C.int64_t {
		return C.int64_t(position)
	})
	to.walls.data, to.walls.size = lend(c, from.Walls, func(wall Arc) C.carousel_Arc {
		return C.carousel_Arc{start: C.int64_t(wall.Start), length: C.int64_t(wall.Length)}
	})
	to.porters.data, to.porters.size = lend(c, from.Porters, func(p Porter) C.carousel_Porter {
		return C.carousel_Porter{
			position:  C.int64_t(p.Position),
			laps:      C.int64_t(p.Laps),
			lift_time: C.int64_t(p.LiftTime),
		}
	})
	return to
}

func (c *call) traffic(from Traffic) *C.carousel_Traffic {
	to := &C.carousel_Traffic{}
	to.families.data, to.families.size = lend(c, from.Families, func(f Family) C.carousel_Family {
		return C.carousel_Family{
			flight:          C.int64_t(f.Flight),
			arrives:         C.int64_t(f.Arrives),
			width:           C.int64_t(f.Width),
			reach:           C.int64_t(f.Reach),
			grab_time:       C.int64_t(f.GrabTime),
			has_missing_bag: C.bool(f.HasMissingBag),
			assisted:        C.bool(f.Assisted),
		}
	})
	to.carts.data, to.carts.size = lend(c, from.Carts, func(cart Cart) C.carousel_Cart {
		return C.carousel_Cart{
			arrives:   C.int64_t(cart.Arrives),
			chute:     C.int64_t(cart.Chute),
			feed_time: C.int64_t(cart.FeedTime),
		}
	})
	to.bags.data, to.bags.size = lend(c, from.Bags, func(bag Bag) C.carousel_Bag {
		return C.carousel_Bag{
			family: C.int64_t(bag.Family),
			cart:   C.int64_t(bag.Cart),
			length: C.int64_t(bag.Length),
		}
	})
	return to
}

// goSlice copies one of the library's lists.
func goSlice[From, To any](data *From, size C.size_t, convert func(From) To) []To {
	converted := make([]To, size)
	for i, item := range unsafe.Slice(data, size) {
		converted[i] = convert(item)
	}
	return converted
}

func goReport(from *C.carousel_Report) Report {
	history := from.history
	return Report{
		Flights:    goSlice(from.flights.data, from.flights.size, goSummary),
		Timeline:   goSlice(from.timeline.data, from.timeline.size, goSample),
		Trips:      goSlice(history.trips.data, history.trips.size, goTrip),
		Stands:     goSlice(history.stands.data, history.stands.size, goStand),
		Departures: goSlice(history.departures.data, history.departures.size, goTime),
		Ended:      Seconds(history.ended),
		StorePeak:  int(history.store_peak),
	}
}

func goSummary(from C.carousel_Summary) Summary {
	waits := from.waits
	return Summary{
		Flight:   int(from.flight),
		Families: int(from.families),
		Waits: Waits{
			Mean:    Seconds(waits.mean),
			Median:  Seconds(waits.median),
			P95:     Seconds(waits.p95),
			Longest: Seconds(waits.longest),
		},
		Bags:    int(from.bags),
		Stored:  int(from.stored),
		Lifted:  int(from.lifted),
		Blocked: Seconds(from.blocked),
		Behind:  Seconds(from.behind),
	}
}

func goEffect(from C.carousel_Effect) Effect {
	extra := from.extra
	return Effect{
		Alone:  goSummary(from.alone),
		Shared: goSummary(from.shared),
		Extra: Extra{
			MeanWait:    Seconds(extra.mean_wait),
			LongestWait: Seconds(extra.longest_wait),
			Blocked:     Seconds(extra.blocked),
		},
	}
}

func goSample(from C.carousel_Sample) Sample {
	return Sample{
		Time:           Seconds(from.time),
		OnCarts:        int(from.on_carts),
		InStore:        int(from.in_store),
		OnBelt:         int(from.on_belt),
		OnFloor:        int(from.on_floor),
		Collected:      int(from.collected),
		Unclaimed:      int(from.unclaimed),
		BlockedChutes:  int(from.blocked_chutes),
		Waiting:        int(from.waiting),
		WaitingForFeed: int(from.waiting_for_feed),
	}
}

func goTrip(from C.carousel_Trip) Trip {
	trip := Trip{
		Offered: Seconds(from.offered),
		Entry:   Entry{Seconds(from.entry.time), goArc(from.entry.spot)},
		Pickup:  Pickup{Seconds(from.pickup.time), int(from.pickup.family)},
	}
	if from.stored.is_some {
		stored := Seconds(from.stored.value)
		trip.Stored = &stored
	}
	if from.lift.is_some {
		trip.Lift = &Lift{Seconds(from.lift.value.time), int(from.lift.value.porter)}
	}
	return trip
}

func goStand(from C.carousel_Stand) Stand {
	return Stand{int(from.family), goArc(from.place), Seconds(from.from), Seconds(from.until)}
}

func goTime(from C.int64_t) Seconds { return Seconds(from) }

func goArc(from C.carousel_Arc) Arc {
	return Arc{Centimeters(from.start), Centimeters(from.length)}
}
