package carousel_test

import (
	"testing"

	. "carousel"
	"carousel/internal/must"
)

// The jammed plan, with a store that has room for all of flight 1's bags.
func withStore() (Carousel, Traffic) {
	carousel, traffic := jammed()
	carousel.Store = Store{Capacity: 20, Notice: 60, FetchTime: 30}
	return carousel, traffic
}

func TestAStoreHoldsBagsUntilTheyAreDue(t *testing.T) {
	carousel, traffic := withStore()
	report := must.Simulate(t, carousel, traffic)
	for bag, trip := range report.Trips[:11] {
		stored := Seconds(2 * bag)
		expectEqual(t, trip.Stored, &stored)
		expectEqual(t, trip.Offered, 3570+stored)
	}
	expectEqual(t, report.Trips[11], Trip{nil, 60, Entry{60, Arc{0, 100}}, nil, Pickup{61, 1}})
	expectEqual(t, report.Flights, []Summary{
		{Flight: 1, Families: 1, Waits: Waits{16, 16, 16, 16}, Bags: 11, Stored: 11, Blocked: 14},
		{Flight: 2, Families: 1, Waits: Waits{1, 1, 1, 1}, Bags: 1},
	})
	expectEqual(t, report.Timeline[1], Sample{Time: 60, InStore: 11, OnBelt: 1, Waiting: 1})
	expectEqual(t, report.StorePeak, 11)

	carousel.Store.Capacity = report.StorePeak
	expectEqual(t, must.Simulate(t, carousel, traffic), report)
}

func TestAFlightAloneHasTheWholeStore(t *testing.T) {
	carousel, traffic := withStore()
	carousel.Store.Capacity = 1
	carousel.Chutes = []Centimeters{0, 500}
	traffic.Families[1].Arrives = 4000
	traffic.Carts[1] = Cart{Arrives: 0, Chute: 1, FeedTime: 2}
	traffic.Bags = traffic.Bags[10:]
	effects := must.Compare(t, carousel, traffic)
	expectEqual(t, []int{effects[1].Alone.Stored, effects[1].Shared.Stored}, []int{1, 0})
}
