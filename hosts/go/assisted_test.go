package carousel_test

import (
	"slices"
	"testing"

	. "carousel"
	"carousel/internal/must"
)

// Two assisted families take the only two places, and wait for a cart that comes in second 110. The
// third family's bag enters in second 20.
func assistedPair() (Carousel, Traffic) {
	carousel := Carousel{Length: 1000, Speed: 50, Chutes: []Centimeters{0}, Walls: []Arc{{200, 800}}}
	return carousel, Traffic{
		Families: []Family{
			{Flight: 1, Width: 100, Assisted: true},
			{Flight: 1, Width: 100, Assisted: true},
			{Flight: 2, Arrives: 10, Width: 100},
		},
		Carts: []Cart{{Arrives: 110, FeedTime: 2}, {Arrives: 20, FeedTime: 2}},
		Bags:  []Bag{{0, 0, 100}, {1, 0, 100}, {2, 1, 100}},
	}
}

func TestOnlyAFamilyThatIsNotAssistedStepsBack(t *testing.T) {
	carousel, traffic := assistedPair()
	traffic.Families[1].Assisted = false
	expectEqual(t, must.Simulate(t, carousel, traffic).Stands, []Stand{
		{0, Arc{0, 100}, 0, 111},
		{1, Arc{100, 100}, 0, 20},
		{2, Arc{100, 100}, 20, 22},
		{1, Arc{100, 100}, 22, 114},
	})
}

func TestWhatAssistedFamiliesCostAnotherFlight(t *testing.T) {
	carousel, traffic := assistedPair()
	effects := must.Compare(t, carousel, traffic)
	expectEqual(t, []Seconds{effects[1].Alone.Waits.Mean, effects[1].Shared.Waits.Mean}, []Seconds{11, 110})
}

func TestARunEndsThoughAssistedFamiliesLockTheHall(t *testing.T) {
	carousel, traffic := assistedPair()
	traffic.Bags = append(traffic.Bags, slices.Repeat([]Bag{{2, 1, 100}}, 9)...)
	expectEqual(t, must.Simulate(t, carousel, traffic).Stands[0], Stand{0, Arc{0, 100}, 0, 110})
}
