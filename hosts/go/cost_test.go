package carousel_test

import (
	"fmt"
	"math/rand/v2"
	"slices"
	"testing"
	"time"

	. "carousel"
	"carousel/internal/cpu"
	"carousel/internal/must"
)

// Each of these keeps a crowd in the hall for about `wait`. The crowd's bags are all on cart 0.
var holdups = map[string]func(traffic *Traffic, wait Seconds){
	"a late cart": func(traffic *Traffic, wait Seconds) {
		traffic.Carts[0].Arrives = wait
	},
	"a slow cart ahead of theirs": func(traffic *Traffic, wait Seconds) {
		feedTime := min(wait, 3600)
		traffic.Carts = append(traffic.Carts, Cart{FeedTime: feedTime})
		for range wait / feedTime {
			traffic.Bags = append(traffic.Bags, Bag{Family: 0, Cart: 1, Length: 50})
		}
	},
	"a belt full of unclaimed bags": func(traffic *Traffic, wait Seconds) {
		traffic.Carts = append(traffic.Carts, Cart{})
		for range 40 {
			traffic.Bags = append(traffic.Bags, Bag{Family: len(traffic.Families), Cart: 1, Length: 50})
		}
		traffic.Families = append(traffic.Families, Family{Arrives: wait, Width: 80})
	},
	"an assisted family that has the whole edge, and waits for a late cart": func(traffic *Traffic, wait Seconds) {
		traffic.Carts[0].Arrives = wait
		traffic.Carts = append(traffic.Carts, Cart{Arrives: 1})
		traffic.Families[0] = Family{Width: 1500, Assisted: true}
		for index := range 10 {
			traffic.Bags = append(traffic.Bags, Bag{Family: 1 + index, Cart: 1, Length: 50})
		}
	},
	"an assisted family that has the whole edge, and a bag that wasn't loaded": func(traffic *Traffic, wait Seconds) {
		last := len(traffic.Families) - 1
		traffic.Carts[0].Arrives = wait
		traffic.Carts = append(traffic.Carts, Cart{Arrives: 1})
		traffic.Families[0] = Family{Flight: -1, Width: 1500, Assisted: true, HasMissingBag: true}
		traffic.Families[last].Flight = -1
		traffic.Bags = slices.DeleteFunc(traffic.Bags, func(bag Bag) bool { return bag.Family == 0 })
		traffic.Bags = append(traffic.Bags, Bag{Family: 1, Cart: 1, Length: 50})
	},
	"bags that weren't loaded": func(traffic *Traffic, wait Seconds) {
		traffic.Carts[0].Arrives = wait
		traffic.Bags = traffic.Bags[:1]
		for index := range traffic.Families {
			traffic.Families[index].Flight = 0
			traffic.Families[index].HasMissingBag = true
		}
	},
}

// crowd draws families of many widths and flights, who all get to the hall in its first minutes.
func crowd(seed uint64, size int) Traffic {
	rng := rand.New(rand.NewPCG(seed, 0))
	traffic := Traffic{Carts: []Cart{{Arrives: 1, FeedTime: 1}}}
	for family := range size {
		traffic.Families = append(traffic.Families, Family{
			Flight:   rng.IntN(20),
			Arrives:  Seconds(rng.IntN(300)),
			Width:    Centimeters(1 + rng.IntN(200)),
			Reach:    Centimeters(rng.IntN(60)),
			GrabTime: Seconds(rng.IntN(8)),
		})
		for range 1 + rng.IntN(2) {
			traffic.Bags = append(traffic.Bags, Bag{Family: family, Length: Centimeters(50 + rng.IntN(50))})
		}
	}
	return traffic
}

func TestFamiliesCostNothingWhileTheyWaitForTheFeed(t *testing.T) {
	seed := rand.Uint64()
	for name, holdUp := range holdups {
		expectCostsToAddUp(t, fmt.Sprintf("%s, seed %d", name, seed), 0,
			func(size int, wait Seconds) (Carousel, Traffic) {
				traffic := crowd(seed, size)
				holdUp(&traffic, wait)
				return Carousel{Length: 1500, Speed: 50, Chutes: []Centimeters{0}}, traffic
			})
	}
}

// The crowd's bags fill the store before anyone comes, so their flights have nothing left to unload.
// Then another flight's bags jam the belt.
func TestFamiliesCostNothingWhileTheirBagsAreInTheStore(t *testing.T) {
	const start = 2 * 60 * 60
	seed := rand.Uint64()
	expectCostsToAddUp(t, fmt.Sprint("seed ", seed), start, func(size int, wait Seconds) (Carousel, Traffic) {
		traffic := crowd(seed, size)
		store := Store{Capacity: len(traffic.Bags)}
		for index := range traffic.Families {
			traffic.Families[index].Arrives += start
		}
		holdups["a belt full of unclaimed bags"](&traffic, start+wait)
		traffic.Families[size].Flight = -1
		traffic.Carts[1].Arrives = 2
		return Carousel{Length: 1500, Speed: 50, Chutes: []Centimeters{0}, Store: store}, traffic
	})
}

// The work for a large crowd and the work for a long wait should add up, and not multiply. The plan
// has to keep its crowd in the hall for `wait` after `start`.
func expectCostsToAddUp(t *testing.T, name string, start Seconds, plan func(size int, wait Seconds) (Carousel, Traffic)) {
	const few, many, brief, long = 20, 2000, 600, 24 * 60 * 60
	cost := func(size int, wait Seconds) time.Duration {
		belt, traffic := plan(size, wait)
		var report Report
		spent := cpu.Time(func() { report = must.Simulate(t, belt, traffic) })
		if waiting := report.Timeline[(start+wait)/60-1].Waiting; waiting != size {
			t.Fatalf("%s: only %d of %d families were held up", name, waiting, size)
		}
		return spent
	}
	if apart, together := cost(many, brief)+cost(few, long), cost(many, long); together > 5*apart {
		t.Errorf("%s: a large crowd and a long wait took %v apart, and %v together", name, apart, together)
	}
}
