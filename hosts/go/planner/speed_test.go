// Tests the library's speed, by comparing what two plans cost. These are here, and not with the
// package's other tests, because most of them use the sample planner's flights.

package main

import (
	"fmt"
	"math/rand/v2"
	"slices"
	"testing"
	"time"

	"carousel"
	"carousel/internal/cpu"
	"carousel/internal/must"
)

// timed makes a call, and returns its result and the processor time that it took.
func timed[Result any](t *testing.T, call func(*testing.T, carousel.Carousel, carousel.Traffic) Result,
	shape carousel.Carousel, traffic carousel.Traffic) (result Result, spent time.Duration) {
	t.Helper()
	spent = cpu.Time(func() { result = call(t, shape, traffic) })
	return result, spent
}

// expectAtMost checks that a harder plan took no more than `factor` times as long as a plain one.
func expectAtMost(t *testing.T, factor int, plain, harder time.Duration, name string) {
	t.Helper()
	t.Logf("%s: took %v, against %v", name, harder, plain)
	if harder > time.Duration(factor)*plain {
		t.Errorf("%s: that's more than %d times as long", name, factor)
	}
}

// With three desks and no porters the belt can't keep up, and some 3,000 families end up waiting.
func TestACongestedDayIsAboutAsQuickToRunAsAClearOne(t *testing.T) {
	day := regularFlights(24, 60*minute)
	_, flowing := timed(t, must.Simulate, belt(0), arrivals(manyDesks, day...))
	_, congested := timed(t, must.Simulate, belt(0), arrivals(3, day...))
	expectAtMost(t, 10, flowing, congested, "the congested day")
}

// Runs the traffic as it is, and then with one family in fifty assisted.
func expectAssistanceToBeQuick(t *testing.T, shape carousel.Carousel, traffic carousel.Traffic) {
	_, without := timed(t, must.Simulate, shape, traffic)
	for index := range traffic.Families {
		traffic.Families[index].Assisted = index%50 == 0
	}
	_, with := timed(t, must.Simulate, shape, traffic)
	expectAtMost(t, 3, without, with, "with assisted families")
}

func TestACongestedDayWithAssistedFamiliesIsAboutAsQuickToRun(t *testing.T) {
	expectAssistanceToBeQuick(t, belt(0), arrivals(3, regularFlights(24, 60*minute)...))
}

func TestAMonthWithAssistedFamiliesIsAboutAsQuickToRun(t *testing.T) {
	leaveTo(t, "slow/month.sh")
	expectAssistanceToBeQuick(t, belt(2), arrivals(manyDesks, regularFlights(31*24, 60*minute)...))
}

// The latest that a family can arrive, which is how a plan says that nobody comes for a bag.
const never = 31 * 24 * 60 * minute

// Each of these keeps an unclaimed bag out of the way until its owner comes.
var keepers = map[string]func(*rand.Rand) carousel.Carousel{
	"porters":             func(rng *rand.Rand) carousel.Carousel { return belt(1 + rng.IntN(2)) },
	"porters and a store": func(rng *rand.Rand) carousel.Carousel { return withStore(belt(2), 1+rng.IntN(ampleStore)) },
	"porters who let bags ride for days": func(rng *rand.Rand) carousel.Carousel {
		shape := belt(2)
		for index := range shape.Porters {
			shape.Porters[index].Laps = 500 + rng.IntN(501)
		}
		return shape
	},
}

// A wait in which nothing happens should cost nothing, whoever it's for and wherever their bags are.
func TestLateOwnersCostCompareLittle(t *testing.T) {
	const flights, families = 8, 240
	seed := rand.Uint64()
	for name, keeper := range keepers {
		rng := rand.New(rand.NewPCG(seed, 0))
		shape, traffic := keeper(rng), arrivals(manyDesks, regularFlights(flights, 60*minute)...)
		_, without := timed(t, must.Compare, shape, traffic)
		for flight := range flights {
			for range 1 + rng.IntN(2) {
				owner := &traffic.Families[flight*families+rng.IntN(families)]
				owner.Arrives = never - carousel.Seconds(rng.IntN(2)*rng.IntN(never/2))
				owner.Assisted, owner.HasMissingBag = rng.IntN(2) == 0, rng.IntN(2) == 0
			}
		}
		_, with := timed(t, must.Compare, shape, traffic)
		expectAtMost(t, 3, without, with, fmt.Sprintf("with late owners and %s, seed %d", name, seed))
	}
}

// Some of the figures, added up over the flights.
type totals struct {
	mean, p95, longest, blocked carousel.Seconds
	lifted                      int
}

func (sum *totals) add(flight carousel.Summary) {
	sum.mean += flight.Waits.Mean
	sum.p95 += flight.Waits.P95
	sum.longest += flight.Waits.Longest
	sum.blocked += flight.Blocked
	sum.lifted += flight.Lifted
}

func TestAMonthWithUnclaimedBagsIsAboutAsQuickToCompare(t *testing.T) {
	leaveTo(t, "slow/month.sh")
	traffic := arrivals(manyDesks, regularFlights(720, 60*minute)...)
	_, without := timed(t, must.Compare, belt(2), traffic)
	for second := 1; second < len(traffic.Families); second += 240 {
		traffic.Families[second].Arrives = never
	}
	effects, with := timed(t, must.Compare, belt(2), traffic)
	expectAtMost(t, 2, without, with, "with late owners")

	// These are from a library that played out every second. Each flight is done before the next.
	want := totals{mean: 494604, p95: 883108, longest: 1028219, blocked: 290090, lifted: 7174}
	var alone, shared totals
	for _, effect := range effects {
		alone.add(effect.Alone)
		shared.add(effect.Shared)
	}
	if alone != want || shared != want {
		t.Errorf("the totals are %+v alone, and %+v shared", alone, shared)
	}
}

// crowd draws families of many widths and flights, who all get to the hall in its first minutes.
func crowd(seed uint64, size int) carousel.Traffic {
	rng := rand.New(rand.NewPCG(seed, 0))
	traffic := carousel.Traffic{Carts: []carousel.Cart{{Arrives: 1, FeedTime: 1}}}
	for family := range size {
		traffic.Families = append(traffic.Families, carousel.Family{
			Flight:   rng.IntN(20),
			Arrives:  carousel.Seconds(rng.IntN(300)),
			Width:    carousel.Centimeters(1 + rng.IntN(200)),
			Reach:    carousel.Centimeters(rng.IntN(60)),
			GrabTime: carousel.Seconds(rng.IntN(8)),
		})
		for range 1 + rng.IntN(2) {
			traffic.Bags = append(traffic.Bags, carousel.Bag{Family: family, Length: carousel.Centimeters(50 + rng.IntN(50))})
		}
	}
	return traffic
}

// Each of these keeps a crowd in the hall for about `wait`. The crowd's bags are all on cart 0.
var holdups = map[string]func(traffic *carousel.Traffic, wait carousel.Seconds){
	"a late cart": func(traffic *carousel.Traffic, wait carousel.Seconds) {
		traffic.Carts[0].Arrives = wait
	},
	"a slow cart ahead of theirs": func(traffic *carousel.Traffic, wait carousel.Seconds) {
		feedTime := min(wait, 3600)
		traffic.Carts = append(traffic.Carts, carousel.Cart{FeedTime: feedTime})
		for range wait / feedTime {
			traffic.Bags = append(traffic.Bags, carousel.Bag{Family: 0, Cart: 1, Length: 50})
		}
	},
	"a belt full of unclaimed bags": func(traffic *carousel.Traffic, wait carousel.Seconds) {
		traffic.Carts = append(traffic.Carts, carousel.Cart{})
		for range 40 {
			traffic.Bags = append(traffic.Bags, carousel.Bag{Family: len(traffic.Families), Cart: 1, Length: 50})
		}
		traffic.Families = append(traffic.Families, carousel.Family{Arrives: wait, Width: 80})
	},
	"an assisted family that has the whole edge, and waits for a late cart": func(traffic *carousel.Traffic, wait carousel.Seconds) {
		traffic.Carts[0].Arrives = wait
		traffic.Carts = append(traffic.Carts, carousel.Cart{Arrives: 1})
		traffic.Families[0] = carousel.Family{Width: 1500, Assisted: true}
		for index := range 10 {
			traffic.Bags = append(traffic.Bags, carousel.Bag{Family: 1 + index, Cart: 1, Length: 50})
		}
	},
	"an assisted family that has the whole edge, and a bag that wasn't loaded": func(traffic *carousel.Traffic, wait carousel.Seconds) {
		last := len(traffic.Families) - 1
		traffic.Carts[0].Arrives = wait
		traffic.Carts = append(traffic.Carts, carousel.Cart{Arrives: 1})
		traffic.Families[0] = carousel.Family{Flight: -1, Width: 1500, Assisted: true, HasMissingBag: true}
		traffic.Families[last].Flight = -1
		traffic.Bags = slices.DeleteFunc(traffic.Bags, func(bag carousel.Bag) bool { return bag.Family == 0 })
		traffic.Bags = append(traffic.Bags, carousel.Bag{Family: 1, Cart: 1, Length: 50})
	},
	"bags that weren't loaded": func(traffic *carousel.Traffic, wait carousel.Seconds) {
		traffic.Carts[0].Arrives = wait
		traffic.Bags = traffic.Bags[:1]
		for index := range traffic.Families {
			traffic.Families[index].Flight = 0
			traffic.Families[index].HasMissingBag = true
		}
	},
}

// The work for a large crowd and the work for a long wait should add up, and not multiply. The plan
// has to keep its crowd in the hall for `wait` after `start`.
func expectCostsToAddUp(t *testing.T, name string, start carousel.Seconds,
	plan func(size int, wait carousel.Seconds) (carousel.Carousel, carousel.Traffic)) {
	const few, many, brief, long = 20, 2000, 600, 24 * 60 * 60
	cost := func(size int, wait carousel.Seconds) time.Duration {
		shape, traffic := plan(size, wait)
		report, spent := timed(t, must.Simulate, shape, traffic)
		if waiting := report.Timeline[(start+wait)/60-1].Waiting; waiting != size {
			t.Fatalf("%s: only %d of %d families were held up", name, waiting, size)
		}
		return spent
	}
	apart, together := cost(many, brief)+cost(few, long), cost(many, long)
	expectAtMost(t, 5, apart, together, "a large crowd and a long wait together, with "+name)
}

func TestFamiliesCostNothingWhileTheyWaitForTheFeed(t *testing.T) {
	seed := rand.Uint64()
	for name, holdUp := range holdups {
		expectCostsToAddUp(t, fmt.Sprintf("%s, seed %d", name, seed), 0,
			func(size int, wait carousel.Seconds) (carousel.Carousel, carousel.Traffic) {
				traffic := crowd(seed, size)
				holdUp(&traffic, wait)
				return carousel.Carousel{Length: 1500, Speed: 50, Chutes: []carousel.Centimeters{0}}, traffic
			})
	}
}

// The crowd's bags fill the store before anyone comes, so their flights have nothing left to unload.
// Then another flight's bags jam the chute.
func TestFamiliesCostNothingWhileTheirBagsAreInTheStore(t *testing.T) {
	const start = 2 * 60 * 60
	seed := rand.Uint64()
	plan := func(size int, wait carousel.Seconds) (carousel.Carousel, carousel.Traffic) {
		traffic := crowd(seed, size)
		store := carousel.Store{Capacity: len(traffic.Bags)}
		for index := range traffic.Families {
			traffic.Families[index].Arrives += start
		}
		holdups["a belt full of unclaimed bags"](&traffic, start+wait)
		traffic.Families[size].Flight = -1
		traffic.Carts[1].Arrives = 2
		return carousel.Carousel{Length: 1500, Speed: 50, Chutes: []carousel.Centimeters{0}, Store: store}, traffic
	}
	expectCostsToAddUp(t, fmt.Sprint("a store, seed ", seed), start, plan)
}
