package main

import (
	"math/rand/v2"
	"testing"
	"time"

	"carousel"
	"carousel/internal/cpu"
	"carousel/internal/must"
)

// The latest that a family can arrive, which is how a plan says that nobody comes for a bag.
const never = 31 * 24 * 60 * minute

func timeCompare(t *testing.T, shape carousel.Carousel, traffic carousel.Traffic) ([]carousel.Effect, time.Duration) {
	t.Helper()
	var effects []carousel.Effect
	spent := cpu.Time(func() { effects = must.Compare(t, shape, traffic) })
	return effects, spent
}

// Each of these keeps an unclaimed bag out of the way until its owner comes.
var keepers = map[string]func(*rand.Rand) carousel.Carousel{
	"porters":             func(rng *rand.Rand) carousel.Carousel { return belt(1 + rng.IntN(2)) },
	"porters and a store": func(rng *rand.Rand) carousel.Carousel { return withStore(belt(2), 1+rng.IntN(ampleStore)) },
	"porters who let bags ride for days": func(rng *rand.Rand) carousel.Carousel {
		shape := belt(2)
		for index := range shape.Porters {
			shape.Porters[index].Laps = 500 + rng.IntN(501)
		}
		return shape
	},
}

// A wait in which nothing happens should cost nothing, whoever it's for and wherever their bags are.
func TestLateOwnersCostCompareLittle(t *testing.T) {
	const flights, families = 8, 240
	seed := rand.Uint64()
	for name, keeper := range keepers {
		rng := rand.New(rand.NewPCG(seed, 0))
		shape, traffic := keeper(rng), arrivals(manyDesks, regularFlights(flights, 60*minute)...)
		_, without := timeCompare(t, shape, traffic)
		for flight := range flights {
			for range 1 + rng.IntN(2) {
				owner := &traffic.Families[flight*families+rng.IntN(families)]
				owner.Arrives = never - carousel.Seconds(rng.IntN(2)*rng.IntN(never/2))
				owner.Assisted, owner.HasMissingBag = rng.IntN(2) == 0, rng.IntN(2) == 0
			}
		}
		if _, with := timeCompare(t, shape, traffic); with > 3*without {
			t.Errorf("%s, seed %d: it took %v without the late owners, and %v with them", name, seed, without, with)
		}
	}
}

// Some of the figures, added up over the flights.
type totals struct {
	mean, p95, longest, blocked carousel.Seconds
	lifted                      int
}

func (sum *totals) add(flight carousel.Summary) {
	sum.mean += flight.Waits.Mean
	sum.p95 += flight.Waits.P95
	sum.longest += flight.Waits.Longest
	sum.blocked += flight.Blocked
	sum.lifted += flight.Lifted
}

func TestAMonthWithUnclaimedBagsIsAboutAsQuickToCompare(t *testing.T) {
	if testing.Short() {
		t.Skip("slow/month.sh runs this")
	}
	traffic := arrivals(manyDesks, regularFlights(720, 60*minute)...)
	_, without := timeCompare(t, belt(2), traffic)
	for second := 1; second < len(traffic.Families); second += 240 {
		traffic.Families[second].Arrives = never
	}
	effects, with := timeCompare(t, belt(2), traffic)
	t.Logf("it took %v without the late owners, and %v with them", without, with)
	if with > 2*without {
		t.Error("that's more than twice as long")
	}

	// These are from a library that played out every second. Each flight is done before the next.
	want := totals{mean: 494604, p95: 883108, longest: 1028219, blocked: 290090, lifted: 7174}
	var alone, shared totals
	for _, effect := range effects {
		alone.add(effect.Alone)
		shared.add(effect.Shared)
	}
	if alone != want || shared != want {
		t.Errorf("the totals are %+v alone, and %+v shared", alone, shared)
	}
}
