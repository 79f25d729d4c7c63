// Runs large plans, made from the sample planner's flights, to their end.

package main

import (
	"testing"

	"carousel"
	"carousel/internal/must"
)

func regularFlights(count int, interval carousel.Seconds) []flight {
	var schedule []flight
	for number := range count {
		schedule = append(schedule, flight{number, carousel.Seconds(number) * interval, 240})
	}
	return schedule
}

// leaveTo skips a test that's too slow for `go test -short`, and names the script that runs it.
func leaveTo(t *testing.T, script string) {
	t.Helper()
	if testing.Short() {
		t.Skip(script, "runs this")
	}
}

func expectAllCollected(t *testing.T, shape carousel.Carousel, flights int, interval carousel.Seconds) {
	schedule := regularFlights(flights, interval)
	traffic := arrivals(manyDesks, schedule...)
	report := must.Simulate(t, shape, traffic)
	if last := report.Timeline[len(report.Timeline)-1]; last.Collected != len(traffic.Bags) || last.Waiting != 0 {
		t.Errorf("of %d bags, the run ended with %+v", len(traffic.Bags), last)
	}

	if effects := must.Compare(t, shape, traffic); len(effects) != len(schedule) {
		t.Errorf("got %d effects for %d flights", len(effects), len(schedule))
	}
}

func TestADayOnOneBelt(t *testing.T) { expectAllCollected(t, belt(2), 24, 60*minute) }

func TestTenFlightsAtOnce(t *testing.T) { expectAllCollected(t, belt(2), 10, 0) }

func TestTenFlightsAtOnceWithAStore(t *testing.T) {
	expectAllCollected(t, withStore(belt(2), ampleStore), 10, 0)
}

// This is about the longest plan that the library takes.
func TestAMonthOnOneBelt(t *testing.T) {
	leaveTo(t, "slow/month.sh")
	expectAllCollected(t, belt(2), 31*24, 60*minute)
}

func TestAMonthWithAStore(t *testing.T) {
	leaveTo(t, "slow/month.sh")
	expectAllCollected(t, withStore(belt(2), ampleStore), 31*24, 60*minute)
}
