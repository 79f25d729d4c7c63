// Tests the plans that don't fit together. ranges_test.go has those with a number out of range.

package carousel_test

import (
	"sync"
	"testing"

	. "carousel"
)

func expectRefusal(t *testing.T, carousel Carousel, traffic Traffic, want string) {
	t.Helper()
	_, fromSimulate := Simulate(carousel, traffic)
	_, fromCompare := Compare(carousel, traffic)
	for _, err := range []error{fromSimulate, fromCompare} {
		if err == nil || err.Error() != "carousel: "+want {
			t.Errorf("got the error %v, want %q", err, want)
		}
	}
}

// Each spoils the jammed plan in one way.
var badPlans = []struct {
	spoil func(*Carousel, *Traffic)
	want  string
}{
	{func(c *Carousel, _ *Traffic) { c.Chutes = nil }, "the carousel has no chute"},
	{func(_ *Carousel, t *Traffic) { t.Bags[2].Family = 2 }, "bag 2 belongs to a family that doesn't exist"},
	{func(_ *Carousel, t *Traffic) { t.Bags[3].Family = 1 << 62 }, "bag 3 belongs to a family that doesn't exist"},
	{func(_ *Carousel, t *Traffic) { t.Bags[3].Cart = -1 }, "bag 3 is on a cart that doesn't exist"},
	{func(_ *Carousel, t *Traffic) { t.Bags[3].Length = 1001 }, "bag 3 is longer than the belt"},
}

func expectRefusals(t *testing.T) {
	for _, bad := range badPlans {
		carousel, traffic := jammed()
		bad.spoil(&carousel, &traffic)
		expectRefusal(t, carousel, traffic, bad.want)
	}
}

func TestBadPlans(t *testing.T) { expectRefusals(t) }

func TestGoodAndBadCallsAtOnce(t *testing.T) {
	carousel, traffic := smallPlan()
	outOfRange := plansOutOfRange(t)
	const rounds = 100
	var callers sync.WaitGroup
	for range 8 {
		callers.Add(1)
		go func() {
			defer callers.Done()
			for round := range rounds {
				expectRefusals(t)
				for at := round; at < len(outOfRange); at += rounds {
					bad := outOfRange[at]
					expectRefusal(t, bad.carousel, bad.traffic, bad.want)
				}
				report, err := Simulate(carousel, traffic)
				expectEqual(t, []any{report, err}, []any{smallReport(), nil})
			}
		}()
	}
	callers.Wait()
}
