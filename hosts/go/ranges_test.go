package carousel_test

import (
	"fmt"
	"math"
	"math/rand/v2"
	"reflect"
	"regexp"
	"slices"
	"testing"

	. "carousel"
)

// These two tables and Flight have to cover every number in a plan, including any that's added.
var fixedRanges = map[string]struct{ low, high int64 }{
	"Carousel.Length":             {1, 100000},
	"Carousel.Speed":              {1, 1000},
	"Carousel.Chutes[]":           {0, 99999},
	"Carousel.Walls[].Start":      {0, 99999},
	"Carousel.Walls[].Length":     {1, 100000},
	"Carousel.Porters[].Position": {0, 99999},
	"Carousel.Porters[].Laps":     {1, 1000},
	"Carousel.Porters[].LiftTime": {0, 3600},
	"Carousel.FloorTime":          {0, 3600},
	"Carousel.Store.Capacity":     {0, 100000},
	"Carousel.Store.Notice":       {0, 3600},
	"Carousel.Store.FetchTime":    {0, 3600},
	"Traffic.Families[].Arrives":  {0, 2678400},
	"Traffic.Families[].Width":    {1, 100000},
	"Traffic.Families[].Reach":    {0, 1000},
	"Traffic.Families[].GrabTime": {0, 3600},
	"Traffic.Carts[].Arrives":     {0, 2678400},
	"Traffic.Carts[].FeedTime":    {0, 3600},
	"Traffic.Bags[].Length":       {1, 100000},
}

// The sizes are those of the small plan's lists.
var indexes = map[string]struct {
	size  int64
	words string
}{
	"Traffic.Carts[].Chute": {2, "cart %d goes to a chute that doesn't exist"},
	"Traffic.Bags[].Family": {3, "bag %d belongs to a family that doesn't exist"},
	"Traffic.Bags[].Cart":   {2, "bag %d is on a cart that doesn't exist"},
}

const flightField = "Traffic.Families[].Flight"

// A number that's in range may still not fit the rest of the plan.
var misfit = regexp.MustCompile(`^carousel: \w+ \d+ ((is|starts) past the end of the belt|` +
	`is wider than any open part of the edge|is longer than the belt)$`)

// A number is one of those in a plan, such as Traffic.Bags[1].Length.
type number struct {
	name  string
	field string // the name without its index
	index int
	value reflect.Value
}

// numbersOf finds the numbers by reflection, so that none is overlooked.
func numbersOf(carousel *Carousel, traffic *Traffic) []number {
	var found []number
	var visit func(at number)
	visit = func(at number) {
		switch {
		case at.value.CanInt():
			found = append(found, at)
		case at.value.Kind() == reflect.Slice:
			for i := range at.value.Len() {
				visit(number{fmt.Sprintf("%s[%d]", at.name, i), at.field + "[]", i, at.value.Index(i)})
			}
		case at.value.Kind() == reflect.Struct:
			for i := range at.value.NumField() {
				suffix := "." + at.value.Type().Field(i).Name
				visit(number{at.name + suffix, at.field + suffix, at.index, at.value.Field(i)})
			}
		}
	}
	visit(number{"Carousel", "Carousel", 0, reflect.ValueOf(carousel).Elem()})
	visit(number{"Traffic", "Traffic", 0, reflect.ValueOf(traffic).Elem()})
	return found
}

func (n number) limits(t *testing.T) (low, high int64) {
	if fixed, ok := fixedRanges[n.field]; ok {
		return fixed.low, fixed.high
	}
	if index, ok := indexes[n.field]; ok {
		return 0, index.size - 1
	}
	if n.field != flightField {
		t.Fatalf("%s needs a range", n.field)
	}
	return math.MinInt64, math.MaxInt64
}

func (n number) wrongValues(t *testing.T) []int64 {
	low, high := n.limits(t)
	if n.field == flightField {
		return nil
	}
	const unixTime = 1_800_000_000
	return []int64{low - 1, high + 1, unixTime, 1<<32 + low, 1 << 56, 1<<56 + 1, math.MinInt64, math.MaxInt64}
}

// refusal returns the words that name the number, now that it's wrong.
func (n number) refusal(t *testing.T) string {
	if index, ok := indexes[n.field]; ok {
		return fmt.Sprintf(index.words, n.index)
	}
	low, high := n.limits(t)
	return fmt.Sprintf("%s is %d, and must be from %d to %d", n.name, n.value.Int(), low, high)
}

type refusedPlan struct {
	carousel Carousel
	traffic  Traffic
	want     string
}

// plansOutOfRange gives each number of the small plan each wrong value, with a store and without.
func plansOutOfRange(t *testing.T) []refusedPlan {
	var plans []refusedPlan
	carousel, traffic := smallPlan()
	for at, n := range numbersOf(&carousel, &traffic) {
		for _, wrong := range n.wrongValues(t) {
			for _, store := range []Store{{}, {Capacity: 20, Notice: 60, FetchTime: 30}} {
				carousel, traffic := smallPlan()
				carousel.Store = store
				spoiled := numbersOf(&carousel, &traffic)[at]
				spoiled.value.SetInt(wrong)
				plans = append(plans, refusedPlan{carousel, traffic, spoiled.refusal(t)})
			}
		}
	}
	return plans
}

func TestEveryNumberOutOfRangeIsNamed(t *testing.T) {
	for _, bad := range plansOutOfRange(t) {
		expectRefusal(t, bad.carousel, bad.traffic, bad.want)
	}
}

func TestNoNumberInRangeIsSaidToBeOutOfIt(t *testing.T) {
	carousel, traffic := smallPlan()
	for _, n := range numbersOf(&carousel, &traffic) {
		sound := n.value.Int()
		low, high := n.limits(t)
		for _, value := range []int64{low, high} {
			n.value.SetInt(value)
			if _, err := Simulate(carousel, traffic); err != nil && !misfit.MatchString(err.Error()) {
				t.Errorf("with %s at %d, got the error %v", n.name, value, err)
			}
		}
		n.value.SetInt(sound)
	}
}

func TestOfSeveralMistakesTheSameOneIsAlwaysNamed(t *testing.T) {
	rng := rand.New(rand.NewPCG(1, 0))
	for range 500 {
		carousel, traffic := smallPlan()
		numbers := numbersOf(&carousel, &traffic)
		var mistakes []string
		for _, at := range rng.Perm(len(numbers))[:4] {
			if wrong := numbers[at].wrongValues(t); wrong != nil {
				numbers[at].value.SetInt(wrong[rng.IntN(len(wrong))])
				mistakes = append(mistakes, numbers[at].refusal(t))
			}
		}
		_, err := Simulate(carousel, traffic)
		named := slices.IndexFunc(mistakes, func(words string) bool { return fmt.Sprint(err) == "carousel: "+words })
		if named < 0 {
			t.Fatalf("got the error %v, want one of %q", err, mistakes)
		}
		expectRefusal(t, carousel, traffic, mistakes[named])
	}
}

func TestOfSeveralMistakesANumberOutOfRangeIsNamedFirst(t *testing.T) {
	carousel := Carousel{Length: 1000, Speed: 0}
	traffic := Traffic{Families: []Family{{Width: 100}}, Carts: []Cart{{FeedTime: 2}}, Bags: []Bag{{Length: 0}}}
	expectRefusal(t, carousel, traffic, "Carousel.Speed is 0, and must be from 1 to 1000")

	carousel.Speed = 50
	expectRefusal(t, carousel, traffic, "Traffic.Bags[0].Length is 0, and must be from 1 to 100000")

	traffic.Bags[0].Length = 100
	expectRefusal(t, carousel, traffic, "the carousel has no chute")
}
