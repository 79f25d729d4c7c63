package carousel_test

import (
	"encoding/json"
	"reflect"
	"slices"
	"testing"

	. "carousel"
	"carousel/internal/must"
)

func expectEqual(t *testing.T, got, want any) {
	t.Helper()
	if !reflect.DeepEqual(got, want) {
		gotText, _ := json.Marshal(got)
		wantText, _ := json.Marshal(want)
		t.Errorf("got  %s\nwant %s", gotText, wantText)
	}
}

// Each field of this plan changes the report, so that a slip in converting one is noticed.
func smallPlan() (Carousel, Traffic) {
	carousel := Carousel{
		Length:    1000,
		Speed:     50,
		Chutes:    []Centimeters{900, 0},
		Walls:     []Arc{{Start: 700, Length: 500}, {Start: 100, Length: 400}},
		Porters:   []Porter{{Position: 1, Laps: 99}, {Position: 250, Laps: 2, LiftTime: 10}},
		FloorTime: 30,
	}
	traffic := Traffic{
		Families: []Family{
			{Flight: 202, Arrives: 70, Width: 90},
			{Flight: 7, Arrives: 1, Width: 120, Reach: 100, GrabTime: 6},
			{Flight: 7, Arrives: 2, Width: 60, HasMissingBag: true},
		},
		Carts: []Cart{{Arrives: 10, Chute: 1, FeedTime: 3}, {Arrives: 0, Chute: 1, FeedTime: 2}},
		Bags: []Bag{
			{Family: 0, Cart: 1, Length: 80},
			{Family: 0, Cart: 1, Length: 70},
			{Family: 1, Cart: 0, Length: 60},
			{Family: 1, Cart: 0, Length: 50},
		},
	}
	return carousel, traffic
}

func smallReport() Report {
	return Report{
		Flights: []Summary{
			{Flight: 202, Families: 1, Waits: Waits{30, 30, 30, 30}, Bags: 2, Lifted: 2},
			{Flight: 7, Families: 2, Waits: Waits{17, 11, 23, 23}, Bags: 2},
		},
		Timeline: []Sample{
			{Time: 0, OnCarts: 3, OnBelt: 1, Unclaimed: 1},
			{Time: 60, OnBelt: 1, OnFloor: 1, Collected: 2, Unclaimed: 1},
			{Time: 120, Collected: 4},
		},
		Trips: []Trip{
			{nil, 0, Entry{0, Arc{0, 80}}, &Lift{45, 1}, Pickup{100, 0}},
			{nil, 2, Entry{2, Arc{100, 70}}, &Lift{67, 1}, Pickup{100, 0}},
			{nil, 10, Entry{10, Arc{500, 60}}, nil, Pickup{18, 1}},
			{nil, 13, Entry{13, Arc{650, 50}}, nil, Pickup{24, 1}},
		},
		Stands:     []Stand{{1, Arc{500, 120}, 1, 24}, {2, Arc{620, 60}, 2, 13}, {0, Arc{500, 90}, 70, 100}},
		Departures: []Seconds{100, 24, 13},
		Ended:      100,
	}
}

// Flight 1's bags fill the belt while its family is at passport control, and flight 2's family
// waits for a cart that comes in second 40.
func twoFlights() (Carousel, Traffic) {
	traffic := Traffic{
		Families: []Family{
			{Flight: 1, Arrives: 100, Width: 100, GrabTime: 5},
			{Flight: 2, Arrives: 0, Width: 100, GrabTime: 5},
		},
		Carts: []Cart{{Arrives: 0, FeedTime: 2}, {Arrives: 40, FeedTime: 2}},
		Bags:  []Bag{{Family: 1, Cart: 1, Length: 100}},
	}
	for range 10 {
		traffic.Bags = append(traffic.Bags, Bag{Family: 0, Cart: 0, Length: 100})
	}
	return Carousel{Length: 1000, Speed: 50, Chutes: []Centimeters{0}}, traffic
}

func TestSimulate(t *testing.T) {
	carousel, traffic := smallPlan()
	expectEqual(t, must.Simulate(t, carousel, traffic), smallReport())
}

func TestNoTraffic(t *testing.T) {
	carousel, _ := smallPlan()
	report := must.Simulate(t, carousel, Traffic{})
	expectEqual(t, report.Flights, []Summary{})
	expectEqual(t, report.Timeline, []Sample{{}})
}

func TestCompareWithNoTraffic(t *testing.T) {
	effects := must.Compare(t, Carousel{Length: 1000, Speed: 50, Chutes: []Centimeters{0}}, Traffic{})
	expectEqual(t, effects, []Effect{})
}

func TestBlockedFeed(t *testing.T) {
	carousel, traffic := twoFlights()
	report := must.Simulate(t, carousel, traffic)
	expectEqual(t, report.Trips[0], Trip{nil, 40, Entry{116, Arc{800, 100}}, nil, Pickup{117, 1}})
	expectEqual(t, report.Timeline[1],
		Sample{Time: 60, OnCarts: 1, OnBelt: 10, Unclaimed: 10, BlockedChutes: 1, Waiting: 1, WaitingForFeed: 1})
}

// Flight 1's last bag is stuck at the chute until its family comes, after an hour. Flight 2's cart
// stands behind it from second 60.
func jammed() (Carousel, Traffic) {
	traffic := Traffic{
		Families: []Family{{Flight: 1, Arrives: 3600, Width: 100}, {Flight: 2, Arrives: 60, Width: 100}},
		Carts:    []Cart{{Arrives: 0, FeedTime: 2}, {Arrives: 60, FeedTime: 2}},
		Bags:     append(slices.Repeat([]Bag{{Length: 100}}, 11), Bag{Family: 1, Cart: 1, Length: 100}),
	}
	return Carousel{Length: 1000, Speed: 50, Chutes: []Centimeters{0}}, traffic
}

func TestAFlightBehindAnothersBag(t *testing.T) {
	carousel, traffic := jammed()
	flights := must.Simulate(t, carousel, traffic).Flights
	effects := must.Compare(t, carousel, traffic)
	figures := func(flight Summary) []Seconds { return []Seconds{flight.Blocked, flight.Behind} }
	expectEqual(t, figures(flights[0]), []Seconds{3596, 0})
	expectEqual(t, figures(flights[1]), []Seconds{3556, 3556})
	expectEqual(t, figures(effects[0].Alone), []Seconds{3582, 0})
	expectEqual(t, figures(effects[1].Alone), []Seconds{0, 0})
	expectEqual(t, []Summary{effects[0].Shared, effects[1].Shared}, flights)
	expectEqual(t, []Seconds{effects[0].Extra.Blocked, effects[1].Extra.Blocked}, []Seconds{14, 3556})
}

// The arrivals and delays are at their limits, and the delays add up to another month. So the run
// lasts longer than any time that a plan can name.
func TestLongestDelays(t *testing.T) {
	const hour, month = 60 * 60, 31 * 24 * 60 * 60
	carousel := Carousel{Length: 1000, Speed: 50, Chutes: []Centimeters{0}}
	traffic := Traffic{
		Families: []Family{{Arrives: month, Width: 100, GrabTime: hour}},
		Carts:    []Cart{{Arrives: month, FeedTime: hour}},
		Bags:     slices.Repeat([]Bag{{Length: 100}}, month/hour+1),
	}
	expectEqual(t, must.Simulate(t, carousel, traffic).Departures, []Seconds{2*month + 1})
}

func TestAFeedTimeOfAnHour(t *testing.T) {
	carousel, traffic := jammed()
	traffic.Bags = traffic.Bags[10:]
	traffic.Carts[0].FeedTime = 3600
	expectEqual(t, must.Simulate(t, carousel, traffic).Departures, []Seconds{3602, 3603})
}

func TestCompare(t *testing.T) {
	carousel, traffic := twoFlights()
	traffic.Families = append(traffic.Families, Family{Flight: 2, Width: 100})
	traffic.Families[1].Arrives = 50
	effects := must.Compare(t, carousel, traffic)
	expectEqual(t, effects[1], Effect{
		Alone:  Summary{Flight: 2, Families: 2, Waits: Waits{5, 0, 10, 10}, Bags: 1},
		Shared: Summary{Flight: 2, Families: 2, Waits: Waits{34, 0, 67, 67}, Bags: 1, Blocked: 76},
		Extra:  Extra{MeanWait: 29, LongestWait: 57, Blocked: 76},
	})
}
