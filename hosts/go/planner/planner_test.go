package main

import (
	"fmt"
	"reflect"
	"strings"
	"testing"
	"time"

	"carousel"
	"carousel/internal/cpu"
	"carousel/internal/must"
)

type outcome struct{ smartGateWait, blocked carousel.Seconds }

func oneFlight(t *testing.T, desks, porters int) outcome {
	t.Helper()
	traffic := arrivals(desks, fromLondon)
	report := must.Simulate(t, belt(porters), traffic)
	return outcome{smartGateWait(traffic, report), report.Flights[0].Blocked}
}

func TestSlowPassportControlDelaysThoseWhoSkipIt(t *testing.T) {
	fast, slow := oneFlight(t, manyDesks, 0), oneFlight(t, fewDesks, 0)
	if slow.smartGateWait < 2*fast.smartGateWait || slow.blocked < 2*fast.blocked {
		t.Errorf("with many desks %+v, and with few %+v", fast, slow)
	}
}

func TestPortersRelieveAFullBelt(t *testing.T) {
	without, with := oneFlight(t, fewDesks, 0), oneFlight(t, fewDesks, 2)
	if with.smartGateWait >= without.smartGateWait || with.blocked >= without.blocked {
		t.Errorf("without porters %+v, and with them %+v", without, with)
	}
}

func oneFlightWithStore(t *testing.T, capacity int) carousel.Report {
	t.Helper()
	return must.Simulate(t, withStore(belt(0), capacity), arrivals(fewDesks, fromLondon))
}

func TestAnAmpleStoreShowsHowLargeOneMustBe(t *testing.T) {
	ample := oneFlightWithStore(t, ampleStore)
	if !reflect.DeepEqual(oneFlightWithStore(t, ample.StorePeak), ample) {
		t.Errorf("a store for %d bags gives another report", ample.StorePeak)
	}
	wait, withPorters := smartGateWait(arrivals(fewDesks, fromLondon), ample), oneFlight(t, fewDesks, 2)
	if wait >= withPorters.smartGateWait {
		t.Errorf("the wait is %d s with the store, and %d s with porters", wait, withPorters.smartGateWait)
	}
}

func TestTheFirstTableShowsThePeaksOfASmallStoreAndAnAmpleOne(t *testing.T) {
	var table strings.Builder
	if err := showPassportControl(&table); err != nil {
		t.Fatal(err)
	}
	peak := oneFlightWithStore(t, ampleStore).StorePeak
	rows := strings.Split(table.String(), "\n")
	if peak <= smallStore || peak >= ampleStore ||
		!strings.HasSuffix(rows[5], fmt.Sprint(" ", smallStore)) || !strings.HasSuffix(rows[6], fmt.Sprint(" ", peak)) {
		t.Errorf("the ample store's peak is %d, and the table is\n%s", peak, &table)
	}
}

func TestTheLaterFlightWaitsLongerOnASharedBelt(t *testing.T) {
	effects := must.Compare(t, belt(2), arrivals(manyDesks, fromLondon, fromMumbai))
	if extra := effects[1].Extra; extra.MeanWait <= 0 {
		t.Errorf("sharing costs it %+v", extra)
	}
}

func TestTheTableOfTwoFlightsShowsTheTimeBehind(t *testing.T) {
	var table strings.Builder
	effects := must.Compare(t, belt(2), arrivals(manyDesks, fromLondon, fromMumbai))
	if err := showSharing(&table); err != nil {
		t.Fatal(err)
	}
	behind := effects[1].Shared.Behind
	if behind == 0 || !strings.HasSuffix(table.String(), " "+clock(behind)+"\n") {
		t.Errorf("the later flight was behind for %d s, and the table is%s", behind, &table)
	}
}

func TestADayOnOneBelt(t *testing.T) { expectAllCollected(t, belt(2), 24, 60*minute) }

func TestTenFlightsAtOnce(t *testing.T) { expectAllCollected(t, belt(2), 10, 0) }

func TestTenFlightsAtOnceWithAStore(t *testing.T) {
	expectAllCollected(t, withStore(belt(2), ampleStore), 10, 0)
}

// This is about the longest plan that the library takes.
func TestAMonthOnOneBelt(t *testing.T) {
	if testing.Short() {
		t.Skip("slow/month.sh runs this")
	}
	expectAllCollected(t, belt(2), 31*24, 60*minute)
}

func TestAMonthWithAStore(t *testing.T) {
	if testing.Short() {
		t.Skip("slow/month.sh runs this")
	}
	expectAllCollected(t, withStore(belt(2), ampleStore), 31*24, 60*minute)
}

func TestAMonthWithAssistedFamiliesIsAboutAsQuickToRun(t *testing.T) {
	if testing.Short() {
		t.Skip("slow/month.sh runs this")
	}
	expectAssistanceToBeQuick(t, belt(2), arrivals(manyDesks, regularFlights(31*24, 60*minute)...))
}

func TestACongestedDayWithAssistedFamiliesIsAboutAsQuickToRun(t *testing.T) {
	expectAssistanceToBeQuick(t, belt(0), arrivals(3, regularFlights(24, 60*minute)...))
}

// Runs the traffic as it is, and then with one family in fifty assisted.
func expectAssistanceToBeQuick(t *testing.T, shape carousel.Carousel, traffic carousel.Traffic) {
	run := func() { must.Simulate(t, shape, traffic) }
	without := cpu.Time(run)
	for index := range traffic.Families {
		traffic.Families[index].Assisted = index%50 == 0
	}
	if with := cpu.Time(run); with > 3*without {
		t.Errorf("it took %v without assisted families, and %v with them", without, with)
	}
}

// With three desks and no porters the belt can't keep up, and some 3,000 families end up waiting.
func TestACongestedDayIsAboutAsQuickToRunAsAClearOne(t *testing.T) {
	runDay := func(desks int) time.Duration {
		traffic := arrivals(desks, regularFlights(24, 60*minute)...)
		return cpu.Time(func() { must.Simulate(t, belt(0), traffic) })
	}
	if flowing, congested := runDay(manyDesks), runDay(3); congested > 10*flowing {
		t.Errorf("the clear day took %v, and the congested one %v", flowing, congested)
	}
}

func regularFlights(count int, interval carousel.Seconds) []flight {
	var schedule []flight
	for number := range count {
		schedule = append(schedule, flight{number, carousel.Seconds(number) * interval, 240})
	}
	return schedule
}

func expectAllCollected(t *testing.T, shape carousel.Carousel, flights int, interval carousel.Seconds) {
	schedule := regularFlights(flights, interval)
	traffic := arrivals(manyDesks, schedule...)
	report := must.Simulate(t, shape, traffic)
	if last := report.Timeline[len(report.Timeline)-1]; last.Collected != len(traffic.Bags) || last.Waiting != 0 {
		t.Errorf("of %d bags, the run ended with %+v", len(traffic.Bags), last)
	}

	if effects := must.Compare(t, shape, traffic); len(effects) != len(schedule) {
		t.Errorf("got %d effects for %d flights", len(effects), len(schedule))
	}
}
