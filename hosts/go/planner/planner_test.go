package main

import (
	"errors"
	"strings"
	"testing"
	"time"

	"carousel"
	"carousel/internal/cpu"
)

type outcome struct{ smartGateWait, blocked carousel.Seconds }

func oneFlight(t *testing.T, desks, porters int) outcome {
	t.Helper()
	traffic := arrivals(desks, fromLondon)
	report, err := carousel.Simulate(belt(porters), traffic)
	if err != nil {
		t.Fatal(err)
	}
	return outcome{smartGateWait(traffic, report), report.Flights[0].Blocked}
}

func TestSlowPassportControlDelaysThoseWhoSkipIt(t *testing.T) {
	fast, slow := oneFlight(t, manyDesks, 0), oneFlight(t, fewDesks, 0)
	if slow.smartGateWait < 2*fast.smartGateWait || slow.blocked < 2*fast.blocked {
		t.Errorf("with many desks %+v, and with few %+v", fast, slow)
	}
}

func TestPortersRelieveAFullBelt(t *testing.T) {
	without, with := oneFlight(t, fewDesks, 0), oneFlight(t, fewDesks, 2)
	if with.smartGateWait >= without.smartGateWait || with.blocked >= without.blocked {
		t.Errorf("without porters %+v, and with them %+v", without, with)
	}
}

func TestTheLaterFlightWaitsLongerOnASharedBelt(t *testing.T) {
	effects, err := carousel.Compare(belt(2), arrivals(manyDesks, fromLondon, fromMumbai))
	if err != nil {
		t.Fatal(err)
	}
	if extra := effects[1].Extra; extra.MeanWait <= 0 {
		t.Errorf("sharing costs it %+v", extra)
	}
}

func TestTheTableOfTwoFlightsShowsTheTimeBehind(t *testing.T) {
	var table strings.Builder
	effects, err := carousel.Compare(belt(2), arrivals(manyDesks, fromLondon, fromMumbai))
	if err := errors.Join(err, showSharing(&table)); err != nil {
		t.Fatal(err)
	}
	behind := effects[1].Shared.Behind
	if behind == 0 || !strings.HasSuffix(table.String(), " "+clock(behind)+"\n") {
		t.Errorf("the later flight was behind for %d s, and the table is%s", behind, &table)
	}
}

func TestADayOnOneBelt(t *testing.T) { expectAllCollected(t, 24, 60*minute) }

func TestTenFlightsAtOnce(t *testing.T) { expectAllCollected(t, 10, 0) }

// This is about the longest plan that the library takes.
func TestAMonthOnOneBelt(t *testing.T) {
	if testing.Short() {
		t.Skip("slow/month.sh runs this")
	}
	expectAllCollected(t, 31*24, 60*minute)
}

// With three desks and no porters the belt can't keep up, and some 3,000 families end up waiting.
func TestAJammedDayIsAboutAsQuickToRunAsAClearOne(t *testing.T) {
	runDay := func(desks int) time.Duration {
		traffic := arrivals(desks, regularFlights(24, 60*minute)...)
		return cpu.Time(func() {
			if _, err := carousel.Simulate(belt(0), traffic); err != nil {
				t.Fatal(err)
			}
		})
	}
	if flowing, jammed := runDay(manyDesks), runDay(3); jammed > 10*flowing {
		t.Errorf("the clear day took %v, and the jammed one %v", flowing, jammed)
	}
}

func regularFlights(count int, interval carousel.Seconds) []flight {
	var schedule []flight
	for number := range count {
		schedule = append(schedule, flight{number, carousel.Seconds(number) * interval, 240})
	}
	return schedule
}

func expectAllCollected(t *testing.T, flights int, interval carousel.Seconds) {
	schedule := regularFlights(flights, interval)
	traffic := arrivals(manyDesks, schedule...)
	report, err := carousel.Simulate(belt(2), traffic)
	if err != nil {
		t.Fatal(err)
	}
	if last := report.Timeline[len(report.Timeline)-1]; last.Collected != len(traffic.Bags) || last.Waiting != 0 {
		t.Errorf("of %d bags, the run ended with %+v", len(traffic.Bags), last)
	}

	effects, err := carousel.Compare(belt(2), traffic)
	if err != nil || len(effects) != len(schedule) {
		t.Fatal(err, len(effects))
	}
}
