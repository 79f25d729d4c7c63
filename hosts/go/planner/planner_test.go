// Tests what the sample planner shows.

package main

import (
	"fmt"
	"reflect"
	"strconv"
	"strings"
	"testing"

	"carousel"
	"carousel/internal/must"
)

type outcome struct{ smartGateWait, blocked carousel.Seconds }

func oneFlight(t *testing.T, desks, porters int) outcome {
	t.Helper()
	traffic := arrivals(desks, fromLondon)
	report := must.Simulate(t, belt(porters), traffic)
	return outcome{smartGateWait(traffic, report), report.Flights[0].Blocked}
}

func TestSlowPassportControlDelaysThoseWhoSkipIt(t *testing.T) {
	fast, slow := oneFlight(t, manyDesks, 0), oneFlight(t, fewDesks, 0)
	if slow.smartGateWait < 2*fast.smartGateWait || slow.blocked < 2*fast.blocked {
		t.Errorf("with many desks %+v, and with few %+v", fast, slow)
	}
}

func TestPortersRelieveAFullBelt(t *testing.T) {
	without, with := oneFlight(t, fewDesks, 0), oneFlight(t, fewDesks, 2)
	if with.smartGateWait >= without.smartGateWait || with.blocked >= without.blocked {
		t.Errorf("without porters %+v, and with them %+v", without, with)
	}
}

func oneFlightWithStore(t *testing.T, capacity int) carousel.Report {
	t.Helper()
	return must.Simulate(t, withStore(belt(0), capacity), arrivals(fewDesks, fromLondon))
}

func TestAnAmpleStoreShowsHowLargeOneMustBe(t *testing.T) {
	ample := oneFlightWithStore(t, ampleStore)
	if !reflect.DeepEqual(oneFlightWithStore(t, ample.StorePeak), ample) {
		t.Errorf("a store for %d bags gives another report", ample.StorePeak)
	}
	wait, withPorters := smartGateWait(arrivals(fewDesks, fromLondon), ample), oneFlight(t, fewDesks, 2)
	if wait >= withPorters.smartGateWait {
		t.Errorf("the wait is %d s with the store, and %d s with porters", wait, withPorters.smartGateWait)
	}
}

// shownPeak returns the last column of the first table's row for few desks, no porters and this store.
func shownPeak(table string, store int) string {
	hall := fmt.Sprintf("%d 0 %d ", fewDesks, store)
	for row := range strings.Lines(table) {
		if columns := strings.Fields(row); strings.HasPrefix(strings.Join(columns, " "), hall) {
			return columns[len(columns)-1]
		}
	}
	return "no such row"
}

func TestTheFirstTableShowsThePeaksOfASmallStoreAndAnAmpleOne(t *testing.T) {
	var table strings.Builder
	if err := showPassportControl(&table); err != nil {
		t.Fatal(err)
	}
	peak := oneFlightWithStore(t, ampleStore).StorePeak
	if peak <= smallStore || peak >= ampleStore ||
		shownPeak(table.String(), smallStore) != strconv.Itoa(smallStore) ||
		shownPeak(table.String(), ampleStore) != strconv.Itoa(peak) {
		t.Errorf("the ample store's peak is %d, and the table is\n%s", peak, &table)
	}
}

func TestTheLaterFlightWaitsLongerOnASharedBelt(t *testing.T) {
	effects := must.Compare(t, belt(2), arrivals(manyDesks, fromLondon, fromMumbai))
	if extra := effects[1].Extra; extra.MeanWait <= 0 {
		t.Errorf("sharing costs it %+v", extra)
	}
}

func TestTheTableOfTwoFlightsShowsTheTimeBehind(t *testing.T) {
	var table strings.Builder
	effects := must.Compare(t, belt(2), arrivals(manyDesks, fromLondon, fromMumbai))
	if err := showSharing(&table); err != nil {
		t.Fatal(err)
	}
	behind := effects[1].Shared.Behind
	if behind == 0 || !strings.HasSuffix(table.String(), " "+clock(behind)+"\n") {
		t.Errorf("the later flight was behind for %d s, and the table is%s", behind, &table)
	}
}
