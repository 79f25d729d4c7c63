package main

import (
	"testing"

	"carousel"
)

type outcome struct{ smartGateWait, blocked carousel.Seconds }

func oneFlight(t *testing.T, desks, porters int) outcome {
	t.Helper()
	traffic := arrivals(desks, fromLondon)
	report, err := carousel.Simulate(belt(porters), traffic)
	if err != nil {
		t.Fatal(err)
	}
	return outcome{smartGateWait(traffic, report), report.Flights[0].Blocked}
}

func TestSlowPassportControlDelaysThoseWhoSkipIt(t *testing.T) {
	fast, slow := oneFlight(t, manyDesks, 0), oneFlight(t, fewDesks, 0)
	if slow.smartGateWait < 2*fast.smartGateWait || slow.blocked < 2*fast.blocked {
		t.Errorf("with many desks %+v, and with few %+v", fast, slow)
	}
}

func TestPortersRelieveAFullBelt(t *testing.T) {
	without, with := oneFlight(t, fewDesks, 0), oneFlight(t, fewDesks, 2)
	if with.smartGateWait >= without.smartGateWait || with.blocked >= without.blocked {
		t.Errorf("without porters %+v, and with them %+v", without, with)
	}
}

func TestTheLaterFlightWaitsLongerOnASharedBelt(t *testing.T) {
	effects, err := carousel.Compare(belt(2), arrivals(manyDesks, fromLondon, fromMumbai))
	if err != nil {
		t.Fatal(err)
	}
	if extra := effects[1].Extra; extra.MeanWait <= 0 {
		t.Errorf("sharing costs it %+v", extra)
	}
}
