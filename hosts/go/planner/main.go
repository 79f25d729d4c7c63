// Planner shows what slow passport control, porters, a store and a second flight do to one carousel.
package main

import (
	"fmt"
	"io"
	"log"
	"os"
	"strings"

	"carousel"
)

const (
	manyDesks = 24
	fewDesks  = 4

	smallStore = 50
	ampleStore = 500 // more than a flight's bags
)

func main() {
	for _, show := range []func(io.Writer) error{showPassportControl, showTimeline, showSharing} {
		if err := show(os.Stdout); err != nil {
			log.Fatal(err)
		}
	}
}

func showPassportControl(out io.Writer) error {
	const row = "%5v %8v %6v %16v %13v %12v %11v\n"
	fmt.Fprintln(out, "One flight. Families who use the smart gates arrive at the same times in each row.")
	fmt.Fprintf(out, row, "desks", "porters", "store", "their mean wait", "feed blocked", "bags lifted", "store peak")
	for _, hall := range []struct{ desks, porters, store int }{
		{manyDesks, 0, 0},
		{fewDesks, 0, 0},
		{fewDesks, 2, 0},
		{fewDesks, 0, smallStore},
		{fewDesks, 0, ampleStore},
	} {
		traffic := arrivals(hall.desks, fromLondon)
		report, err := carousel.Simulate(withStore(belt(hall.porters), hall.store), traffic)
		if err != nil {
			return err
		}
		flight := report.Flights[0]
		wait := clock(smartGateWait(traffic, report))
		fmt.Fprintf(out, row, hall.desks, hall.porters, hall.store,
			wait, clock(flight.Blocked), flight.Lifted, report.StorePeak)
	}
	return nil
}

func smartGateWait(traffic carousel.Traffic, report carousel.Report) carousel.Seconds {
	var total, count carousel.Seconds
	for index, family := range traffic.Families {
		if usesSmartGate(index) {
			total += report.Departures[index] - family.Arrives
			count++
		}
	}
	return total / count
}

func showTimeline(out io.Writer) error {
	report, err := carousel.Simulate(belt(0), arrivals(fewDesks, fromLondon))
	if err != nil {
		return err
	}
	const row = "%6v  %-36v %13v %17v\n"
	fmt.Fprintf(out, "\nWith %d desks and no porters. A # is 3 unclaimed bags, and a + is 3 others.\n", fewDesks)
	fmt.Fprintf(out, row, "minute", "belt", "bags on carts", "families waiting")
	for i := 10; i < len(report.Timeline); i += 5 {
		sample := report.Timeline[i]
		bar := strings.Repeat("#", sample.Unclaimed/3) + strings.Repeat("+", sample.OnBelt/3-sample.Unclaimed/3)
		fmt.Fprintf(out, row, sample.Time/minute, bar, sample.OnCarts, sample.Waiting)
	}
	return nil
}

func showSharing(out io.Writer) error {
	effects, err := carousel.Compare(belt(2), arrivals(manyDesks, fromLondon, fromMumbai))
	if err != nil {
		return err
	}
	const row = "%6v %16v %8v %19v %8v %8v\n"
	fmt.Fprintf(out, "\nTwo flights on one belt, with %d desks and 2 porters.\n", manyDesks)
	fmt.Fprintln(out, "Behind is the part of the shared blocked time when the other flight's bag was stuck.")
	fmt.Fprintf(out, row, "flight", "mean wait alone", "shared", "feed blocked alone", "shared", "behind")
	for _, effect := range effects {
		alone, shared := effect.Alone, effect.Shared
		fmt.Fprintf(out, row, alone.Flight, clock(alone.Waits.Mean), clock(shared.Waits.Mean),
			clock(alone.Blocked), clock(shared.Blocked), clock(shared.Behind))
	}
	return nil
}

func clock(time carousel.Seconds) string {
	return fmt.Sprintf("%dm%02ds", time/minute, time%minute)
}
