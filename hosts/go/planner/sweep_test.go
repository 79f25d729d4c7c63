// Tests many calls at once.

package main

import (
	"fmt"
	"math/rand/v2"
	"reflect"
	"runtime"
	"runtime/pprof"
	"sync"
	"sync/atomic"
	"testing"
	"time"

	"carousel"
	"carousel/internal/must"
)

// A call returns its result, and the text of its error.
type call func() (any, string)

func simulating(shape carousel.Carousel, traffic carousel.Traffic) call {
	return func() (any, string) {
		report, err := carousel.Simulate(shape, traffic)
		return report, fmt.Sprint(err)
	}
}

func comparing(shape carousel.Carousel, traffic carousel.Traffic) call {
	return func() (any, string) {
		effects, err := carousel.Compare(shape, traffic)
		return effects, fmt.Sprint(err)
	}
}

// Starts `count` goroutines, each of which makes the next of the calls once.
func expectAnswersAsIfAlone(t *testing.T, count int, calls ...call) {
	t.Helper()
	results, errors := make([]any, len(calls)), make([]string, len(calls))
	for kind, call := range calls {
		results[kind], errors[kind] = call()
	}

	var callers sync.WaitGroup
	var wrong atomic.Int64
	for index := range count {
		callers.Add(1)
		go func() {
			defer callers.Done()
			kind := index % len(calls)
			if result, err := calls[kind](); err != errors[kind] || !reflect.DeepEqual(result, results[kind]) {
				wrong.Add(1)
			}
		}()
	}
	callers.Wait()
	if wrong.Load() > 0 {
		t.Errorf("%d of %d calls got another answer than they do alone", wrong.Load(), count)
	}
}

func TestALargeSweep(t *testing.T) {
	leaveTo(t, "slow/sweep.sh")
	good, bad := arrivals(fewDesks, fromLondon), arrivals(fewDesks, fromLondon)
	bad.Bags[0].Cart = 9999
	expectAnswersAsIfAlone(t, 20_000, simulating(belt(2), good), comparing(belt(2), good), simulating(belt(2), bad))
	expectAnswersAsIfAlone(t, 20_000, simulating(belt(2), good))
}

// Go ends a process that has 10,000 threads, so their number mustn't grow with the number of calls.
// Each kind of call has a sweep to itself, since it could hide among others that take turns.
func TestASweepOfAnyKindNeedsOnlyHundredsOfThreads(t *testing.T) {
	limit := 600 + 2*runtime.NumCPU()
	seed := rand.Uint64()
	rng := rand.New(rand.NewPCG(seed, 0))
	for name, calling := range map[string]func(carousel.Carousel, carousel.Traffic) call{
		"Simulate": simulating,
		"Compare":  comparing,
	} {
		shape := withStore(belt(rng.IntN(3)), rng.IntN(2)*smallStore)
		good := arrivals(fewDesks+rng.IntN(manyDesks), flight{number: rng.IntN(1000), families: 150 + rng.IntN(100)})
		unsound, outOfRange := arrivals(fewDesks, fromLondon), arrivals(fewDesks, fromLondon)
		unsound.Bags[rng.IntN(len(unsound.Bags))].Cart = -1
		outOfRange.Bags[rng.IntN(len(outOfRange.Bags))].Length = 0

		for _, traffic := range []carousel.Traffic{good, unsound, outOfRange} {
			expectAnswersAsIfAlone(t, 2000+rng.IntN(500), calling(shape, traffic))
			if threads := pprof.Lookup("threadcreate").Count(); threads > limit {
				t.Fatalf("seed %d: calls of %s needed %d threads, and the limit is %d", seed, name, threads, limit)
			}
		}
	}
}

func TestAShortCallDoesNotWaitForLongOnes(t *testing.T) {
	short := arrivals(fewDesks, fromLondon)
	for _, load := range []struct{ calls, days int }{{16, 7}, {48, 2}} {
		long := arrivals(manyDesks, regularFlights(load.days*24, 60*minute)...)
		var starting, running sync.WaitGroup
		var ended atomic.Int64
		starting.Add(load.calls)
		running.Add(load.calls)
		t.Cleanup(running.Wait) // in case the short call fails
		for range load.calls {
			go func() {
				defer running.Done()
				starting.Done()
				if _, err := carousel.Simulate(belt(2), long); err != nil {
					t.Error(err)
				}
				ended.Add(1)
			}()
		}
		starting.Wait()
		time.Sleep(50 * time.Millisecond) // for them to get into the library

		must.Simulate(t, belt(2), short)
		if sooner := ended.Load(); sooner > 0 {
			t.Errorf("%d of %d long calls ended before the short one", sooner, load.calls)
		}
		running.Wait()
	}
}
