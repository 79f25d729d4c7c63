// Compares runs, and each flight's figures, with the model's.

import /carousel { compare, simulate }
import ./edge { Stand }
import ./history { History }
import ./journey { Journey }
import ./model
import ./plan { Carousel, Traffic }
import ./run
import ./samples
import ./sharing { Effect, Extra }

fn expect_agreement(sample: (Carousel, Traffic)) -> History {
  (carousel, traffic) = sample
  history = run.run(carousel, traffic)
  expected = model.full_run(carousel, traffic)
  expect history.stands == in_order(expected.stands) and history.ended == expected.now
  expect history.departures.map(left => some(left)) == expected.departures
  expect history.store_peak == expected.store_peak
  expect expected.journeys == history.trips.map(trip => Journey {
    stored: trip.stored,
    offered: trip.offered,
    entry: trip.entry,
    lift: trip.lift,
    pickup: trip.pickup,
  })

  history
}

fn in_order(stands: [Stand]) -> List<Stand> {
  stands.sorted_by(stand => (stand.from, stand.family))
}

fn seeds(count: Size) -> List<Int> { List<Int>.filled_by(count, seed => seed) }

// The stands that ended with their families stepping back, and not leaving.
fn steps_back(history: History) -> List<Stand> {
  history.stands.filter(stand => stand.until != history.departures[stand.family])
}

fn assisted_steps_back(traffic: Traffic, history: History) -> List<Stand> {
  steps_back(history).filter(stand => traffic.families[stand.family].assisted)
}

test "a run agrees with the model" (seed: Int) { _ = expect_agreement(samples.crowded_plan(seed)) }

test "a run agrees with the model on plans with and without families that step back" {
  runs = seeds(300).map(seed => expect_agreement(samples.crowded_plan(seed)))
  expect 50 <= runs.count(history => not steps_back(history).is_empty()) <= 250
}

test "a run with a store agrees with the model" (seed: Int) {
  _ = expect_agreement(samples.plan_with_store(seed))
}

test "a run agrees with the model on plans with and without a stored bag that gets stuck" {
  runs = seeds(300).map(seed => expect_agreement(samples.plan_with_store(seed)))
  stuck = runs.count(history => {
    history.trips.any(trip => trip.stored is not none and trip.offered < trip.entry.time)
  })

  expect 50 <= stuck <= 250
}

test "a run with assisted families agrees with the model" (seed: Int) {
  _ = expect_agreement(samples.plan_with_assistance(seed))
}

test "a run that skips quiet seconds agrees with the model, which plays them all" (seed: Int) {
  _ = expect_agreement(samples.plan_with_lulls(seed))
}

test "a run that's likely to lock agrees with the model" (seed: Int) {
  _ = expect_agreement(samples.plan_likely_to_lock(seed))
}

// How many assisted families stepped back in each second in which any did.
fn moved_by_locks(traffic: Traffic, history: History) -> List<Int> {
  var moved = Map<Int, Int>()
  for stand in assisted_steps_back(traffic, history) { moved.increment(stand.until) }
  moved.values()
}

test "a run agrees with the model on locks that move one assisted family, and several" {
  locks = seeds(200).flat_map(seed => {
    sample = samples.plan_likely_to_lock(seed)
    moved_by_locks(sample.1, expect_agreement(sample))
  })

  expect locks.count(moved => moved == 1) >= 50 and locks.count(moved => moved > 1) >= 50
}

// Returns whether an assisted family stepped back.
fn expect_places_kept_if_possible(seed: Int) -> Bool {
  (carousel, traffic) = samples.plan_with_assistance(seed)
  history = expect_agreement((carousel, traffic))
  stepped_back = not assisted_steps_back(traffic, history).is_empty()

  strict = model.strict_run(carousel, traffic)
  expect stepped_back == (strict is none)
  if strict is some(expected) { expect history.stands == in_order(expected.stands) }

  stepped_back
}

test "an assisted family steps back only if the run could never end otherwise" (seed: Int) {
  _ = expect_places_kept_if_possible(seed)
}

test "assisted families keep their places if they can, on plans that do and don't lock" {
  expect 30 <= seeds(300).count(seed => expect_places_kept_if_possible(seed)) <= 150
}

// Returns whether sharing made a difference to any flight.
pub fn expect_figures_of_model(sample: (Carousel, Traffic)) -> Bool {
  (carousel, traffic) = sample
  var flights = List<Int>()
  for party in traffic.families { _ = flights.push_unique(party.flight) }

  expected = flights.map(flight => {
    alone = model.fares(carousel, traffic, flight, is_alone: true)
    shared = model.fares(carousel, traffic, flight, is_alone: false)
    extra = Extra {
      mean_wait: shared.waits.mean - alone.waits.mean,
      longest_wait: shared.waits.longest - alone.waits.longest,
      blocked: shared.blocked - alone.blocked,
    }

    Effect { alone, shared, extra }
  })

  expect compare(carousel, traffic) == expected
  expect simulate(carousel, traffic).flights == expected.map(effect => effect.shared)
  expected.any(effect => effect.alone != effect.shared)
}

test "each flight's figures, alone and shared, are the model's" (seed: Int) {
  _ = expect_figures_of_model(samples.crowded_plan(seed))
}

test "the figures are the model's on plans where sharing does and doesn't matter" {
  expect 30 <= seeds(100).count(seed => expect_figures_of_model(samples.crowded_plan(seed))) <= 90
}

test "each flight's figures with a store, alone and shared, are the model's" (seed: Int) {
  _ = expect_figures_of_model(samples.plan_with_store(seed))
}

test "each flight's figures with assistance, alone and shared, are the model's" (seed: Int) {
  _ = expect_figures_of_model(samples.plan_with_assistance(seed))
}
