// What the two calls promise of any plan. Each subject's tests are beside its code, in reclaim/.

import ./reclaim/plan { Family }
import ./reclaim/samples { bag, cart, family, small_carousel }
import ./reclaim/sharing { Extra }

// Flight 1's bags fill the belt while its family is at passport control. Flight 2's family is
// waiting for a cart that comes in second 40.
fn two_flights() -> Traffic {
  Traffic {
    families: [family(100), family(0, flight: 2)],
    carts: [cart(0), cart(40)],
    bags: List.filled(10, bag(0)) + [bag(1, on_cart: 1)],
  }
}

test "the flights' summaries account for every family and bag" (seed: Int) {
  (carousel, traffic) = samples.crowded_plan(seed)
  report = simulate(carousel, traffic)
  expect report.flights.sum(flight => flight.families) == traffic.families.size
  expect report.flights.sum(flight => flight.bags) == traffic.bags.size
}

test "a flight pays for another's unclaimed bags" {
  second = compare(small_carousel(), two_flights())[1]
  expect second.alone.waits.longest == 41 and second.alone.blocked == 0
  expect second.extra == Extra { mean_wait: 76, longest_wait: 76, blocked: 76 }
}

test "a flight that shares with nobody pays nothing" (seed: Int) {
  (carousel, mixed) = samples.crowded_plan(seed)
  traffic = Traffic { ..mixed, families: mixed.families.map(each => Family { ..each, flight: 7 }) }
  effects = compare(carousel, traffic)
  expect effects.size == 1 and effects[0].alone == effects[0].shared
}

test "both calls refuse a plan that doesn't fit together" {
  traffic = Traffic { ..two_flights(), bags: [bag(2)] }
  expect simulate(small_carousel(), traffic) fails :unknown_family(0)
  expect compare(small_carousel(), traffic) fails :unknown_family(0)
}
