// When a family with no bag to collect leaves.

import ../readings { Stay, stays_of }
import ../samples { bag, cart, family, from_one_cart, small_carousel }

test "a family with no bags walks straight through" {
  history = run(small_carousel(), from_one_cart([family(7)], []))
  expect history.departures == [7] and history.stands.is_empty()
}

test "a family whose bag wasn't loaded waits for the last bag of its own flight" {
  unlucky = Family { ..family(0), has_missing_bag: true }
  families = [
    unlucky,
    unlucky,
    family(500),
    family(500, flight: 2),
    Family { ..unlucky, flight: 3 },
  ]
  bags = [bag(0), bag(2, on_cart: 1), bag(3, on_cart: 2)]
  history =
    run(small_carousel(), Traffic { families, carts: [cart(0), cart(100), cart(210)], bags })
  expect history.departures[0] == 100 and history.departures[1] == 100
  expect stays_of(history, 1) == [Stay { at: 100, from: 0, until: 100 }]

  // Nothing at all was loaded on the third flight.
  expect history.departures[4] == 0
}
