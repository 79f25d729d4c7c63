// The order in which bags are fed, and what holds them up.

import /carousel { simulate }
import ../plan { Cart }
import ../readings { entry_times }
import ../samples { bag, brisk_family, cart, family, from_one_cart, small_carousel }

test "carts are unloaded in order of arrival, and each chute has its own" {
  carousel = Carousel { ..small_carousel(), chutes: [0, 500] }
  carts = [cart(1), cart(0), cart(0, chute: 1), cart(30)]
  bags = [bag(0, on_cart: 3), bag(0, on_cart: 0), bag(0, on_cart: 1), bag(0, on_cart: 2)]
  history = run(carousel, Traffic { families: [family(99)], carts, bags })

  // The last cart's bag has to let the one from the other chute go by.
  expect entry_times(history) == [32, 2, 0, 0]
}

test "a chute feeds at most one bag a second" {
  carts = [Cart { ..cart(0), feed_time: 0 }]
  traffic = Traffic { families: [brisk_family(0, 1)], carts, bags: List.filled(3, bag(0)) }
  report = simulate(Carousel { ..small_carousel(), speed: 1000 }, traffic)
  expect entry_times(report.history) == [0, 1, 2] and report.history.departures == [3]
  expect report.flights[0].blocked == 0
}

test "unclaimed bags block the bag of a family that's already waiting" {
  bags = List.filled(10, bag(0)) + [bag(1)]
  history = run(small_carousel(), from_one_cart([family(600), family(0)], bags))
  expect history.trips[10].offered == 20
  expect history.trips[10].entry.time > 600
}

test "a stuck bag holds up a shorter one that would have fitted" {
  families = [brisk_family(100, 1), brisk_family(0, 1)]
  bags = List.filled(9, bag(0)) + [bag(0, length: 150), bag(1, length: 50)]
  traffic = from_one_cart(families, bags)
  history = run(small_carousel(), traffic)
  expect history.trips[9].offered == 18 and history.trips[10].offered == 118
  expect entry_times(history)[9..] == [116, 118] and history.departures == [118, 119]
  expect simulate(small_carousel(), traffic).flights[0].blocked == 98
}
