// When a hall is locked, and where the lock is broken.

import /carousel { simulate }
import ../agreement { expect_figures_of_model }
import ../plan { Bag }
import ../readings { Stay, stays_of }
import ../ring { Arc, Centimeters }
import ../samples { bag, brisk_family, cart, early_pair, family, small_carousel, two_places }

// The early pair are both assisted. Family 2's ten bags fill the belt by second 38, so the pair's
// cart is stuck when it comes in second 110.
fn early_pair_and_jam() -> Traffic {
  var traffic = early_pair([0, 1])
  traffic.bags.extend(List.filled(9, bag(2, on_cart: 1)))
  traffic
}

// Families of these widths fill the edge. One more is the owner of ten bags that fill the belt by
// second 20, and a bag for each of the others is stuck behind those.
fn full_edge(widths: [Centimeters], assisted: [Size], owner_width: Centimeters) -> Traffic {
  var families = widths.map(each => Family { ..brisk_family(0, 1), width: each })
  for index in assisted { families[index].assisted = true }
  families.push(Family { ..brisk_family(10, 1), width: owner_width })

  others = List<Bag>.filled_by(widths.size, owner => bag(owner))
  Traffic { families, carts: [cart(0)], bags: List.filled(10, bag(widths.size)) + others }
}

test "one assisted family steps back as soon as the hall is locked" {
  history = simulate(two_places(), early_pair_and_jam()).history
  expect stays_of(history, 0)
    == [Stay { at: 0, from: 0, until: 110 }, Stay { at: 100, from: 118, until: 119 }]
  expect stays_of(history, 1) == [Stay { at: 100, from: 0, until: 118 }]
  expect stays_of(history, 2)[0].from == 110
  _ = expect_figures_of_model((two_places(), early_pair_and_jam()))
}

test "a locked hall doesn't wait for a flight that can't unlock it" {
  var traffic = early_pair_and_jam()
  traffic.families.push(brisk_family(90_000, 3))
  traffic.carts.push(cart(90_000, chute: 1))
  traffic.bags.push(bag(3, on_cart: 2))
  history = simulate(Carousel { ..two_places(), chutes: [0, 500] }, traffic).history
  expect stays_of(history, 2)[0].from == 110
}

test "assisted families keep their places for as long as a porter takes to clear the belt" {
  porters: List<Porter> = [Porter { position: 500, laps: 1000, lift_time: 3600 }]
  history = simulate(Carousel { ..two_places(), porters }, early_pair_and_jam()).history
  expect stays_of(history, 0).size == 1 and stays_of(history, 1).size == 1
  expect history.departures.all(left => left > 20_000)
}

test "assisted families keep their places if one who comes later can make a gap" {
  var traffic = early_pair_and_jam()
  traffic.families.push(family(90_000, width: 50))
  traffic.bags[2].family = 3
  carousel = Carousel { ..small_carousel(), walls: [Arc { start: 250, length: 750 }] }
  history = simulate(carousel, traffic).history
  expect stays_of(history, 0).size == 1 and stays_of(history, 1).size == 1
  expect history.departures.all(left => left > 90_000)
}

test "assisted families keep their places if one's short bag is still to come by another chute" {
  var traffic = early_pair_and_jam()
  traffic.bags[11].length = 50
  traffic.carts.push(cart(90_000, chute: 1))
  traffic.bags[1] = bag(1, length: 50, on_cart: 2)
  history = simulate(Carousel { ..two_places(), chutes: [0, 500] }, traffic).history
  expect stays_of(history, 0).size == 1 and stays_of(history, 1).size == 1
  expect history.departures.all(left => left > 90_000)
}

test "a hall waits for a latecomer with room to stand, even one that turns out not to help" {
  families = [
    Family { ..brisk_family(0, 1), width: 150, assisted: true },
    brisk_family(10, 1),
    Family { ..brisk_family(86_400, 1), width: 50 },
  ]

  bags = [bag(2, length: 50)] + List.filled(9, bag(1)) + [bag(0, length: 150)]
  history = simulate(two_places(), Traffic { families, carts: [cart(0)], bags }).history
  expect stays_of(history, 0)[0] == Stay { at: 0, from: 0, until: 86_403 }
  expect history.departures == [86_419, 86_418, 86_403]
}

test "a hall waits for a late cart at a chute that isn't jammed, even one that doesn't help" {
  (chute, steps_back, leaves) = each((0, 20, 38), (1, 3600, 3618))
  var traffic = full_edge([200], assisted: [0], owner_width: 100)
  traffic.carts.push(cart(3600, chute))
  traffic.bags.push(bag(0, on_cart: 1))
  history = simulate(Carousel { ..two_places(), chutes: [0, 500] }, traffic).history
  expect stays_of(history, 0)[0] == Stay { at: 0, from: 0, until: steps_back }
  expect history.departures[1] == leaves
}

test "a lock moves one assisted family, if that one's place is wide enough" {
  traffic = full_edge([60, 140], assisted: [0, 1], owner_width: 100)
  history = simulate(two_places(), traffic).history
  expect stays_of(history, 0) == [Stay { at: 0, from: 0, until: 38 }]
  expect stays_of(history, 1)
    == [Stay { at: 60, from: 0, until: 20 }, Stay { at: 60, from: 37, until: 40 }]
  expect stays_of(history, 2) == [Stay { at: 60, from: 20, until: 37 }]
  expect history.departures == [38, 40, 37]
}

test "a lock is broken at the first place downstream, of those that move equally few" {
  traffic = full_edge([100, 100], assisted: [0, 1], owner_width: 100)
  history = simulate(two_places(), traffic).history
  expect stays_of(history, 2) == [Stay { at: 0, from: 20, until: 38 }]
  expect history.departures == [27, 26, 38]
}

test "a lock moves two assisted families, if both places are needed" {
  traffic = full_edge([60, 140], assisted: [0, 1], owner_width: 200)
  history = simulate(two_places(), traffic).history
  expect stays_of(history, 0)[0] == Stay { at: 0, from: 0, until: 20 }
  expect stays_of(history, 1)[0] == Stay { at: 60, from: 0, until: 20 }
  expect history.departures == [42, 45, 36]
}

test "a lock moves more families, if fewer of them are assisted" {
  traffic = full_edge([50, 50, 30, 30, 40], assisted: [0, 1, 4], owner_width: 100)
  history = simulate(two_places(), traffic).history
  expect stays_of(history, 5) == [Stay { at: 50, from: 20, until: 37 }]
  expect stays_of(history, 0) == [Stay { at: 0, from: 0, until: 38 }]
  expect stays_of(history, 4) == [Stay { at: 160, from: 0, until: 48 }]
  expect history.departures == [38, 40, 43, 45, 48, 37]
}

test "the place that breaks a lock may run past the end of the belt" {
  carousel = Carousel { ..small_carousel(), chutes: [950] }
  history = simulate(carousel, full_edge([500, 500], assisted: [0, 1], owner_width: 100)).history
  expect stays_of(history, 0)
    == [Stay { at: 950, from: 0, until: 20 }, Stay { at: 50, from: 25, until: 26 }]
  expect stays_of(history, 1) == [Stay { at: 450, from: 0, until: 25 }]
  expect stays_of(history, 2) == [Stay { at: 950, from: 20, until: 38 }]
}
