// Where families stand, who steps back, and what being assisted changes.

import /carousel { compare, simulate }
import ../readings { Stay, stays_of }
import ../ring { Arc }
import ../samples {
  bag, brisk_family, cart, early_pair, family, from_one_cart, small_carousel, two_places,
  with_one_place,
}

test "families stand clear of every wall, and pass over a gap that's too narrow" {
  // These leave 300 to 350, 500 to 600 and 800 to 900.
  walls = [
    Arc { start: 600, length: 200 },
    Arc { start: 900, length: 300 },
    Arc { start: 350, length: 150 },
    Arc { start: 100, length: 200 },
  ]

  traffic = from_one_cart([family(0), family(0), family(0, width: 50)], [bag(0), bag(1), bag(2)])
  history = run(Carousel { ..small_carousel(), walls }, traffic)
  expect history.stands.map(stand => stand.place.start) == [500, 800, 300]
}

test "a family stands by the chute of its first listed bag, or else by the first chute" {
  traffic = Traffic {
    families: [brisk_family(0, 1), Family { ..brisk_family(0, 1), has_missing_bag: true }],
    carts: [cart(0), cart(50, chute: 1)],
    bags: [bag(0, on_cart: 1), bag(0)],
  }

  history = run(Carousel { ..small_carousel(), chutes: [700, 200] }, traffic)
  expect stays_of(history, 0) == [Stay { at: 200, from: 0, until: 51 }]
  expect stays_of(history, 1) == [Stay { at: 700, from: 0, until: 50 }]
  expect history.trips[1].pickup.time == 10
}

test "a family waits behind a full edge, and steps up when someone leaves" {
  history = run(with_one_place(), from_one_cart([family(2), family(0)], [bag(0), bag(1)]))
  expect history.stands.map(stand => stand.family) == [1, 0]
  expect stays_of(history, 1) == [Stay { at: 500, from: 0, until: 12 }]
  expect stays_of(history, 0) == [Stay { at: 500, from: 12, until: 13 }]
  expect history.departures == [13, 12]
}

test "a narrow family takes a place that an earlier, wider one can't use" {
  families = [family(0, width: 60), family(1, width: 60), family(2, width: 40)]
  history = run(with_one_place(), from_one_cart(families, [bag(0), bag(1), bag(2)]))
  expect history.stands.map(stand => stand.family) == [0, 2, 1]
  expect history.stands.map(stand => stand.from) == [0, 2, 10]
}

test "a family with nothing on the belt steps back for one whose bags are in the way" {
  bags = List.filled(10, bag(0)) + [bag(1)]
  history = run(with_one_place(), from_one_cart([family(600), family(0)], bags))
  [first, second, third] = history.stands else panic("the second family steps up again")
  expect first.family == 1 and first.from == 0 and first.until == 600
  expect second.family == 0 and second.from == 600
  expect third.family == 1 and third.from == second.until
}

test "assistance changes nothing for a family that wouldn't have stepped back" {
  report = simulate(two_places(), early_pair([]))
  expect stays_of(report.history, 0)
    == [Stay { at: 0, from: 0, until: 20 }, Stay { at: 0, from: 21, until: 111 }]
  expect report.history.departures == [111, 114, 21]
  expect simulate(two_places(), early_pair([each(1, 2)])) == report
}

test "an assisted family keeps its place, and the next one steps back" {
  history = simulate(two_places(), early_pair([0])).history
  expect stays_of(history, 0) == [Stay { at: 0, from: 0, until: 111 }]
  expect stays_of(history, 1)
    == [Stay { at: 100, from: 0, until: 20 }, Stay { at: 100, from: 22, until: 114 }]
  expect stays_of(history, 2) == [Stay { at: 100, from: 20, until: 22 }]
  expect history.departures == [111, 114, 22]
}

test "a family waits while assisted ones have every place, even if it's assisted too" {
  var traffic = early_pair([0, 1])
  traffic.families[2].assisted = each(false, true)
  history = simulate(two_places(), traffic).history
  expect stays_of(history, 0) == [Stay { at: 0, from: 0, until: 111 }]
  expect stays_of(history, 1) == [Stay { at: 100, from: 0, until: 114 }]
  expect stays_of(history, 2) == [Stay { at: 0, from: 111, until: 120 }]
  expect history.departures == [111, 114, 120]

  second = compare(two_places(), traffic)[1]
  expect second.alone.waits.mean == 11 and second.shared.waits.mean == 110
}

test "a porter lifts the bag of a family that assisted ones keep from the edge" {
  porters: List<Porter> = [Porter { position: 500, laps: 1, lift_time: 0 }]
  history =
    simulate(Carousel { ..two_places(), porters, floor_time: 30 }, early_pair([0, 1])).history
  expect history.trips[2].lift?.time == 50 and stays_of(history, 2).is_empty()
  expect history.departures == [111, 114, 80]
}

test "nobody steps back if that wouldn't make enough room" {
  var traffic = early_pair([1])
  traffic.families[2].width = 200
  history = simulate(two_places(), traffic).history
  expect stays_of(history, 0) == [Stay { at: 0, from: 0, until: 111 }]
  expect stays_of(history, 2) == [Stay { at: 0, from: 114, until: 120 }]
  expect history.departures == [111, 114, 120]
}

test "an assisted family keeps its place while it waits for a bag that wasn't loaded" {
  var traffic = early_pair([0])
  traffic.families[0].has_missing_bag = true
  _ = traffic.bags.remove(0)
  history = simulate(two_places(), traffic).history
  expect stays_of(history, 0) == [Stay { at: 0, from: 0, until: 110 }]
  expect stays_of(history, 1)
    == [Stay { at: 100, from: 0, until: 20 }, Stay { at: 100, from: 22, until: 112 }]
  expect history.departures == [110, 112, 22]
}

test "a family is assisted when its flight is alone, too" {
  var traffic = early_pair([0, 1])
  traffic.families[2].flight = 1
  only = compare(two_places(), traffic)[0]
  expect only.alone.waits.mean == 112 and only.alone == only.shared
}

// Where a family first stood, and from when.
fn first_place(history: History, party: Size) -> (Int, Int)? {
  stays_of(history, party).first().map(stay => (stay.at, stay.from))
}

test "being assisted doesn't get a family its first place any sooner" (seed: Int) {
  (carousel, traffic) = samples.plan_with_assistance(seed)
  history = simulate(carousel, traffic).history
  for index, party in traffic.families {
    var other = copy traffic
    other.families[index].assisted = not party.assisted
    expect first_place(simulate(carousel, other).history, index) == first_place(history, index)
  }
}

test "assisting all those who never stepped back changes nothing" (seed: Int) {
  (carousel, traffic) = samples.plan_with_store(seed)
  report = simulate(carousel, traffic)
  var other = traffic
  for index, left in report.history.departures {
    other.families[index].assisted = stays_of(report.history, index).all(stay => stay.until == left)
  }

  expect simulate(carousel, other) == report
}
