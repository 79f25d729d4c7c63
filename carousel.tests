import ./reclaim/plan { Family, Porter }
import ./reclaim/readings { Stay, stays_of }
import ./reclaim/samples { bag, cart, early_pair, family, small_carousel, two_places }
import ./reclaim/sharing { Extra }

test "the flights' summaries account for every family and bag" (seed: Int) {
  (carousel, traffic) = samples.crowded_plan(seed)
  report = simulate(carousel, traffic)
  expect report.flights.sum(flight => flight.families) == traffic.families.size
  expect report.flights.sum(flight => flight.bags) == traffic.bags.size
}

// Flight 1's bags fill the belt while its family is at passport control. Flight 2's family is
// waiting for a cart that comes in second 40.
fn two_flights() -> Traffic {
  Traffic {
    families: [family(100), family(0, flight: 2)],
    carts: [cart(0), cart(40)],
    bags: List.filled(10, bag(0)) + [bag(1, on_cart: 1)],
  }
}

test "a flight pays for another's unclaimed bags" {
  second = compare(small_carousel(), two_flights())[1]
  expect second.alone.waits.longest == 41 and second.alone.blocked == 0
  expect second.extra == Extra { mean_wait: 76, longest_wait: 76, blocked: 76 }
}

test "a flight that shares with nobody pays nothing" (seed: Int) {
  (carousel, mixed) = samples.crowded_plan(seed)
  traffic = Traffic { ..mixed, families: mixed.families.map(each => Family { ..each, flight: 7 }) }
  effects = compare(carousel, traffic)
  expect effects.size == 1 and effects[0].alone == effects[0].shared
}

test "both calls refuse a plan that doesn't fit together" {
  traffic = Traffic { ..two_flights(), bags: [bag(2)] }
  expect simulate(small_carousel(), traffic) fails :unknown_family(0)
  expect compare(small_carousel(), traffic) fails :unknown_family(0)
}

test "assistance changes nothing for a family that wouldn't have stepped back" {
  report = simulate(two_places(), early_pair([]))
  expect stays_of(report.history, 0)
    == [Stay { at: 0, from: 0, until: 20 }, Stay { at: 0, from: 21, until: 111 }]
  expect report.history.departures == [111, 114, 21]
  expect simulate(two_places(), early_pair([each(1, 2)])) == report
}

test "an assisted family keeps its place, and the next one steps back" {
  history = simulate(two_places(), early_pair([0])).history
  expect stays_of(history, 0) == [Stay { at: 0, from: 0, until: 111 }]
  expect stays_of(history, 1)
    == [Stay { at: 100, from: 0, until: 20 }, Stay { at: 100, from: 22, until: 114 }]
  expect stays_of(history, 2) == [Stay { at: 100, from: 20, until: 22 }]
  expect history.departures == [111, 114, 22]
}

test "a family waits while assisted ones have every place, even if it's assisted too" {
  var traffic = early_pair([0, 1])
  traffic.families[2].assisted = each(false, true)
  history = simulate(two_places(), traffic).history
  expect stays_of(history, 0) == [Stay { at: 0, from: 0, until: 111 }]
  expect stays_of(history, 1) == [Stay { at: 100, from: 0, until: 114 }]
  expect stays_of(history, 2) == [Stay { at: 0, from: 111, until: 120 }]
  expect history.departures == [111, 114, 120]

  second = compare(two_places(), traffic)[1]
  expect second.alone.waits.mean == 11 and second.shared.waits.mean == 110
}

test "a porter lifts the bag of a family that assisted ones keep from the edge" {
  porters: List<Porter> = [Porter { position: 500, laps: 1, lift_time: 0 }]
  history =
    simulate(Carousel { ..two_places(), porters, floor_time: 30 }, early_pair([0, 1])).history
  expect history.trips[2].lift?.time == 50 and stays_of(history, 2).is_empty()
  expect history.departures == [111, 114, 80]
}

test "nobody steps back if that wouldn't make enough room" {
  var traffic = early_pair([1])
  traffic.families[2].width = 200
  history = simulate(two_places(), traffic).history
  expect stays_of(history, 0) == [Stay { at: 0, from: 0, until: 111 }]
  expect stays_of(history, 2) == [Stay { at: 0, from: 114, until: 120 }]
  expect history.departures == [111, 114, 120]
}

test "an assisted family keeps its place while it waits for a bag that wasn't loaded" {
  var traffic = early_pair([0])
  traffic.families[0].has_missing_bag = true
  _ = traffic.bags.remove(0)
  history = simulate(two_places(), traffic).history
  expect stays_of(history, 0) == [Stay { at: 0, from: 0, until: 110 }]
  expect stays_of(history, 1)
    == [Stay { at: 100, from: 0, until: 20 }, Stay { at: 100, from: 22, until: 112 }]
  expect history.departures == [110, 112, 22]
}

test "a family is assisted when its flight is alone, too" {
  var traffic = early_pair([0, 1])
  traffic.families[2].flight = 1
  only = compare(two_places(), traffic)[0]
  expect only.alone.waits.mean == 112 and only.alone == only.shared
}

// Where a family first stood, and from when.
fn first_place(history: History, party: Size) -> (Int, Int)? {
  stays_of(history, party).first().map(stay => (stay.at, stay.from))
}

test "being assisted doesn't get a family its first place any sooner" (seed: Int) {
  (carousel, traffic) = samples.plan_with_assistance(seed)
  history = simulate(carousel, traffic).history
  for index, party in traffic.families {
    var other = copy traffic
    other.families[index].assisted = not party.assisted
    expect first_place(simulate(carousel, other).history, index) == first_place(history, index)
  }
}

test "assisting all those who never stepped back changes nothing" (seed: Int) {
  (carousel, traffic) = samples.plan_with_store(seed)
  report = simulate(carousel, traffic)
  var other = traffic
  for index, left in report.history.departures {
    other.families[index].assisted = stays_of(report.history, index).all(stay => stay.until == left)
  }

  expect simulate(carousel, other) == report
}
