import ./reclaim/agreement { expect_figures_of_model }
import ./reclaim/plan { Bag, Family, Porter }
import ./reclaim/readings { Stay, stays_of }
import ./reclaim/ring { Arc, Centimeters }
import ./reclaim/samples { bag, brisk_family, cart, family, small_carousel }
import ./reclaim/sharing { Extra }

test "the flights' summaries account for every family and bag" (seed: Int) {
  (carousel, traffic) = samples.crowded_plan(seed)
  report = simulate(carousel, traffic)
  expect report.flights.sum(flight => flight.families) == traffic.families.size
  expect report.flights.sum(flight => flight.bags) == traffic.bags.size
}

// Flight 1's bags fill the belt while its family is at passport control. Flight 2's family is
// waiting for a cart that comes in second 40.
fn two_flights() -> Traffic {
  Traffic {
    families: [family(100), family(0, flight: 2)],
    carts: [cart(0), cart(40)],
    bags: List.filled(10, bag(0)) + [bag(1, on_cart: 1)],
  }
}

test "a flight pays for another's unclaimed bags" {
  second = compare(small_carousel(), two_flights())[1]
  expect second.alone.waits.longest == 41 and second.alone.blocked == 0
  expect second.extra == Extra { mean_wait: 76, longest_wait: 76, blocked: 76 }
}

test "a flight that shares with nobody pays nothing" (seed: Int) {
  (carousel, mixed) = samples.crowded_plan(seed)
  traffic = Traffic { ..mixed, families: mixed.families.map(each => Family { ..each, flight: 7 }) }
  effects = compare(carousel, traffic)
  expect effects.size == 1 and effects[0].alone == effects[0].shared
}

test "both calls refuse a plan that doesn't fit together" {
  traffic = Traffic { ..two_flights(), bags: [bag(2)] }
  expect simulate(small_carousel(), traffic) fails :unknown_family(0)
  expect compare(small_carousel(), traffic) fails :unknown_family(0)
}

// The edge has room for two families, at 0 and at 100.
fn two_places() -> Carousel {
  Carousel { ..small_carousel(), walls: [Arc { start: 200, length: 800 }] }
}

// Families 0 and 1 take both places, and wait for a cart that comes in second 110. Family 2's bag
// enters in second 20.
fn early_pair(assisted: [Size]) -> Traffic {
  var families = [brisk_family(0, 1), brisk_family(0, 1), brisk_family(10, 2)]
  for index in assisted { families[index].assisted = true }
  Traffic { families, carts: [cart(110), cart(20)], bags: [bag(0), bag(1), bag(2, on_cart: 1)] }
}

test "assistance changes nothing for a family that wouldn't have stepped back" {
  report = simulate(two_places(), early_pair([]))
  expect stays_of(report.history, 0)
    == [Stay { at: 0, from: 0, until: 20 }, Stay { at: 0, from: 21, until: 111 }]
  expect report.history.departures == [111, 114, 21]
  expect simulate(two_places(), early_pair([each(1, 2)])) == report
}

test "an assisted family keeps its place, and the next one steps back" {
  history = simulate(two_places(), early_pair([0])).history
  expect stays_of(history, 0) == [Stay { at: 0, from: 0, until: 111 }]
  expect stays_of(history, 1)
    == [Stay { at: 100, from: 0, until: 20 }, Stay { at: 100, from: 22, until: 114 }]
  expect stays_of(history, 2) == [Stay { at: 100, from: 20, until: 22 }]
  expect history.departures == [111, 114, 22]
}

test "a family waits while assisted ones have every place, even if it's assisted too" {
  var traffic = early_pair([0, 1])
  traffic.families[2].assisted = each(false, true)
  history = simulate(two_places(), traffic).history
  expect stays_of(history, 0) == [Stay { at: 0, from: 0, until: 111 }]
  expect stays_of(history, 1) == [Stay { at: 100, from: 0, until: 114 }]
  expect stays_of(history, 2) == [Stay { at: 0, from: 111, until: 120 }]
  expect history.departures == [111, 114, 120]

  second = compare(two_places(), traffic)[1]
  expect second.alone.waits.mean == 11 and second.shared.waits.mean == 110
}

test "a porter lifts the bag of a family that assisted ones keep from the edge" {
  porters: List<Porter> = [Porter { position: 500, laps: 1, lift_time: 0 }]
  history =
    simulate(Carousel { ..two_places(), porters, floor_time: 30 }, early_pair([0, 1])).history
  expect history.trips[2].lift?.time == 50 and stays_of(history, 2).is_empty()
  expect history.departures == [111, 114, 80]
}

test "nobody steps back if that wouldn't make enough room" {
  var traffic = early_pair([1])
  traffic.families[2].width = 200
  history = simulate(two_places(), traffic).history
  expect stays_of(history, 0) == [Stay { at: 0, from: 0, until: 111 }]
  expect stays_of(history, 2) == [Stay { at: 0, from: 114, until: 120 }]
  expect history.departures == [111, 114, 120]
}

test "an assisted family keeps its place while it waits for a bag that wasn't loaded" {
  var traffic = early_pair([0])
  traffic.families[0].has_missing_bag = true
  _ = traffic.bags.remove(0)
  history = simulate(two_places(), traffic).history
  expect stays_of(history, 0) == [Stay { at: 0, from: 0, until: 110 }]
  expect stays_of(history, 1)
    == [Stay { at: 100, from: 0, until: 20 }, Stay { at: 100, from: 22, until: 112 }]
  expect history.departures == [110, 112, 22]
}

test "a family is assisted when its flight is alone, too" {
  var traffic = early_pair([0, 1])
  traffic.families[2].flight = 1
  only = compare(two_places(), traffic)[0]
  expect only.alone.waits.mean == 112 and only.alone == only.shared
}

// Family 2's ten bags fill the belt by second 38, so the cart that comes in second 110 is stuck.
fn locked() -> Traffic {
  var traffic = early_pair([0, 1])
  traffic.bags.extend(List.filled(9, bag(2, on_cart: 1)))
  traffic
}

test "one assisted family steps back as soon as the hall is locked" {
  history = simulate(two_places(), locked()).history
  expect stays_of(history, 0)
    == [Stay { at: 0, from: 0, until: 110 }, Stay { at: 100, from: 118, until: 119 }]
  expect stays_of(history, 1) == [Stay { at: 100, from: 0, until: 118 }]
  expect stays_of(history, 2)[0].from == 110
  _ = expect_figures_of_model((two_places(), locked()))
}

// Families of these widths fill the edge. Ten bags of one more family's fill the belt by second 20,
// and a bag for each of the others is stuck behind them.
fn locked_out(width: Centimeters, by_widths: [Centimeters], assisted: [Size]) -> Traffic {
  var families = by_widths.map(each => Family { ..brisk_family(0, 1), width: each })
  for index in assisted { families[index].assisted = true }
  families.push(Family { ..brisk_family(10, 1), width })

  others = List<Bag>.filled_by(by_widths.size, owner => bag(owner))
  Traffic { families, carts: [cart(0)], bags: List.filled(10, bag(by_widths.size)) + others }
}

test "a lock moves one assisted family, if that one's place is wide enough" {
  history = simulate(two_places(), locked_out(100, [60, 140], assisted: [0, 1])).history
  expect stays_of(history, 0) == [Stay { at: 0, from: 0, until: 38 }]
  expect stays_of(history, 1)
    == [Stay { at: 60, from: 0, until: 20 }, Stay { at: 60, from: 37, until: 40 }]
  expect stays_of(history, 2) == [Stay { at: 60, from: 20, until: 37 }]
  expect history.departures == [38, 40, 37]
}

test "a lock is broken at the first place downstream, of those that move equally few" {
  history = simulate(two_places(), locked_out(100, [100, 100], assisted: [0, 1])).history
  expect stays_of(history, 2) == [Stay { at: 0, from: 20, until: 38 }]
  expect history.departures == [27, 26, 38]
}

test "a lock moves two assisted families, if both places are needed" {
  history = simulate(two_places(), locked_out(200, [60, 140], assisted: [0, 1])).history
  expect stays_of(history, 0)[0] == Stay { at: 0, from: 0, until: 20 }
  expect stays_of(history, 1)[0] == Stay { at: 60, from: 0, until: 20 }
  expect history.departures == [42, 45, 36]
}

test "a lock moves more families, if fewer of them are assisted" {
  history =
    simulate(two_places(), locked_out(100, [50, 50, 30, 30, 40], assisted: [0, 1, 4])).history
  expect stays_of(history, 5) == [Stay { at: 50, from: 20, until: 37 }]
  expect stays_of(history, 0) == [Stay { at: 0, from: 0, until: 38 }]
  expect stays_of(history, 4) == [Stay { at: 160, from: 0, until: 48 }]
  expect history.departures == [38, 40, 43, 45, 48, 37]
}

test "the place that breaks a lock may run past the end of the belt" {
  carousel = Carousel { ..small_carousel(), chutes: [950] }
  history = simulate(carousel, locked_out(100, [500, 500], assisted: [0, 1])).history
  expect stays_of(history, 0)
    == [Stay { at: 950, from: 0, until: 20 }, Stay { at: 50, from: 25, until: 26 }]
  expect stays_of(history, 1) == [Stay { at: 450, from: 0, until: 25 }]
  expect stays_of(history, 2) == [Stay { at: 950, from: 20, until: 38 }]
}

test "a locked hall doesn't wait for a flight that can't unlock it" {
  var traffic = locked()
  traffic.families.push(brisk_family(90_000, 3))
  traffic.carts.push(cart(90_000, chute: 1))
  traffic.bags.push(bag(3, on_cart: 2))
  history = simulate(Carousel { ..two_places(), chutes: [0, 500] }, traffic).history
  expect stays_of(history, 2)[0].from == 110
}

test "assisted families keep their places for as long as a porter takes to clear the belt" {
  porters: List<Porter> = [Porter { position: 500, laps: 1000, lift_time: 3600 }]
  history = simulate(Carousel { ..two_places(), porters }, locked()).history
  expect stays_of(history, 0).size == 1 and stays_of(history, 1).size == 1
  expect history.departures.all(left => left > 20_000)
}

test "assisted families keep their places if one who comes later can make a gap" {
  var traffic = locked()
  traffic.families.push(family(90_000, width: 50))
  traffic.bags[2].family = 3
  carousel = Carousel { ..small_carousel(), walls: [Arc { start: 250, length: 750 }] }
  history = simulate(carousel, traffic).history
  expect stays_of(history, 0).size == 1 and stays_of(history, 1).size == 1
  expect history.departures.all(left => left > 90_000)
}

test "assisted families keep their places if one's short bag is still to come by another chute" {
  var traffic = locked()
  traffic.bags[11].length = 50
  traffic.carts.push(cart(90_000, chute: 1))
  traffic.bags[1] = bag(1, length: 50, on_cart: 2)
  history = simulate(Carousel { ..two_places(), chutes: [0, 500] }, traffic).history
  expect stays_of(history, 0).size == 1 and stays_of(history, 1).size == 1
  expect history.departures.all(left => left > 90_000)
}

test "a hall waits for a latecomer with room to stand, even one that turns out not to help" {
  families = [
    Family { ..brisk_family(0, 1), width: 150, assisted: true },
    brisk_family(10, 1),
    Family { ..brisk_family(86_400, 1), width: 50 },
  ]

  bags = [bag(2, length: 50)] + List.filled(9, bag(1)) + [bag(0, length: 150)]
  history = simulate(two_places(), Traffic { families, carts: [cart(0)], bags }).history
  expect stays_of(history, 0)[0] == Stay { at: 0, from: 0, until: 86_403 }
  expect history.departures == [86_419, 86_418, 86_403]
}

test "a hall waits for a late cart at a chute that isn't jammed, even one that doesn't help" {
  (chute, steps_back, leaves) = each((0, 20, 38), (1, 3600, 3618))
  var traffic = locked_out(100, [200], assisted: [0])
  traffic.carts.push(cart(3600, chute))
  traffic.bags.push(bag(0, on_cart: 1))
  history = simulate(Carousel { ..two_places(), chutes: [0, 500] }, traffic).history
  expect stays_of(history, 0)[0] == Stay { at: 0, from: 0, until: steps_back }
  expect history.departures[1] == leaves
}

// Where a family first stood, and from when.
fn first_place(history: History, party: Size) -> (Int, Int)? {
  stays_of(history, party).first().map(stay => (stay.at, stay.from))
}

test "being assisted doesn't get a family its first place any sooner" (seed: Int) {
  (carousel, traffic) = samples.plan_with_assistance(seed)
  history = simulate(carousel, traffic).history
  for index, party in traffic.families {
    var other = copy traffic
    other.families[index].assisted = not party.assisted
    expect first_place(simulate(carousel, other).history, index) == first_place(history, index)
  }
}

test "assisting all those who never stepped back changes nothing" (seed: Int) {
  (carousel, traffic) = samples.plan_with_store(seed)
  report = simulate(carousel, traffic)
  var other = traffic
  for index, left in report.history.departures {
    other.families[index].assisted = stays_of(report.history, index).all(stay => stay.until == left)
  }

  expect simulate(carousel, other) == report
}
