import /carousel { simulate }
import ./plan { Cart }
import ./readings { Stay, entry_times, stays_of }
import ./ring { Arc }
import ./samples { bag, brisk_family, cart, family, from_one_cart, small_carousel, with_one_place }

test "a run with nobody in it ends at once" {
  expect run(small_carousel(), from_one_cart([], [])).ended == 0
}

test "a family with no bags walks straight through" {
  history = run(small_carousel(), from_one_cart([family(7)], []))
  expect history.departures == [7] and history.stands.is_empty()
}

test "a bag rides to its family" {
  history = run(with_one_place(), from_one_cart([family(0)], [bag(0)]))
  expect history.stands
    == [edge.Stand { family: 0, place: Arc { start: 500, length: 100 }, from: 0, until: 10 }]
  expect history.departures == [10] and history.ended == 10
}

test "a family with a longer reach gets its bag sooner" {
  stretching = Family { ..family(0), reach: 100 }
  expect run(with_one_place(), from_one_cart([stretching], [bag(0)])).departures == [8]
}

test "a bag that passes while its family is busy goes round again" {
  slow = Family { ..family(0), grab_time: 6 }
  history = run(with_one_place(), from_one_cart([slow], [bag(0), bag(0)]))
  expect history.trips.map(each => each.removed()) == [10, 32]
}

test "carts are unloaded in order of arrival, and each chute has its own" {
  carousel = Carousel { ..small_carousel(), chutes: [0, 500] }
  carts = [cart(1), cart(0), cart(0, chute: 1), cart(30)]
  bags = [bag(0, on_cart: 3), bag(0, on_cart: 0), bag(0, on_cart: 1), bag(0, on_cart: 2)]
  history = run(carousel, Traffic { families: [family(99)], carts, bags })

  // The last cart's bag has to let the one from the other chute go by.
  expect entry_times(history) == [32, 2, 0, 0]
}

test "unclaimed bags block the bag of a family that's already waiting" {
  bags = List.filled(10, bag(0)) + [bag(1)]
  history = run(small_carousel(), from_one_cart([family(600), family(0)], bags))
  expect history.trips[10].offered == 20
  expect history.trips[10].entry.time > 600
}

test "a stuck bag holds up a shorter one that would have fitted" {
  families = [brisk_family(100, 1), brisk_family(0, 1)]
  bags = List.filled(9, bag(0)) + [bag(0, length: 150), bag(1, length: 50)]
  traffic = from_one_cart(families, bags)
  history = run(small_carousel(), traffic)
  expect history.trips[9].offered == 18 and history.trips[10].offered == 118
  expect entry_times(history)[9..] == [116, 118] and history.departures == [118, 119]
  expect simulate(small_carousel(), traffic).flights[0].blocked == 98
}

test "a chute feeds at most one bag a second" {
  carts = [Cart { ..cart(0), feed_time: 0 }]
  traffic = Traffic { families: [brisk_family(0, 1)], carts, bags: List.filled(3, bag(0)) }
  report = simulate(Carousel { ..small_carousel(), speed: 1000 }, traffic)
  expect entry_times(report.history) == [0, 1, 2] and report.history.departures == [3]
  expect report.flights[0].blocked == 0
}

fn with_porter(carousel: Carousel) -> Carousel {
  Carousel {
    ..carousel,
    porters: [Porter { position: 250, laps: 2, lift_time: 10 }],
    floor_time: 30,
  }
}

test "a porter lifts bags that have made their laps, one at a time" {
  history = run(with_porter(small_carousel()), from_one_cart([family(600)], [bag(0), bag(0)]))
  expect history.trips.map(each => each.lift?.time) == [45, 67]
  expect history.departures == [630]
}

test "a family in the hall finds a lifted bag on the floor" {
  history = run(with_porter(with_one_place()), from_one_cart([family(40)], [bag(0)]))
  expect history.trips[0].lift?.time == 45 and history.trips[0].pickup.time == 75
}

test "a family grabs before a porter does, but not in the second that it takes its place" {
  (arrives, lifted, leaves) = each((29, none, 30), (30, some(30), 60))
  porters: List<Porter> = [Porter { position: 500, laps: 1, lift_time: 0 }]
  carousel = Carousel { ..with_one_place(), porters, floor_time: 30 }
  history = run(carousel, from_one_cart([brisk_family(arrives, 1)], [bag(0)]))
  expect history.trips[0].lift?.time == lifted and history.departures == [leaves]
}

test "a family whose bag wasn't loaded waits for the last bag of its own flight" {
  unlucky = Family { ..family(0), has_missing_bag: true }
  families = [
    unlucky,
    unlucky,
    family(500),
    family(500, flight: 2),
    Family { ..unlucky, flight: 3 },
  ]
  bags = [bag(0), bag(2, on_cart: 1), bag(3, on_cart: 2)]
  history =
    run(small_carousel(), Traffic { families, carts: [cart(0), cart(100), cart(210)], bags })
  expect history.departures[0] == 100 and history.departures[1] == 100
  expect stays_of(history, 1) == [Stay { at: 100, from: 0, until: 100 }]

  // Nothing at all was loaded on the third flight.
  expect history.departures[4] == 0
}
