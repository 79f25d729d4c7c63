// When a porter lifts a bag, and when its family finds it.

import ../samples { bag, brisk_family, family, from_one_cart, small_carousel, with_one_place }

fn with_porter(carousel: Carousel) -> Carousel {
  Carousel {
    ..carousel,
    porters: [Porter { position: 250, laps: 2, lift_time: 10 }],
    floor_time: 30,
  }
}

test "a porter lifts bags that have made their laps, one at a time" {
  history = run(with_porter(small_carousel()), from_one_cart([family(600)], [bag(0), bag(0)]))
  expect history.trips.map(each => each.lift?.time) == [45, 67]
  expect history.departures == [630]
}

test "a family in the hall finds a lifted bag on the floor" {
  history = run(with_porter(with_one_place()), from_one_cart([family(40)], [bag(0)]))
  expect history.trips[0].lift?.time == 45 and history.trips[0].pickup.time == 75
}

test "a family grabs before a porter does, but not in the second that it takes its place" {
  (arrives, lifted, leaves) = each((29, none, 30), (30, some(30), 60))
  porters: List<Porter> = [Porter { position: 500, laps: 1, lift_time: 0 }]
  carousel = Carousel { ..with_one_place(), porters, floor_time: 30 }
  history = run(carousel, from_one_cart([brisk_family(arrives, 1)], [bag(0)]))
  expect history.trips[0].lift?.time == lifted and history.departures == [leaves]
}
