import ./samples { bag, cart, family, small_carousel }

fn one_of_each() -> Traffic {
  Traffic { families: [family(0)], carts: [cart(0)], bags: [bag(0)] }
}

test "a sound plan is accepted, even if nothing arrives" {
  check(small_carousel(), one_of_each())
  check(small_carousel(), Traffic { families: [], carts: [], bags: [] })
}

test "a carousel needs a chute, and its parts have to be on the belt" {
  small = small_carousel()
  expect check(Carousel { ..small, chutes: [] }, one_of_each()) fails :no_chute
  expect check(Carousel { ..small, chutes: [999, 1000] }, one_of_each()) fails :chute_off_belt(1)

  walled = Carousel { ..small, walls: [Arc { start: 1000, length: 1 }] }
  expect check(walled, one_of_each()) fails :wall_off_belt(0)

  walls = [Arc { start: 999, length: 1 }, Arc { start: 1000, length: 1 }]
  expect check(Carousel { ..small, walls }, one_of_each()) fails :wall_off_belt(1)

  staffed = Carousel { ..small, porters: [Porter { position: 1000, laps: 1, lift_time: 0 }] }
  expect check(staffed, one_of_each()) fails :porter_off_belt(0)
}

test "a family has to fit between the walls" {
  walled = Carousel { ..small_carousel(), walls: [Arc { start: 50, length: 900 }] }
  traffic = Traffic { ..one_of_each(), families: [family(0, width: 100), family(0, width: 101)] }
  expect check(walled, traffic) fails :family_too_wide(1)

  giant = Traffic { ..one_of_each(), families: [family(0, width: 1001)] }
  expect check(small_carousel(), giant) fails :family_too_wide(0)
}

test "a family has to fit between all the walls, in whatever order they're listed" {
  // The first two overlap, and the last runs past the end. They leave 400 to 500, and 600 to 680.
  var walls: List<Arc> = [
    Arc { start: 100, length: 200 },
    Arc { start: 250, length: 150 },
    Arc { start: 500, length: 100 },
    Arc { start: 680, length: 420 },
  ]

  walls.swap(0, each(0..4))
  traffic = Traffic { ..one_of_each(), families: [family(0, width: 100), family(0, width: 101)] }
  expect check(Carousel { ..small_carousel(), walls }, traffic) fails :family_too_wide(1)
}

test "walls that close the whole edge between them leave room for nobody" {
  walls = [Arc { start: 0, length: 500 }, Arc { start: 500, length: 500 }]
  traffic = Traffic { ..one_of_each(), families: [family(0, width: 1)] }
  expect check(Carousel { ..small_carousel(), walls }, traffic) fails :family_too_wide(0)
}

test "an index has to refer to something" {
  (small, sound) = (small_carousel(), one_of_each())
  wrong = each(1, -1, 1 << 62, Int.min_value(), Int.max_value())
  expect check(small, Traffic { ..sound, carts: [cart(0, chute: wrong)] }) fails :unknown_chute(0)
  expect check(small, Traffic { ..sound, bags: [bag(0), bag(wrong)] }) fails :unknown_family(1)
  expect check(small, Traffic { ..sound, bags: [bag(0, on_cart: wrong)] }) fails :unknown_cart(0)
}

test "a bag has to fit on the empty belt" {
  traffic = Traffic { ..one_of_each(), bags: [bag(0, length: 1000), bag(0, length: 1001)] }
  expect check(small_carousel(), traffic) fails :bag_too_long(1)
}
