// Short ways for tests to write a plan, the plans that several subjects share, and generated ones.

import random
import ./plan { Bag, Carousel, Cart, Family, Porter, Seconds, Store, Traffic }
import ./ring { Arc, Centimeters }

// A belt of 10 m that goes round in 20 seconds, and is fed at its start.
pub fn small_carousel() -> Carousel { Carousel { length: 1000, speed: 50, chutes: [0] } }

pub fn family(arrives: Seconds, width: Centimeters = 100, flight: Int = 1) -> Family {
  Family { flight, arrives, width, reach: 0, grab_time: 5 }
}

// A family that can grab a bag in every second.
pub fn brisk_family(arrives: Seconds, flight: Int) -> Family {
  Family { ..family(arrives, flight: flight), grab_time: 0 }
}

pub fn cart(arrives: Seconds, chute: Int = 0) -> Cart { Cart { arrives, chute, feed_time: 2 } }

pub fn bag(owner: Int, length: Centimeters = 100, on_cart: Int = 0) -> Bag {
  Bag { family: owner, cart: on_cart, length }
}

// Flight 1's last bag is stuck at the chute until its family comes, after an hour. Flight 2's cart
// stands behind it from second 60.
pub fn jammed() -> Traffic {
  Traffic {
    families: [brisk_family(3600, 1), brisk_family(60, 2)],
    carts: [cart(0), cart(60)],
    bags: List.filled(11, bag(0)) + [bag(1, on_cart: 1)],
  }
}

// The edge has room for two families, at 0 and at 100.
pub fn two_places() -> Carousel {
  Carousel { ..small_carousel(), walls: [Arc { start: 200, length: 800 }] }
}

// Families 0 and 1 take both places, and wait for a cart that comes in second 110. Family 2's bag
// enters in second 20.
pub fn early_pair(assisted: [Size]) -> Traffic {
  var families = [brisk_family(0, 1), brisk_family(0, 1), brisk_family(10, 2)]
  for index in assisted { families[index].assisted = true }
  Traffic { families, carts: [cart(110), cart(20)], bags: [bag(0), bag(1), bag(2, on_cart: 1)] }
}

pub fn from_one_cart(families: [Family], bags: [Bag]) -> Traffic {
  Traffic { families, carts: [cart(0)], bags }
}

// The only open part of the edge is the meter that starts halfway round.
pub fn with_one_place() -> Carousel {
  Carousel { ..small_carousel(), walls: [Arc { start: 600, length: 900 }] }
}

// A tiny random plan for up to three flights, in which things often tie, wrap round or don't fit.
pub fn crowded_plan(seed: Int) -> (Carousel, Traffic) {
  var rng = random.new(seed)
  length = rng.between(1, 24)
  closed = rng.below(length)
  carousel = Carousel {
    length,
    speed: if rng.chance(0.1) { 30 } else { rng.between(1, 5) },
    chutes: List<ring.Position>.filled_by(rng.between(1, 3), _ => rng.below(length)),
    walls: random_walls(edit rng, closed, length),
    porters: List<Porter>.filled_by(
      if rng.chance(0.5) { 0 } else { rng.between(1, 2) },
      _ => Porter { position: rng.below(length), laps: rng.between(1, 3), lift_time: rng.below(9) },
    ),
    floor_time: rng.below(9),
  }

  families = List<Family>.filled_by(rng.between(1, 8), _ => Family {
    flight: rng.below(3),
    arrives: rng.below(9) * 10,
    width: rng.between(1, length - closed),
    reach: rng.below(3),
    grab_time: rng.below(6),
    has_missing_bag: rng.chance(0.15),
  })

  carts = List<Cart>.filled_by(rng.between(1, 4), _ => Cart {
    arrives: rng.below(5) * 20,
    chute: rng.below(carousel.chutes.size),
    feed_time: rng.below(4),
  })

  bags = List<Bag>.filled_by(rng.below(17), _ => Bag {
    family: rng.below(families.size),
    cart: rng.below(carts.size),
    length: rng.between(1, min(length, 8)),
  })

  (carousel, Traffic { families, carts, bags })
}

// A crowded plan whose store may be tiny or ample, and may fetch a bag after its family has come.
pub fn plan_with_store(seed: Int) -> (Carousel, Traffic) {
  (carousel, traffic) = crowded_plan(seed)
  var rng = random.new(~seed)
  store = Store {
    capacity: if rng.chance(0.3) { 20 } else { rng.between(1, 4) },
    notice: if rng.chance(0.2) { 0 } else { rng.below(25) },
    fetch_time: if rng.chance(0.2) { 0 } else { rng.below(25) },
  }

  (Carousel { ..carousel, store }, traffic)
}

// A crowded plan in which a few, half or nearly all of the families are assisted. It may have a
// store.
pub fn plan_with_assistance(seed: Int) -> (Carousel, Traffic) {
  var rng = random.new(seed ^ 0x5555)
  (carousel, traffic) = if rng.chance(0.3) { plan_with_store(seed) } else { crowded_plan(seed) }
  share = [0.2, 0.5, 0.9][rng.below(3)]
  families = traffic.families.map(party => Family { ..party, assisted: rng.chance(share) })
  (carousel, Traffic { ..traffic, families })
}

// A crowded plan that's spread out in time, so that the hall is often quiet. Its bags may wait on
// their carts, in the store, on the belt or on the floor.
pub fn plan_with_lulls(seed: Int) -> (Carousel, Traffic) {
  var rng = random.new(seed ^ 0x3333)
  (crowded, busy) = plan_with_assistance(seed)
  porters = crowded.porters.map(porter => Porter {
    ..porter,
    laps: rng.between(1, 12),
    lift_time: rng.below(30),
  })

  families = busy.families.map(party => Family { ..party, arrives: rng.below(300) })
  carts = busy.carts.map(load => Cart { ..load, arrives: rng.below(200), feed_time: rng.below(15) })
  (Carousel { ..crowded, porters }, Traffic { ..busy, families, carts })
}

// A plan with no porter, in which narrow families, most of them assisted, fill the edge. Their bags
// are behind those of a few wider families that come later.
pub fn plan_likely_to_lock(seed: Int) -> (Carousel, Traffic) {
  var rng = random.new(seed)
  length = rng.between(12, 24)
  closed = rng.below(length - 7)
  carousel = Carousel {
    length,
    speed: rng.between(2, 5),
    chutes: List<ring.Position>.filled_by(rng.between(1, 2), _ => rng.below(length)),
    walls: random_walls(edit rng, closed, length),
  }

  early = List<Family>.filled_by(rng.between(4, 10), _ => Family {
    ..family(rng.below(3), rng.between(1, 5)),
    assisted: rng.chance(0.75),
  })

  late = List<Family>.filled_by(rng.between(1, 3), _ => Family {
    ..family(rng.between(3, 20), rng.between(3, 8)),
    assisted: rng.chance(0.25),
  })

  carts = List<Cart>.filled_by(carousel.chutes.size, chute => cart(0, chute))
  owners = List<Int>.filled_by(10, _ => early.size + rng.below(late.size))
    + List<Int>.filled_by(early.size, owner => owner)
  bags = owners.map(owner => bag(owner, rng.between(4, 8), rng.below(carts.size)))
  (carousel, Traffic { families: early + late, carts, bags })
}

// Walls in no order, which may overlap or leave gaps, and all lie within `closed` centimeters. In
// half of the plans, one of them fills that whole stretch.
fn random_walls(edit rng: random.Rng, closed: Int, length: Int) -> List<Arc> {
  if closed == 0 { return [] }

  from = rng.below(length)
  var walls = List<Arc>.filled_by(rng.below(5), _ => {
    offset = rng.below(closed)
    Arc { start: (from + offset) % length, length: rng.between(1, closed - offset) }
  })

  if rng.chance(0.5) { walls.push(Arc { start: from, length: closed }) }
  rng.shuffle(edit walls)
  walls
}
