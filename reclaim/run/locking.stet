// Tells when assisted families have locked the hall, so that the run could never end unless one of
// them stepped back, and breaks that lock.
//
// In a locked hall, the assisted families can't leave until a jammed chute has a gap, no gap can
// open until a bag is taken off the belt, and no bag can be taken until an assisted family leaves.
// Nothing that comes later can break that circle, so there's no need to wait for it.

part of run

// The families in the hall that have a bag on the belt must just have been offered places.
fn Run.is_locked(self) -> Bool {
  claim never panics
  claim if result { @carousel.porters.is_empty() and not @is_awaiting_a_bag() }
  claim if @hall.now >= plan.max_seconds and @have_all_offered() and not result {
    @has_none(:on_belt) or @can_move()
  }

  @carousel.porters.is_empty()
    and not @edge.occupants.any((family, _) => @hall.has_bag_on_belt(family))
    and @are_assisted_held_up()
    and not @has_room_for_a_latecomer()
}

// Whether every bag that an assisted family at the edge is waiting for has to go by a jammed chute.
fn Run.are_assisted_held_up(self) -> Bool {
  claim never panics
  claim if @have_all_offered() and not result { @has_gap_for_stuck_bag() }

  jammed = indexes(@chutes.size).map(index => @is_jammed(index))
  prove if @have_all_offered() and not @has_gap_for_stuck_bag() {
    every bag, steps in @hall.journeys {
      steps.entry is not none or jammed[chute_of(@traffic, bag)]
    }
  }

  @edge.occupants.keys().all(family => {
    not @traffic.families[family].assisted
      or @bags_to_come(family).all(bag => jammed[cart_of(@traffic, bag).chute])
  })
}

// A family's bags that have yet to enter the belt. If one wasn't loaded, it's also waiting for its
// flight's bags that are on carts.
fn Run.bags_to_come(self, family: Size) -> List<Size> {
  proved require family < @traffic.families.size
  claim never panics
  claim every bag in result {
    bag < @hall.journeys.size and @hall.journeys[bag].entry is none
  }

  party = @traffic.families[family]
  own = @hall.owned[family].filter(bag => @hall.journeys[bag].entry is none)
  if not party.has_missing_bag { return own }

  flight_bags = @bags_by_flight.get(party.flight) else return own
  own + flight_bags.filter(bag => @hall.journeys[bag].place() == :on_cart)
}

fn group_bags_by_flight(traffic: Traffic) -> Map<Int, List<Size>> {
  proved require every bag in traffic.bags { 0 <= bag.family < traffic.families.size }
  claim never panics
  claim has_bag_indexes_in_range(traffic, result)

  indexes(traffic.bags.size).group_by(bag => traffic.families[traffic.bags[bag].family].flight)
}

spec fn has_bag_indexes_in_range(traffic: Traffic, groups: Map<Int, List<Size>>) -> Bool {
  opaque

  every _, bags in groups {
    every bag in bags { bag < traffic.bags.size }
  }
}

// Whether a chute's bag has been offered, and is longer than every gap on the belt.
fn Run.is_jammed(self, index: Size) -> Bool {
  proved require index < @chutes.size
  claim never panics
  claim if @has_offered(index) and not result {
    @chutes[index].is_done() or @has_gap_for_stuck_bag()
  }

  bag = @chutes[index].queue.first() else return false
  @hall.journeys[bag].offered is not none and not @hall.has_gap_for(bag)
}

// Whether a family that has a bag on the belt and has yet to arrive could take a place.
fn Run.has_room_for_a_latecomer(self) -> Bool {
  claim never panics
  claim if result { @hall.now < plan.max_seconds }

  owners = @hall.bags_on_belt().map(bag => @traffic.families[@traffic.bags[bag].family])
  narrowest = owners.filter(party => party.arrives > @hall.now).map(party => party.width).min()
  narrowest is some(width) and @edge.find_place(width, 0, @yielding_occupants()) is not none
}

// Gives a family the place where the fewest assisted families stand, whoever else is there.
fn Run.break_lock(edit self, family: Size) {
  proved require @crowd.present.has(family) and not @edge.occupants.has(family)
  proved require @carousel.porters.is_empty()
  claim never panics
  claim @edge.occupants.has(family)

  // No place that's clear of the walls would have moved fewer assisted families.
  claim every start: Position {
    place = ring.Arc { start, length: @traffic.families[family].width }
    if start < @carousel.length and ring.is_free(@carousel.walls, place, @carousel.length) {
      assisted_moved(@traffic, old @edge, @edge) <= assisted_in(@traffic, old @edge, place)
    }
  }

  assisted = @edge.occupants.keys().filter(other => @traffic.families[other].assisted)
  avoided = assisted.map(other => @edge.occupants[other].place)
  width = @traffic.families[family].width
  near = first_chute(@carousel, @traffic, @hall.owned[family])
  best = ring.least_crowded(@edge.walls, avoided, width, near, @edge.length)
    else panic("a sound plan has a place for each family")

  prove every place: ring.Arc {
    assisted_in(@traffic, @edge, place)
      == avoided.count(arc => ring.overlap(arc, place, @edge.length))
  }

  @edge.occupy(family, best, @hall.now)
  prove assisted_moved(@traffic, old @edge, @edge) == assisted_in(@traffic, old @edge, best)
  proof still_grabbed_within_reach(old self, @edge)
}

// How many of the assisted families at the edge stand on any part of a place.
spec fn assisted_in(traffic: Traffic, edge_now: Edge, place: ring.Arc) -> Int {
  edge_now.occupants.keys().count(family => {
    is_assisted(traffic, family)
      and edge_now.place_of(family) is some(theirs)
      and ring.overlap(theirs, place, edge_now.length)
  })
}

// How many of the assisted families that were at the edge have lost their places.
spec fn assisted_moved(traffic: Traffic, before: Edge, after: Edge) -> Int {
  before.occupants.keys().count(family => {
    is_assisted(traffic, family) and after.occupants.get(family) != before.occupants.get(family)
  })
}
