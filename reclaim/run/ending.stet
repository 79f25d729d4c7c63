// Why every run ends.
//
// Each bag moves at most four times, so it's enough that the hall can't stay still for ever. If it
// has been still for long enough, it's *rested*: everyone has arrived, every stored bag is due,
// every bag on the belt has made a porter's laps, every bag on the floor has been there long enough
// to be found, and nobody is busy. Then:
// - If the belt is empty, any bag on a cart or in the store is fed, and any on the floor is found.
//   With none of those, every family leaves.
// - Otherwise there's a porter, or a gap for a bag that's stuck at its chute, or a family that has
//   both a bag on the belt and a place. With none of those the hall is locked, and such a family is
//   given a place, which it keeps. So a bag comes closer to the porter or its family every second,
//   or the gap comes closer to the chute, until a bag moves.

part of run

spec fn Run.has_moved_since(self, before: Run) -> Bool {
  journey.have_moved(@hall.journeys, before.hall.journeys)
}

spec fn Run.is_still_since(self, before: Run) -> Bool {
  journey.are_still(@hall.journeys, before.hall.journeys)
    and @family_busy_until == before.family_busy_until
    and @porter_busy_until == before.porter_busy_until
    and @chutes.size == before.chutes.size
    and (every index, chute in @chutes { chute.busy_until == before.chutes[index].busy_until })
    and keeps_places(before.hall, @edge, before.edge)
}

// No family with a bag on the belt has lost its place.
spec fn keeps_places(hall_now: Hall, edge_now: Edge, before: Edge) -> Bool {
  every bag, piece in hall_now.bags {
    if hall_now.journeys[bag].place() == :on_belt
        and before.occupants.get(piece.family) is some(ours) {
      edge_now.occupants.get(piece.family) == ours
    }
  }
}

// The most seconds that a bag can take to make a porter's laps.
spec fn longest_ride() -> Int { plan.max_laps * ring.max_length }

// The last arrival that a plan can have, and one delay after it. By then every stored bag is due,
// since a family is called no later than it arrives, and everyone has had time to search the floor.
spec fn end_of_schedule() -> Int { plan.max_seconds + plan.max_delay }

// How long the hall may have to be still before it's rested. Its last move may have been at time 0,
// with the whole schedule to come, or have put a bag on the belt. Any other wait is just one delay.
spec fn time_to_rest() -> Int { max(end_of_schedule(), longest_ride()) }

spec fn Run.is_rested_by(self, time: Int) -> Bool {
  time >= end_of_schedule()
    and are_free_by(@family_busy_until, @porter_busy_until, @chutes, time)
    and every steps in @hall.journeys {
      (if steps.entry is some(entry) { entry.time + longest_ride() <= time })
        and if steps.lift is some(lift) { lift.time + plan.max_delay <= time }
    }
}

// Whether the hall was rested at `before`, earlier in this second, and no bag has moved since.
spec fn Run.has_rested_since(self, before: Run) -> Bool {
  before.is_rested_by(@hall.now) and not @has_moved_since(before)
}

spec fn are_free_by(families: [Int], porters: [Int], chutes: [Chute], time: Int) -> Bool {
  (every until in families { until <= time })
    and (every until in porters { until <= time })
    and every chute in chutes { chute.busy_until <= time }
}

// Whether a chute has nothing left, or has offered the belt its next bag.
spec fn Run.has_offered(self, index: Int) -> Bool {
  @chutes.get(index) is some(chute)
    and (chute.is_done() or (chute.queue.items().first() is some(bag) and @is_stuck(bag)))
}

spec fn Run.have_all_offered(self) -> Bool {
  every index in 0..@chutes.size { @has_offered(index) }
}

spec fn Run.is_stuck(self, bag: Int) -> Bool {
  @hall.journeys.get(bag) is some(steps) and steps.offered is not none and steps.entry is none
}

spec fn Run.has_gap_for_stuck_bag(self) -> Bool {
  any bag in 0..@hall.bags.size, start: Position { @is_stuck(bag) and @hall.fits_at(bag, start) }
}

spec fn Run.has_none(self, place: journey.Place) -> Bool {
  every steps in @hall.journeys { steps.place() != place }
}

spec fn Run.has_all_collected(self) -> Bool {
  every steps in @hall.journeys { steps.place() == :with_family }
}

// Whether a bag is on the belt, and its family is at the edge.
spec fn Run.is_awaited(self, bag: Int) -> Bool {
  0 <= bag < @hall.bags.size
    and @hall.journeys[bag].place() == :on_belt
    and @edge.occupants.has(@hall.bags[bag].family)
}

spec fn Run.is_awaiting_a_bag(self) -> Bool {
  any bag in 0..@hall.bags.size { @is_awaited(bag) }
}

// How far an awaited bag is from its family's place, as the second `time` begins.
spec fn Run.way_home(self, bag: Int, time: Int) -> Int {
  steps = @hall.journeys.get(bag) else return 0
  piece = @hall.bags.get(bag) else return 0
  entry = steps.entry else return 0
  ours = @edge.occupants.get(piece.family) else return 0
  edge.way_to(@carousel, time, entry.spot.start, ours.place.start)
}

spec fn Run.is_in_reach(self, bag: Int) -> Bool {
  @is_awaited(bag) and @way_home(bag, @hall.now) < @carousel.speed
}

spec fn Run.has_none_in_reach(self) -> Bool {
  every bag in 0..@hall.bags.size { not @is_in_reach(bag) }
}

// No bag goes by the first porter in this second.
spec fn Run.has_none_at_porter(self) -> Bool {
  every steps in @hall.journeys {
    if steps.place() == :on_belt
        and steps.entry is some(entry)
        and @carousel.porters.first() is some(porter) {
      edge.way_to(@carousel, @hall.now, entry.spot.start, porter.position) >= @carousel.speed
    }
  }
}

// Whether the belt only has to run for some bag to move.
spec fn Run.can_move(self) -> Bool {
  @is_awaiting_a_bag()
    or (not @carousel.porters.is_empty() and not @has_none(:on_belt))
    or @has_gap_for_stuck_bag()
}

// Whether, in a rested hall, a bag can be grabbed, lifted or fed when this point of the belt gets
// to this position.
spec fn Run.is_chance(self, bag: Int, point: Position, position: Int) -> Bool {
  opaque

  steps = @hall.journeys.get(bag) else return false
  piece = @hall.bags.get(bag) else return false
  if steps.entry is some(entry) {
    steps.place() == :on_belt
      and entry.spot.start == point
      and ((@edge.occupants.get(piece.family) is some(ours) and ours.place.start == position)
        or (@carousel.porters.first() is some(porter) and porter.position == position))
  } else {
    @is_stuck(bag)
      and @hall.fits_at(bag, point)
      and @carousel.chutes.get(chute_of(@traffic, bag)) is some(chute)
      and chute == position
  }
}

spec fn Run.has_move_coming(self, time: Int, limit: Int) -> Bool {
  any bag: Int, point: Position, position: Int {
    @is_chance(bag, point, position) and 0 <= edge.way_to(@carousel, time, point, position) < limit
  }
}

// A whole second went by, and no bag moved.
spec fn is_idle_second(before: Run, after: Run) -> Bool {
  identical(after.carousel, before.carousel)
    and identical(after.traffic, before.traffic)
    and after.hall.now == before.hall.now
    and after.is_still_since(before)
    and before.has_none_in_reach()
    and before.has_none_at_porter()
    and every chute in 0..after.chutes.size { after.has_no_gap_at(chute) }
}

proof fn comes_closer(before: Run, after: Run, rested: Int) {
  spec now = before.hall.now

  require is_idle_second(before, after) and after.can_move()
  require now == rested or before.has_move_coming(now, rested + before.carousel.length + 1 - now)

  claim after.has_move_coming(now + 1, rested + before.carousel.length - now)

  has_a_chance(after, now + 1)
  prove every bag: Int, point: Position, position: Int {
    if before.is_chance(bag, point, position) {
      after.is_chance(bag, point, position)
        and edge.way_to(after.carousel, now + 1, point, position)
          < edge.way_to(before.carousel, now, point, position)
    }
  } by {
    if before.is_chance(bag, point, position) {
      is_still_to_come(before, after, bag, point, position)

      // The prover doesn't need this, but it's why the chance gets closer.
      edge.moves_on(before.carousel, now, point, position)
    }
  }
}

proof fn has_a_chance(state: Run, time: Int) {
  require state.can_move()
  claim state.has_move_coming(time, state.carousel.length)

  prove every bag, steps in state.hall.journeys {
    if steps.place() == :on_belt and steps.entry is some(entry) {
      (if state.edge.occupants.get(state.hall.bags[bag].family) is some(ours) {
        state.is_chance(bag, entry.spot.start, ours.place.start)
      })
        and if state.carousel.porters.first() is some(porter) {
          state.is_chance(bag, entry.spot.start, porter.position)
        }
    }
  }

  prove every bag in 0..state.hall.bags.size, start: Position {
    if state.is_stuck(bag) and state.hall.fits_at(bag, start) {
      state.is_chance(bag, start, state.carousel.chutes[chute_of(state.traffic, bag)])
    }
  }
}

// A chance that wasn't taken hadn't come yet, and isn't lost.
proof fn is_still_to_come(before: Run, after: Run, bag: Int, point: Position, position: Int) {
  spec carousel = before.carousel
  spec now = before.hall.now

  require is_idle_second(before, after) and before.is_chance(bag, point, position)

  claim after.is_chance(bag, point, position)
  claim edge.way_to(carousel, now, point, position) >= carousel.speed

  if before.hall.journeys[bag].entry is none {
    prove after.is_stuck(bag) and after.hall.fits_at(bag, point)
    prove after.has_no_gap_at(chute_of(before.traffic, bag))
    prove had_no_gap(carousel, before.traffic, after.hall.journeys, bag, now)
    prove not history.is_at_chute(carousel, chute_of(before.traffic, bag), now, point)
  } else {
    prove not before.is_in_reach(bag)
  }
}
