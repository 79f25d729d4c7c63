// Why every run ends.
//
// Each bag moves at most four times, so it's enough that the hall can't stay still for ever. If it
// has been still for long enough, it's *rested*: everyone has arrived, every stored bag is due, and
// nobody is busy. Then:
// - If the belt is empty, any bag on a cart or in the store is fed, and any on the floor is found.
//   With none of those, every family leaves.
// - Otherwise some family with a bag on the belt has a place, since the others step back for it. It
//   keeps that place, and its bag comes closer every second until it's grabbed.

part of run

spec fn Run.has_moved_since(self, before: Run) -> Bool {
  journey.have_moved(@hall.journeys, before.hall.journeys)
}

spec fn Run.is_still_since(self, before: Run) -> Bool {
  journey.are_still(@hall.journeys, before.hall.journeys)
    and @busy_until == before.busy_until
    and @chutes.size == before.chutes.size
    and (every index, chute in @chutes { chute.busy_until == before.chutes[index].busy_until })
    and keeps_places(before.hall, @edge, before.edge)
}

// No family with a bag on the belt has lost its place.
spec fn keeps_places(hall_now: Hall, edge_now: Edge, before: Edge) -> Bool {
  every bag, piece in hall_now.bags {
    if hall_now.journeys[bag].place() == :on_belt
        and before.occupants.get(piece.family) is some(ours) {
      edge_now.occupants.get(piece.family) == ours
    }
  }
}

spec fn Run.is_rested_by(self, time: Int) -> Bool {
  time >= 2 * plan.max_seconds
    and are_free_by(@busy_until, @chutes, time)
    and every steps in @hall.journeys {
      if steps.lift is some(lift) { lift.time + plan.max_seconds <= time }
    }
}

spec fn are_free_by(busy_until: [Int], chutes: [Chute], time: Int) -> Bool {
  (every until in busy_until { until <= time })
    and every chute in chutes { chute.busy_until <= time }
}

spec fn Run.has_none(self, place: journey.Place) -> Bool {
  every steps in @hall.journeys { steps.place() != place }
}

spec fn Run.has_all_collected(self) -> Bool {
  every steps in @hall.journeys { steps.place() == :with_family }
}

// Whether a bag is on the belt, and its family is at the edge.
spec fn Run.is_awaited(self, bag: Int) -> Bool {
  0 <= bag < @hall.bags.size
    and @hall.journeys[bag].place() == :on_belt
    and @edge.occupants.has(@hall.bags[bag].family)
}

spec fn Run.is_awaiting_a_bag(self) -> Bool {
  any bag in 0..@hall.bags.size { @is_awaited(bag) }
}

// How far an awaited bag is from its family's place, as the second `time` begins.
spec fn Run.way_home(self, bag: Int, time: Int) -> Int {
  steps = @hall.journeys.get(bag) else return 0
  piece = @hall.bags.get(bag) else return 0
  entry = steps.entry else return 0
  ours = @edge.occupants.get(piece.family) else return 0
  edge.way_to(@carousel, time, entry.spot.start, ours.place.start)
}

spec fn Run.is_in_reach(self, bag: Int) -> Bool {
  @is_awaited(bag) and @way_home(bag, @hall.now) < @carousel.speed
}

spec fn Run.has_none_in_reach(self) -> Bool {
  every bag in 0..@hall.bags.size { not @is_in_reach(bag) }
}

spec fn Run.has_bag_coming(self, time: Int, limit: Int) -> Bool {
  any bag in 0..@hall.bags.size { @is_awaited(bag) and 0 <= @way_home(bag, time) < limit }
}

proof fn comes_closer(before: Run, after: Run, rested: Int) {
  spec now = before.hall.now

  require identical(after.carousel, before.carousel) and identical(after.traffic, before.traffic)
  require after.is_still_since(before) and before.has_none_in_reach() and after.is_awaiting_a_bag()
  require now == rested or before.has_bag_coming(now, rested + before.carousel.length + 1 - now)

  claim after.has_bag_coming(now + 1, rested + before.carousel.length - now)

  prove every bag in 0..before.hall.bags.size {
    if before.is_awaited(bag) {
      after.is_awaited(bag) and 0 <= after.way_home(bag, now + 1) < before.way_home(bag, now)
    }
  } by {
    if before.hall.journeys[bag].entry is some(entry)
        and before.edge.occupants.get(before.hall.bags[bag].family) is some(ours) {
      edge.moves_on(before.carousel, now, entry.spot.start, ours.place.start)
    }
  }
}
