// Lets the families at the edge take their bags off the belt.

part of run

fn Run.grab_bags(edit self) {
  proved require @edge.is_as_of(@hall.now - 1)
  claim never panics
  claim @has_moved_since(old self) or @is_still_since(old self)
  claim if @has_rested_since(old self) and @expected.is_empty() { @has_none_in_reach() }

  for at in 0..@crowd.active.size {
    invariant @has_moved_since(old self)
      or (identical(@hall, old @hall) and @family_busy_until == old @family_busy_until)
    invariant if @has_rested_since(old self) {
      every bag in 0..@traffic.bags.size {
        if @crowd.active[..at].has(@traffic.bags[bag].family) { not @is_in_reach(bag) }
      }
    }

    @grab_bag(@crowd.active[at])
  }

  prove if @expected.is_empty() {
    every family, _ in @edge.occupants { @crowd.present.has(family) }
  }
}

fn Run.grab_bag(edit self, family: Size) {
  proved require @edge.is_as_of(@hall.now - 1)
  claim never panics
  claim @has_moved_since(old self)
    or (identical(@hall, old @hall) and @family_busy_until == old @family_busy_until)
  claim if @has_rested_since(old self) {
    every bag in 0..@traffic.bags.size {
      if @traffic.bags[bag].family == family { not @is_in_reach(bag) }
    }
  }

  place = @edge.place_of(family) else return
  if @hall.now < @family_busy_until[family] { return }

  party = @traffic.families[family]
  prove party.arrives <= @hall.now
  if @hall.grab(family, edge.passing(@carousel, @hall.now, place, party.reach)) {
    @family_busy_until[family] = @hall.now + party.grab_time
  }
}

spec fn picked_up_after_arriving(traffic: Traffic, journeys: [Journey]) -> Bool {
  opaque

  every steps in journeys {
    if steps.pickup is some(pickup) {
      traffic.families.get(pickup.family) is some(party) and party.arrives <= pickup.time
    }
  }
}

spec fn grabbed_within_reach(
  carousel: Carousel,
  traffic: Traffic,
  edge_now: Edge,
  journeys: [Journey],
) -> Bool {
  opaque

  every steps in journeys {
    if steps.lift is none and steps.pickup is some(pickup) {
      steps.entry is some(entry)
        and traffic.families.get(pickup.family) is some(party)
        and any place: ring.Arc {
          edge_now.had(pickup.family, place, pickup.time)
            and edge.is_in_reach(carousel, pickup.time, entry.spot, place, party.reach)
        }
    }
  }
}

proof fn still_grabbed_within_reach(state: Run, later: Edge) {
  require later.remembers(state.edge, state.hall.now)
  claim grabbed_within_reach(state.carousel, state.traffic, later, state.hall.journeys)
}
