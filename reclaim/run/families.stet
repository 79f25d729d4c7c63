// Lets families into the hall when they arrive, and out when they have nothing more to wait for.

part of run

fn Run.admit_families(edit self) {
  claim never panics
  claim terminates
  claim if @hall.now >= plan.max_seconds { @expected.is_empty() }

  while @expected.first() is some(family) and @traffic.families[family].arrives <= @hall.now {
    decreases @expected.size
    invariant tracks_families(@expected.items(), @crowd.present, @hall.departures)
    invariant have_arrived(@traffic, @crowd.present, @hall.now)

    @crowd.admit(family)
    _ = @expected.pop_front()
  }
}

fn Run.release_families(edit self) {
  claim never panics
  claim @is_still_since(old self)
  claim if (old self).has_all_collected() { @crowd.present.is_empty() }

  prove if @has_all_collected() {
    every family in @crowd.present { @crowd.active.has(family) }
  } by {
    prove every party in @traffic.families { on_carts(@traffic, @hall.journeys, party.flight) == 0 }
    prove every family in @crowd.present { not @crowd.dormant.has(family) }
  }

  for at, family in @crowd.active {
    invariant keeps_places(@hall, @edge, old @edge)
    invariant if (old self).has_all_collected() {
      every done in @crowd.active[..at] { @hall.departures[done] is not none }
    }

    invariant @edge.length == @carousel.length and @edge.walls == @carousel.walls
    invariant @edge.remembers(old @edge, @hall.now)
    invariant @edge.is_as_of(@hall.now) and stood_while_present(@traffic, @edge, @hall.departures)
    invariant assisted_stayed(@carousel, @traffic, @edge.past_stands, @hall.departures)
    invariant left_after_arriving(@traffic, @hall.departures, @hall.now)
    invariant every later in at..@crowd.active.size {
      @hall.departures[@crowd.active[later]] is none
    }

    invariant every other in 0..@traffic.families.size {
      @hall.departures[other] == (old @hall).departures[other] or @crowd.active[..at].has(other)
    }

    party = @traffic.families[family]
    if party.has_missing_bag and @to_unload[party.flight] > 0 { continue }
    if @hall.leave(family) { @edge.vacate(family, @hall.now) }
  }

  proof still_grabbed_within_reach(old self, @edge)
  @crowd.drop_departed(@hall.departures)
}

// Each family is either still to come, or in the hall, or gone.
spec fn tracks_families(expected: [Size], present: [Size], departures: [Int?]) -> Bool {
  opaque

  (every family in expected { family < departures.size and departures[family] is none })
    and (every family in present { family < departures.size and departures[family] is none })
    and has_no_repeats(expected)
    and has_no_repeats(present)
    and (every family in expected { not present.has(family) })
    and every family in 0..departures.size {
      departures[family] is not none or present.has(family) or expected.has(family)
    }
}

spec fn have_arrived(traffic: Traffic, families: [Size], now: Int) -> Bool {
  every family in families {
    family < traffic.families.size and traffic.families[family].arrives <= now
  }
}

spec fn left_after_arriving(traffic: Traffic, departures: [Int?], now: Int) -> Bool {
  departures.size == traffic.families.size and every family in 0..departures.size {
    if departures[family] is some(left) { traffic.families[family].arrives <= left <= now }
  }
}
