// Sets aside the families that can only wait for the feed, so that they cost nothing in each
// second. A chute wakes one when it feeds one of their bags, or unloads the last of their flight's.
// So this also counts the bags that each flight still has on carts.

part of run

// Whoever is still here with no bag on the belt or the floor has nothing to do until the feed
// brings one, or unloads the last of their flight's.
fn Run.set_families_aside(edit self) {
  claim never panics

  idle = @crowd.active.filter(family => @can_only_wait(family))
  prove every family in idle { family < @traffic.families.size and @can_only_wait(family) }
  @crowd.set_aside(idle)
}

fn Run.can_only_wait(self, family: Size) -> Bool {
  proved require family < @traffic.families.size
  claim never panics
  claim if result {
    every bag, steps in @hall.journeys { not steps.is_out() or @traffic.bags[bag].family != family }
  }

  claim if result {
    @to_unload[@traffic.families[family].flight] > 0
      or has_stored_bag(@traffic, @hall.journeys, family)
  }

  is_unloading = @to_unload[@traffic.families[family].flight] > 0
  not @hall.has_bag_out(family) and (is_unloading or @hall.has_bag_in_store(family))
}

// No dormant family has a bag that it could pick up, and each has a flight that's still unloading
// or a bag in the store.
spec fn wait_for_the_feed(
  traffic: Traffic,
  dormant: Set<Size>,
  to_unload: Map<Int, Int>,
  journeys: [Journey],
) -> Bool {
  opaque

  (every bag, steps in journeys {
    if steps.is_out() {
      traffic.bags.get(bag) is some(piece) and not dormant.has(piece.family)
    }
  })
    and every family in dormant {
      traffic.families.get(family) is some(party)
        and to_unload.get(party.flight) is some(left)
        and (left > 0 or has_stored_bag(traffic, journeys, family))
    }
}

spec fn has_stored_bag(traffic: Traffic, journeys: [Journey], family: Size) -> Bool {
  any bag in 0..journeys.size {
    traffic.bags.get(bag) is some(piece)
      and piece.family == family
      and journeys[bag].place() == :in_store
  }
}

// When a bag enters, those who stay dormant still have something to wait for.
proof fn still_waiting(
  before: Run,
  dormant: Set<Size>,
  to_unload: Map<Int, Int>,
  journeys: [Journey],
  bag: Size,
) {
  spec traffic = before.traffic

  require bag < journeys.size and journeys.size == traffic.bags.size
  require every other in 0..journeys.size {
    other == bag or journeys[other] == before.hall.journeys[other]
  }

  require every family in dormant {
    before.crowd.dormant.has(family) and family != traffic.bags[bag].family
  }

  require every family in dormant {
    traffic.families.get(family) is some(party)
      and to_unload.get(party.flight) is some(left)
      and (left > 0 or before.to_unload.get(party.flight) == left)
  }

  claim wait_for_the_feed(traffic, dormant, to_unload, journeys)
}

fn count_bags_by_flight(traffic: Traffic) -> Map<Int, Int> {
  proved require every bag in traffic.bags { 0 <= bag.family < traffic.families.size }
  claim every party in traffic.families {
    result.get(party.flight) is some(count)
      and count
        == range_list(0, traffic.bags.size).count(bag => traffic.has_bag_on(party.flight, bag))
  }

  var counts = Map.of(traffic.families, family => (family.flight, 0))
  for at, bag in traffic.bags {
    invariant every party in traffic.families {
      counts.get(party.flight) is some(count)
        and count == range_list(0, at).count(each => traffic.has_bag_on(party.flight, each))
    }

    counts[traffic.families[bag.family].flight] += 1
  }

  counts
}

// Notes that one of a flight's bags has left its cart.
fn count_off(edit to_unload: Map<Int, Int>, edit crowd: Crowd, families: [Family], flight: Int) {
  proved require to_unload.get(flight) is some(left) and left > 0
  proved require every family in crowd.dormant { family < families.size }
  claim never panics
  claim every other: Int {
    to_unload.get(other) == (old to_unload).get(other).map(left => left - Int(other == flight))
  }

  claim crowd.present == old crowd.present
  claim every family in crowd.dormant {
    (old crowd.dormant).has(family) and (families[family].flight != flight or to_unload[flight] > 0)
  }

  to_unload[flight] -= 1
  if to_unload[flight] == 0 { crowd.wake_flight(families, flight) }
}

spec fn counts_the_carts(traffic: Traffic, to_unload: Map<Int, Int>, journeys: [Journey]) -> Bool {
  opaque

  every party in traffic.families {
    to_unload.get(party.flight) is some(count)
      and count == on_carts(traffic, journeys, party.flight)
  }
}

spec fn on_carts(traffic: Traffic, journeys: [Journey], flight: Int) -> Int {
  range_list(0, journeys.size).count(
    bag => journeys[bag].stored is none
      and journeys[bag].entry is none
      and traffic.has_bag_on(flight, bag)
  )
}

proof fn counts_after_turn(traffic: Traffic, before: [Journey], after: [Journey], bag: Size) {
  require bag < before.size and after.size == before.size
  require before[bag].entry is none
    and (before[bag].stored is none or after[bag].stored is not none)
  require every other in 0..before.size { other == bag or after[other] == before[other] }

  spec is_unloaded =
    before[bag].stored is none and (after[bag].stored is not none or after[bag].entry is not none)
  claim every party in traffic.families {
    on_carts(traffic, after, party.flight)
      == on_carts(traffic, before, party.flight)
        - Int(is_unloaded and traffic.has_bag_on(party.flight, bag))
  }
}
