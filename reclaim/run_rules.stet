// What a Run keeps true between its steps. The rules in history.stet follow from these.

part of run

// Each family is either still to come, or in the hall, or gone.
spec fn tracks_families(expected: [Size], present: [Size], departures: [Int?]) -> Bool {
  opaque

  (every family in expected { family < departures.size and departures[family] is none })
    and (every family in present { family < departures.size and departures[family] is none })
    and has_no_repeats(expected)
    and has_no_repeats(present)
    and (every family in expected { not present.has(family) })
    and every family in 0..departures.size {
      departures[family] is not none or present.has(family) or expected.has(family)
    }
}

// No dormant family has a bag that it could pick up, and each has a flight that's still unloading
// or a bag in the store.
spec fn wait_for_the_feed(
  traffic: Traffic,
  dormant: Set<Size>,
  to_unload: Map<Int, Int>,
  journeys: [Journey],
) -> Bool {
  opaque

  (every bag, steps in journeys {
    if steps.is_out() {
      traffic.bags.get(bag) is some(piece) and not dormant.has(piece.family)
    }
  })
    and every family in dormant {
      traffic.families.get(family) is some(party)
        and to_unload.get(party.flight) is some(left)
        and (left > 0 or has_stored_bag(traffic, journeys, family))
    }
}

spec fn has_stored_bag(traffic: Traffic, journeys: [Journey], family: Size) -> Bool {
  any bag in 0..journeys.size {
    traffic.bags.get(bag) is some(piece)
      and piece.family == family
      and journeys[bag].place() == :in_store
  }
}

// When a bag enters, those who stay dormant still have something to wait for.
proof fn still_waiting(
  before: Run,
  dormant: Set<Size>,
  to_unload: Map<Int, Int>,
  journeys: [Journey],
  bag: Size,
) {
  spec traffic = before.traffic

  require bag < journeys.size and journeys.size == traffic.bags.size
  require every other in 0..journeys.size {
    other == bag or journeys[other] == before.hall.journeys[other]
  }

  require every family in dormant {
    before.crowd.dormant.has(family) and family != traffic.bags[bag].family
  }

  require every family in dormant {
    traffic.families.get(family) is some(party)
      and to_unload.get(party.flight) is some(left)
      and (left > 0 or before.to_unload.get(party.flight) == left)
  }

  claim wait_for_the_feed(traffic, dormant, to_unload, journeys)
}

spec fn has_no_repeats(items: [Size]) -> Bool { items.all_distinct(item => item) }

spec fn left_after_arriving(traffic: Traffic, departures: [Int?], now: Int) -> Bool {
  departures.size == traffic.families.size and every family in 0..departures.size {
    if departures[family] is some(left) { traffic.families[family].arrives <= left <= now }
  }
}

spec fn have_arrived(traffic: Traffic, families: [Size], now: Int) -> Bool {
  every family in families {
    family < traffic.families.size and traffic.families[family].arrives <= now
  }
}

spec fn chute_of(traffic: Traffic, bag: Int) -> Int {
  if traffic.bags.get(bag) is some(piece) and traffic.carts.get(piece.cart) is some(cart) {
    cart.chute
  } else {
    -1
  }
}

spec fn counts_the_carts(traffic: Traffic, to_unload: Map<Int, Int>, journeys: [Journey]) -> Bool {
  opaque

  every party in traffic.families {
    to_unload.get(party.flight) is some(count)
      and count == on_carts(traffic, journeys, party.flight)
  }
}

spec fn on_carts(traffic: Traffic, journeys: [Journey], flight: Int) -> Int {
  range_list(0, journeys.size).count(
    bag => journeys[bag].stored is none
      and journeys[bag].entry is none
      and traffic.has_bag_on(flight, bag)
  )
}

proof fn counts_after_turn(traffic: Traffic, before: [Journey], after: [Journey], bag: Size) {
  require bag < before.size and after.size == before.size
  require before[bag].entry is none
    and (before[bag].stored is none or after[bag].stored is not none)
  require every other in 0..before.size { other == bag or after[other] == before[other] }

  spec is_unloaded =
    before[bag].stored is none and (after[bag].stored is not none or after[bag].entry is not none)
  claim every party in traffic.families {
    on_carts(traffic, after, party.flight)
      == on_carts(traffic, before, party.flight)
        - Int(is_unloaded and traffic.has_bag_on(party.flight, bag))
  }
}
