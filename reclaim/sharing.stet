// Measures what it costs a flight to share its belt.

import ./plan { Bag, Carousel, Family, Traffic }
import ./summary { Summary }

// Seconds more with the other flights than without. It can be negative, since a family that's
// pushed along the edge may happen to meet its bag sooner.
pub data Extra { mean_wait: Int, longest_wait: Int, blocked: Int }

pub data Effect { alone: Summary, shared: Summary, extra: Extra }

pub spec fn Effect.adds_up(self) -> Bool {
  @alone.flight == @shared.flight
    and @alone.waits.mean + @extra.mean_wait == @shared.waits.mean
    and @alone.waits.longest + @extra.longest_wait == @shared.waits.longest
    and @alone.blocked + @extra.blocked == @shared.blocked
}

pub fn effect(alone: Summary, shared: Summary) -> Effect {
  claim result.alone == alone and result.shared == shared
  claim result.adds_up() == (alone.flight == shared.flight)

  extra = Extra {
    mean_wait: shared.waits.mean - alone.waits.mean,
    longest_wait: shared.waits.longest - alone.waits.longest,
    blocked: shared.blocked - alone.blocked,
  }

  Effect { alone, shared, extra }
}

// Returns the traffic without any other flight's families and bags. Their carts stay, but an empty
// cart takes no time at its chute.
pub fn only(traffic: Traffic, flight: Int) -> Traffic {
  claim result.carts == traffic.carts
  claim result.families == traffic.families.filter(party => party.flight == flight)
  claim are_renumbered(result.bags, traffic.bags, traffic.families, flight)
  claim every carousel: Carousel {
    if plan.is_sound(carousel, traffic) { plan.is_sound(carousel, result) }
  }

  var kept = Traffic { families: [], carts: traffic.carts, bags: [] }
  var new_index = Map<Size, Size>()
  for index, family in traffic.families {
    invariant every each: Size {
      new_index.has(each) == (each < index and traffic.families[each].flight == flight)
    }

    invariant every each, renumbered in new_index {
      each < index
        and renumbered < kept.families.size
        and renumbered == rank(traffic.families, flight, each)
    }

    if family.flight != flight { continue }
    prove kept.families.size == rank(traffic.families, flight, index)
    new_index[index] = kept.families.size
    kept.families.push(family)
  }

  for bag in traffic.bags {
    if new_index.get(bag.family) is some(family) { kept.bags.push(Bag { ..bag, family }) }
  }

  kept
}

// Whether `kept` is just the flight's bags, in order, each with its owner's index within the
// flight.
pub spec fn are_renumbered(kept: [Bag], bags: [Bag], families: [Family], flight: Int) -> Bool {
  own = bags.filter(bag => families.get(bag.family)?.flight == flight)
  kept.size == own.size and every i in 0..own.size {
    kept[i].cart == own[i].cart
      and kept[i].length == own[i].length
      and kept[i].family == rank(families, flight, own[i].family)
  }
}

// How many of a flight's families are listed before this one.
spec fn rank(families: [Family], flight: Int, family: Size) -> Int {
  opaque

  families[..min(family, families.size)].count(party => party.flight == flight)
}
