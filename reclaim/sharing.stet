// Measures what it costs a flight to share its belt.

import ./plan { Bag, Traffic }
import ./summary { Summary }

// Seconds more with the other flights than without. It can be negative, since a family that's
// pushed along the edge may happen to meet its bag sooner.
pub data Extra { mean_wait: Int, longest_wait: Int, blocked: Int }

pub data Effect {
  alone: Summary,
  shared: Summary,
  // This is none if a family of the flight was stranded in either run.
  extra: Extra?,
}

pub fn effect(alone: Summary, shared: Summary) -> Effect {
  Effect { alone, shared, extra: extra(alone, shared) }
}

fn extra(alone: Summary, shared: Summary) -> Extra? {
  before = try alone.waits
  after = try shared.waits
  Extra {
    mean_wait: after.mean - before.mean,
    longest_wait: after.longest - before.longest,
    blocked: shared.blocked - alone.blocked,
  }
}

// Returns the traffic without any other flight's families and bags. Their carts stay, but an empty
// cart takes no time at its chute.
pub fn only(traffic: Traffic, flight: Int) -> Traffic {
  var kept = Traffic { families: [], carts: traffic.carts, bags: [] }
  var new_index = Map<Size, Size>()
  for index, family in traffic.families {
    if family.flight != flight { continue }
    new_index[index] = kept.families.size
    kept.families.push(family)
  }

  for bag in traffic.bags {
    if new_index.get(bag.family) is some(family) { kept.bags.push(Bag { ..bag, family }) }
  }

  kept
}
