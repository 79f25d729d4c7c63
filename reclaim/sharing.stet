// Measures what it costs a flight to share its belt.

import ./plan { Bag, Traffic }
import ./summary { Summary }

// Seconds more with the other flights than without. It can be negative, since a family that's
// pushed along the edge may happen to meet its bag sooner.
pub data Extra { mean_wait: Int, longest_wait: Int, blocked: Int }

pub data Effect { alone: Summary, shared: Summary, extra: Extra }

pub fn effect(alone: Summary, shared: Summary) -> Effect {
  extra = Extra {
    mean_wait: shared.waits.mean - alone.waits.mean,
    longest_wait: shared.waits.longest - alone.waits.longest,
    blocked: shared.blocked - alone.blocked,
  }

  Effect { alone, shared, extra }
}

// Returns the traffic without any other flight's families and bags. Their carts stay, but an empty
// cart takes no time at its chute.
pub fn only(traffic: Traffic, flight: Int) -> Traffic {
  var kept = Traffic { families: [], carts: traffic.carts, bags: [] }
  var new_index = Map<Size, Size>()
  for index, family in traffic.families {
    if family.flight != flight { continue }
    new_index[index] = kept.families.size
    kept.families.push(family)
  }

  for bag in traffic.bags {
    if new_index.get(bag.family) is some(family) { kept.bags.push(Bag { ..bag, family }) }
  }

  kept
}
