// The families in the hall. When it's congested there are thousands, and most can only wait for the
// feed, so those are set aside until something happens that concerns them.

import ./plan { Family }

pub type Crowd {
  // In order of arrival.
  pub readonly present: List<Size>,
  // Each of them is in one of these two, which are in no order.
  pub readonly active: List<Size>,
  pub readonly dormant: Set<Size>,
}
  claim @active.all_distinct(family => family)
  claim every family in @active { @present.has(family) and not @dormant.has(family) }
  claim every family in @dormant { @present.has(family) }
  claim every family in @present { @active.has(family) or @dormant.has(family) }

pub fn Crowd.new() -> Crowd { Crowd { present: [], active: [], dormant: Set() } }

pub fn Crowd.admit(edit self, family: Size) {
  proved require not @present.has(family)
  claim @present == old @present + [family] and identical(@dormant, old @dormant)

  @present.push(family)
  @active.push(family)
}

pub fn Crowd.set_aside(edit self, families: [Size]) {
  proved require every family in families { @active.has(family) }
  claim @present == old @present
  claim every family: Size {
    @dormant.has(family) == ((old @dormant).has(family) or families.has(family))
  }

  @dormant.extend(families)
  @active.retain(family => not @dormant.has(family))
}

// Makes a family active, if it's dormant.
pub fn Crowd.wake(edit self, family: Size) {
  claim @present == old @present
  claim every other: Size {
    @dormant.has(other) == ((old @dormant).has(other) and other != family)
  }

  if @dormant.swap_remove(family) { @active.push(family) }
}

pub fn Crowd.wake_flight(edit self, families: [Family], flight: Int) {
  proved require every family in @dormant { family < families.size }
  claim never panics
  claim @present == old @present
  claim every family in @dormant {
    (old @dormant).has(family) and families[family].flight != flight
  }

  sleepers = @dormant.keys()
  for at, family in sleepers {
    invariant every other in @dormant {
      (old @dormant).has(other) and (sleepers[at..].has(other) or families[other].flight != flight)
    }

    if families[family].flight == flight { @wake(family) }
  }
}

// Forgets the families that have left. Only an active one can have.
pub fn Crowd.drop_departed(edit self, departures: [Int?]) {
  proved require every family in @present { family < departures.size }
  proved require every family in @dormant { departures[family] is none }
  claim never panics
  claim identical(@dormant, old @dormant)
  claim every family: Size {
    @present.has(family) == ((old @present).has(family) and departures[family] is none)
  }

  claim if (old @present).all_distinct(family => family) { @present.all_distinct(family => family) }

  if @active.all(family => departures[family] is none) { return }
  @present.retain(family => departures[family] is none)
  @active.retain(family => departures[family] is none)
}
