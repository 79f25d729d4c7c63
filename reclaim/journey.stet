// What happens to each bag, and the rules that it has to follow.

import ./plan { Bag }
import ./ring { Arc, Centimeters }

// When a bag entered the belt, and the part of the belt that it lay on.
pub data Entry { time: Int, spot: Arc }

pub data Lift { time: Int, porter: Size }
pub data Pickup { time: Int, family: Size }

// The steps that a bag has taken so far.
pub data Journey {
  // Only a bag that went into the store has this.
  stored: Int? = none,
  // When it was first offered to the belt. The feed was blocked from then until it entered.
  offered: Int? = none,
  entry: Entry? = none,
  // Only a bag that a porter took off the belt has this.
  lift: Lift? = none,
  pickup: Pickup? = none,
}

pub type Place = on_cart | in_store | on_belt | on_floor | with_family

pub fn Journey.place(self) -> Place {
  if @pickup is not none { return :with_family }
  if @lift is not none { return :on_floor }
  if @entry is not none { return :on_belt }
  if @stored is not none { :in_store } else { :on_cart }
}

// Whether it's on the belt or the floor.
pub fn Journey.is_out(self) -> Bool { @entry is not none and @pickup is none }

// When it left the belt.
pub fn Journey.removed(self) -> Int? { @lift?.time else @pickup?.time }

// How many bags take up room in the store in the second `time`. A bag does from the second it's
// stored through the second it enters the belt.
pub spec fn room_taken(journeys: [Journey], time: Int) -> Int {
  journeys.count(steps => takes_room(steps, time))
}

pub spec fn takes_room(steps: Journey, time: Int) -> Bool {
  steps.stored is some(stored) and stored <= time <= (steps.entry?.time else time)
}

// The most moves that the bags could still make. Each move makes this smaller.
pub spec fn moves_left(journeys: [Journey]) -> Int {
  claim result >= 0

  journeys.sum(steps => match steps.place() {
    :on_cart => 4
    :in_store => 3
    :on_belt => 2
    :on_floor => 1
    :with_family => 0
  })
}

pub spec fn have_moved(journeys: [Journey], before: [Journey]) -> Bool {
  moves_left(journeys) < moves_left(before)
}

// No bag has moved, though some may have been offered.
pub spec fn are_still(journeys: [Journey], before: [Journey]) -> Bool {
  moves_left(journeys) == moves_left(before)
    and journeys.size == before.size
    and every bag in 0..before.size {
      journeys[bag].stored == before[bag].stored
        and (before[bag].offered is none or journeys[bag].offered is not none)
        and journeys[bag].entry == before[bag].entry
        and journeys[bag].lift == before[bag].lift
        and journeys[bag].pickup == before[bag].pickup
    }
}

// A bag takes its steps in order and skips none, except that it needn't be stored or lifted.
spec fn is_in_order(steps: Journey, now: Int) -> Bool {
  follows(steps.stored, 0, now)
    and follows(steps.offered, steps.stored else 0, now)
    and follows(steps.entry?.time, steps.offered, now)
    and follows(steps.lift?.time, steps.entry?.time, now)
    and follows(steps.pickup?.time, steps.lift?.time else steps.entry?.time, now)
}

spec fn follows(step: Int?, previous: Int?, now: Int) -> Bool {
  if step is some(time) { previous is some(before) and before <= time <= now }
}

// A bag takes up its own length on the belt, and only its own family takes it home.
spec fn is_rightful(bag: Bag, steps: Journey, now: Int) -> Bool {
  is_in_order(steps, now)
    and (if steps.entry is some(entry) { entry.spot.length == bag.length })
    and (if steps.pickup is some(pickup) { pickup.family == bag.family })
}

pub spec fn all_rightful(bags: [Bag], journeys: [Journey], now: Int) -> Bool {
  journeys.size == bags.size and every i in 0..bags.size { is_rightful(bags[i], journeys[i], now) }
}

// Two bags lay on the same part of the belt only if one was gone before the other entered.
pub spec fn are_apart(a: Journey, b: Journey, length: Centimeters) -> Bool {
  if a.entry is some(first) and b.entry is some(second) {
    not ring.overlap(first.spot, second.spot, length)
      or (a.removed() is some(time) and time <= second.time)
      or (b.removed() is some(time) and time <= first.time)
  }
}

pub spec fn all_apart(journeys: [Journey], length: Centimeters) -> Bool {
  every i in 0..journeys.size {
    (if journeys[i].entry is some(entry) { entry.spot.start < length })
      and every j in 0..journeys.size { i == j or are_apart(journeys[i], journeys[j], length) }
  }
}

// A family that has left had picked up each of its bags by then.
pub spec fn none_left_behind(bags: [Bag], journeys: [Journey], departures: [Int?]) -> Bool {
  journeys.size == bags.size and every i in 0..bags.size {
    0 <= bags[i].family < departures.size
      and if departures[bags[i].family] is some(left) {
        journeys[i].pickup is some(pickup) and pickup.time <= left
      }
  }
}
