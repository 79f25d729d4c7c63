// Keeps track of where each bag is and who has left. Nothing else can move a bag or let a family
// go, so the rules hold whatever order the rest of the simulation does things in.

import ./journey { Entry, Journey, Lift, Pickup }
import ./plan { Bag, Capacity, Time }
import ./ring { Arc, Centimeters }

pub type Hall {
  pub readonly length: Centimeters,
  pub readonly bags: List<Bag>,
  pub readonly now: Time,
  pub readonly journeys: List<Journey>,
  // When each family left.
  pub readonly departures: List<Int?>,
  // The spot of each bag that's on the belt.
  belt: Map<Size, Arc>,
  // The bags of each family.
  pub readonly owned: List<List<Size>>,
  pub readonly capacity: Capacity,
  // How many bags are in the store.
  in_store: Int = 0,
  // How many take up room there, which includes those that left it in this second.
  room_taken: Int = 0,
  // The most that have taken up room in any one second.
  pub readonly store_peak: Int = 0,
}
  claim journey.all_rightful(@bags, @journeys, @now)
  claim journey.all_apart(@journeys, @length)
  claim journey.none_left_behind(@bags, @journeys, @departures)
  claim lists_the_belt(@belt, @journeys)
  claim @owned.size == @departures.size and lists_the_owners(@owned, @bags)
  claim @in_store == @journeys.count(steps => steps.place() == :in_store)
  claim @room_taken == journey.room_taken(@journeys, @now)
  claim is_the_peak(@store_peak, @journeys, @now) and @store_peak <= @capacity

// The belt holds the bags whose place is the belt, each where it entered, and no others.
spec fn lists_the_belt(belt: Map<Size, Arc>, journeys: [Journey]) -> Bool {
  (every bag, spot in belt {
    bag < journeys.size and journeys[bag].entry is some(entry) and entry.spot == spot
  }) and every bag in 0..journeys.size { belt.has(bag) == (journeys[bag].place() == :on_belt) }
}

spec fn lists_the_owners(owned: [List<Size>], bags: [Bag]) -> Bool {
  (every bag in 0..bags.size {
    0 <= bags[bag].family < owned.size and owned[bags[bag].family].has(bag)
  })
    and every family in 0..owned.size {
      every bag in owned[family] { bag < bags.size and bags[bag].family == family }
    }
}

spec fn is_the_peak(peak: Int, journeys: [Journey], now: Int) -> Bool {
  (every time in 0..=now { journey.room_taken(journeys, time) <= peak })
    and any time in 0..=now { journey.room_taken(journeys, time) == peak }
}

// Returns a hall in which every bag is still on its cart.
pub fn Hall.new(length: Centimeters, bags: [Bag], families: Size, capacity: Capacity = 0) -> Hall {
  require every bag in bags { 0 <= bag.family < families }
  claim result.bags == bags and result.length == length and result.capacity == capacity

  var owned = List.filled(families, List<Size>())
  for index, bag in bags { owned[bag.family].push(index) }

  Hall {
    length,
    bags,
    now: 0,
    journeys: List.filled(bags.size, Journey {}),
    departures: List<Int?>.filled(families, none),
    belt: Map(),
    owned,
    capacity,
  }
}

pub fn Hall.advance(edit self, seconds: Size = 1) {
  proved require seconds > 0

  @now = Time.of(@now + seconds) else out_of_time()
  @room_taken = @in_store
}

// This is the only panic that a run can reach.
pub fn out_of_time() -> never { panic("the run has lasted over 100 million years") }

// Moves a bag from its cart to the store. Returns false if there's no room.
pub fn Hall.store(edit self, bag: Size) -> Bool {
  require @journeys[bag].place() == :on_cart and @journeys[bag].offered is none
  claim result == (journey.room_taken(old @journeys, @now) < @capacity)
  claim result or @store_peak == @capacity
  claim if result {
    @journeys == (old @journeys).with_item_at(bag, Journey { stored: @now })
      and journey.have_moved(@journeys, old @journeys)
  } else {
    identical(self, old self)
  }

  if @room_taken >= @capacity { return false }
  @journeys[bag].stored = @now
  @in_store += 1
  @room_taken += 1
  @store_peak = max(@store_peak, @room_taken)
  true
}

// Puts a bag in the first gap that's long enough and starts in `passing`, the part of the belt that
// goes by the chute in this second. Returns false if there's none.
pub fn Hall.feed(edit self, bag: Size, passing: Arc) -> Bool {
  require @journeys[bag].entry is none and passing.start < @length
  claim result == (@journeys[bag].place() == :on_belt)
  claim result == (@journeys[bag].entry is not none)
  claim @journeys[bag].stored == (old @journeys)[bag].stored
  claim @journeys[bag].offered == ((old @journeys)[bag].offered else @now)
  claim if @journeys[bag].entry is some(entry) {
    entry.time == @now and ring.covers(passing, entry.spot.start, @length)
  }

  claim every other in 0..@bags.size { other == bag or @journeys[other] == (old @journeys)[other] }
  claim if result {
    journey.have_moved(@journeys, old @journeys)
  } else {
    journey.are_still(@journeys, old @journeys)
  }

  claim result
    or any steps in @journeys { steps.place() == :on_belt }
    or @bags[bag].length > @length

  // A bag is only kept back if it would have landed on another.
  claim every start: ring.Position {
    if not result and ring.covers(passing, start, @length) {
      not ring.is_free(@belt.values(), Arc { start, length: @bags[bag].length }, @length)
        and any other in 0..@bags.size {
          @journeys[other].place() == :on_belt
            and @journeys[other].entry is some(entry)
            and ring.overlap(entry.spot, Arc { start, length: @bags[bag].length }, @length)
        }
    }
  }

  if @journeys[bag].offered is none { @journeys[bag].offered = @now }
  spot = ring.first_gap(@belt.values(), @bags[bag].length, passing, @length) else return false
  @journeys[bag].entry = Entry { time: @now, spot }
  @belt[bag] = spot
  if @journeys[bag].stored is not none { @in_store -= 1 }
  true
}

// Whether any gap on the belt is long enough for a bag, however far it is from the chute.
pub fn Hall.has_gap_for(self, bag: Size) -> Bool {
  proved require bag < @bags.size
  claim never panics
  claim if result {
    any start: ring.Position { @fits_at(bag, start) }
  }

  // The search is much faster if it meets these in order.
  spots = @belt.values().sorted_by(spot => spot.start)
  ring.first_gap(spots, @bags[bag].length, Arc { start: 0, length: @length }, @length) is not none
}

// Whether a bag that was put on the belt at `start` would be clear of all those that are there.
pub spec fn Hall.fits_at(self, bag: Int, start: ring.Position) -> Bool {
  start < @length and @bags.get(bag) is some(piece) and every steps in @journeys {
    if steps.place() == :on_belt and steps.entry is some(entry) {
      not ring.overlap(entry.spot, Arc { start, length: piece.length }, @length)
    }
  }
}

pub fn Hall.bags_on_belt(self) -> List<Size> {
  claim every bag in result { bag < @bags.size }

  @belt.keys()
}

// Lets a family take the first of its bags that has any part in `passing`, the part of the belt
// that goes by within its reach in this second. Returns false if there's none.
pub fn Hall.grab(edit self, family: Size, passing: Arc) -> Bool {
  proved require family < @departures.size
  claim never panics
  claim if result {
    journey.have_moved(@journeys, old @journeys)
  } else {
    identical(self, old self)
  }

  claim result == any bag in @owned[family] { (old self).is_passing(bag, passing) }
  claim every bag in 0..@bags.size {
    @journeys[bag] == (old @journeys)[bag]
      or (@bags[bag].family == family
        and (old self).is_passing(bag, passing)
        and @journeys[bag]
          == Journey { ..(old @journeys)[bag], pickup: Pickup { time: @now, family } })
  }

  bag = @owned[family].first_where(bag => @is_passing(bag, passing)) else return false
  @journeys[bag].pickup = Pickup { time: @now, family }
  _ = @belt.swap_remove(bag)
  true
}

fn Hall.is_passing(self, bag: Size, passing: Arc) -> Bool {
  @belt.get(bag) is some(spot) and ring.overlap(spot, passing, @length)
}

pub spec fn Hall.is_carrying_for(self, family: Size) -> Bool {
  opaque

  any bag in 0..@bags.size {
    @bags[bag].family == family and @journeys[bag].place() == :on_belt
  }
}

pub fn Hall.has_bag_on_belt(self, family: Size) -> Bool {
  proved require family < @departures.size
  claim never panics
  claim result == @is_carrying_for(family)

  @owned[family].any(bag => @belt.has(bag))
}

// Whether a family has a bag on the belt or the floor.
pub fn Hall.has_bag_out(self, family: Size) -> Bool {
  proved require family < @departures.size
  claim never panics
  claim result
    == any bag in 0..@bags.size { @bags[bag].family == family and @journeys[bag].is_out() }

  @owned[family].any(bag => @journeys[bag].is_out())
}

pub fn Hall.has_bag_in_store(self, family: Size) -> Bool {
  proved require family < @departures.size
  claim never panics
  claim result == any bag in 0..@bags.size {
    @bags[bag].family == family and @journeys[bag].place() == :in_store
  }

  @owned[family].any(bag => @journeys[bag].place() == :in_store)
}

// Has a porter lift a bag in `passing` that has been on the belt for at least `ride` seconds,
// choosing the one that has been there longest. Returns false if there's none.
pub fn Hall.lift(edit self, porter: Size, passing: Arc, ride: Int) -> Bool {
  claim if result {
    journey.have_moved(@journeys, old @journeys)
  } else {
    identical(self, old self)
  }

  claim every bag in 0..@bags.size {
    @journeys[bag] == (old @journeys)[bag]
      or ((old self).is_passing(bag, passing)
        and @journeys[bag] == Journey { ..(old @journeys)[bag], lift: Lift { time: @now, porter } }
        and @journeys[bag].entry is some(entry)
        and @now - entry.time >= ride)
  }

  claim result or every steps in @journeys {
    if steps.place() == :on_belt and steps.entry is some(entry) {
      @now - entry.time < ride or not ring.overlap(entry.spot, passing, @length)
    }
  }

  overdue = @belt.keys().filter(bag => @is_passing(bag, passing) and @now - @entered(bag) >= ride)
  bag = overdue.min_by(bag => (@entered(bag), bag)) else return false
  @journeys[bag].lift = Lift { time: @now, porter }
  _ = @belt.swap_remove(bag)
  true
}

// When the bag that has been on the belt longest entered it.
pub fn Hall.earliest_entry(self) -> Int? {
  claim never panics
  claim if result is some(time) { 0 <= time <= @now }

  @belt.keys().map(bag => @entered(bag)).min()
}

fn Hall.entered(self, bag: Size) -> Int {
  @journeys[bag].entry?.time else panic("a bag on the belt has entered it")
}

// Lets a family pick up each of its bags that has been on the floor since `lifted_by` or before.
pub fn Hall.collect_from_floor(edit self, family: Size, lifted_by: Int) {
  proved require family < @departures.size
  claim never panics
  claim journey.have_moved(@journeys, old @journeys) or @journeys == old @journeys
  claim every bag in 0..@bags.size {
    @journeys[bag] == (old self).after_search(bag, family, lifted_by)
  }

  for at, bag in @owned[family] {
    invariant every each in 0..@bags.size {
      @journeys[each]
        == if @owned[family][..at].has(each) {
          (old self).after_search(each, family, lifted_by)
        } else {
          (old @journeys)[each]
        }
    }

    if @journeys[bag].pickup is none
        and @journeys[bag].lift is some(lift)
        and lift.time <= lifted_by {
      @journeys[bag].pickup = Pickup { time: @now, family }
    }
  }
}

pub spec fn Hall.after_search(self, bag: Int, family: Size, lifted_by: Int) -> Journey {
  steps = @journeys.get(bag) else return Journey {}
  is_found = @bags[bag].family == family
    and steps.pickup is none
    and steps.lift is some(lift)
    and lift.time <= lifted_by
  if is_found { Journey { ..steps, pickup: Pickup { time: @now, family } } } else { steps }
}

// Lets a family go if it has all its bags, and otherwise returns false.
pub fn Hall.leave(edit self, family: Size) -> Bool {
  require @departures[family] is none
  claim result == (@departures[family] is not none)
  claim result == every bag in 0..@bags.size {
    if @bags[bag].family == family { @journeys[bag].place() == :with_family }
  }

  if @owned[family].any(bag => @journeys[bag].pickup is none) { return false }
  @departures[family] = @now
  true
}
