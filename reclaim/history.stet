// The record of a finished run, and the rules that it follows.

import ./edge { Stand }
import ./journey { Entry, Lift, Pickup }
import ./plan { Carousel, Traffic }
import ./ring { Arc, Position }

// A bag's whole way from its cart to its family.
pub data Trip {
  // Only a bag that went into the store has this.
  stored: Int?,
  // When it was first offered to the belt. The feed was blocked from then until it entered.
  offered: Int,
  entry: Entry,
  // Only a bag that a porter took off the belt has this.
  lift: Lift?,
  pickup: Pickup,
}

// When it left its cart, for the store or the belt.
pub fn Trip.unloaded(self) -> Int { @stored else @entry.time }

// When it left the belt.
pub fn Trip.removed(self) -> Int { @lift?.time else @pickup.time }

pub data History {
  // One for each of the plan's bags.
  trips: List<Trip>,
  // When each of the plan's families left.
  departures: List<Int>,
  // Who stood where at the edge.
  stands: List<Stand>,
  // When the last family left.
  ended: Int,
  // The most bags that took up room in the store in any one second.
  store_peak: Int,
}

// All that's claimed of every run's history. A new rule only has to be added here.
pub spec fn History.follows_the_rules(self, carousel: Carousel, traffic: Traffic) -> Bool {
  @accounts_for_every_bag(traffic)
    and @reunites_every_bag(traffic)
    and @waits_for_arrivals(traffic)
    and @keeps_families_apart(carousel, traffic)
    and @keeps_assisted_in_place(carousel, traffic)
    and @grabs_within_reach(carousel, traffic)
    and @lifts_only_overdue_bags(carousel, traffic)
    and @stores_bags_until_due(carousel, traffic)
    and @keeps_within_the_store(carousel)
    and @uses_a_store_with_room(carousel, traffic)
    and @blocks_only_for_lack_of_a_gap(carousel, traffic)
    and @keeps_bags_apart(carousel, traffic)
}

// Each bag has one trip, whose steps are in order, so at any time it's in exactly one place.
pub spec fn History.accounts_for_every_bag(self, traffic: Traffic) -> Bool {
  @trips.size == traffic.bags.size and every trip in @trips {
    0 <= (trip.stored else 0) <= trip.offered
      and trip.offered <= trip.entry.time <= trip.removed() <= trip.pickup.time <= @ended
  }
}

// Each bag went home with its own family, which didn't leave before then.
pub spec fn History.reunites_every_bag(self, traffic: Traffic) -> Bool {
  @trips.size == traffic.bags.size and every bag in 0..@trips.size {
    owner = traffic.bags[bag].family
    pickup = @trips[bag].pickup
    pickup.family == owner and 0 <= owner < @departures.size and pickup.time <= @departures[owner]
  }
}

// Each family left, and none picked up a bag or left before it had arrived.
pub spec fn History.waits_for_arrivals(self, traffic: Traffic) -> Bool {
  @departures.size == traffic.families.size
    and (every family, left in @departures { traffic.families[family].arrives <= left <= @ended })
    and every trip in @trips {
      traffic.families.get(trip.pickup.family) is some(party) and party.arrives <= trip.pickup.time
    }
}

// A family stood at the edge only while it was in the hall, and in one place at a time. That place
// had its whole width, clear of every wall and of every other family.
pub spec fn History.keeps_families_apart(self, carousel: Carousel, traffic: Traffic) -> Bool {
  edge.none_clash(@stands, carousel.length) and every stand in @stands {
    traffic.families.get(stand.family) is some(party)
      and @departures.get(stand.family) is some(left)
      and party.arrives <= stand.from <= stand.until <= left
      and stand.place.start < carousel.length
      and stand.place.length == party.width
      and ring.is_free(carousel.walls, stand.place, carousel.length)
  }
}

// Where there's a porter, an assisted family had each place that it took until it left.
pub spec fn History.keeps_assisted_in_place(self, carousel: Carousel, traffic: Traffic) -> Bool {
  carousel.porters.is_empty() or every stand in @stands {
    traffic.families.get(stand.family) is some(party)
      and @departures.get(stand.family) is some(left)
      and if party.assisted { stand.until == left }
  }
}

// A bag that no porter lifted was grabbed by a family that had its place before that second, and
// from which some part of the bag was within its reach.
pub spec fn History.grabs_within_reach(self, carousel: Carousel, traffic: Traffic) -> Bool {
  every trip in @trips {
    Pickup { time, family } = trip.pickup
    trip.lift is not none
      or (traffic.families.get(family) is some(party) and any stand in @stands {
        stand.family == family
          and stand.from < time <= stand.until
          and edge.is_in_reach(carousel, time, trip.entry.spot, stand.place, party.reach)
      })
  }
}

// A porter lifted only a bag that was going by and had made its laps, and its family then took the
// carousel's `floor_time` to find it.
pub spec fn History.lifts_only_overdue_bags(self, carousel: Carousel, traffic: Traffic) -> Bool {
  every trip in @trips {
    if trip.lift is some(lift) {
      is_fair_lift(carousel, trip.entry, lift)
        and traffic.families.get(trip.pickup.family) is some(party)
        and max(lift.time, party.arrives) + carousel.floor_time <= trip.pickup.time
    }
  }
}

pub spec fn is_fair_lift(carousel: Carousel, entry: Entry, lift: Lift) -> Bool {
  carousel.porters.get(lift.porter) is some(porter)
    and (lift.time - entry.time) * carousel.speed >= porter.laps * carousel.length
    and edge.is_in_reach(
      carousel,
      lift.time,
      entry.spot,
      Arc { start: porter.position, length: 1 },
      0,
    )
}

// A bag was stored only between its cart's arrival and its family's call, and then wasn't offered
// to the belt until it was due.
pub spec fn History.stores_bags_until_due(self, carousel: Carousel, traffic: Traffic) -> Bool {
  every bag, trip in @trips {
    if trip.stored is some(stored) {
      traffic.cart_of(bag) is some(cart)
        and cart.arrives <= stored < call_time(carousel, traffic, bag)
        and due_time(carousel, traffic, bag) <= trip.offered
    }
  }
}

// The store's peak is the most bags that took up room in any one second, and there was room for
// them.
pub spec fn History.keeps_within_the_store(self, carousel: Carousel) -> Bool {
  @store_peak <= carousel.store.capacity
    and (every time in 0..=@ended { @room_taken(time) <= @store_peak })
    and any time in 0..=@ended { @room_taken(time) == @store_peak }
}

pub spec fn History.room_taken(self, time: Int) -> Int {
  @trips.count(trip => trip.stored is some(stored) and stored <= time <= trip.entry.time)
}

// Unless the store filled up, no bag went from its cart to the belt before its family was called.
pub spec fn History.uses_a_store_with_room(self, carousel: Carousel, traffic: Traffic) -> Bool {
  @store_peak == carousel.store.capacity or every bag, trip in @trips {
    trip.stored is not none or call_time(carousel, traffic, bag) <= trip.offered
  }
}

// Each bag entered at its cart's chute, after that cart had arrived. In every second that it was
// blocked, it would have landed on another bag wherever it had been put.
pub spec fn History.blocks_only_for_lack_of_a_gap(
  self,
  carousel: Carousel,
  traffic: Traffic,
) -> Bool {
  @trips.size == traffic.bags.size and every bag, trip in @trips {
    traffic.carts.get(traffic.bags[bag].cart) is some(cart)
      and cart.arrives <= trip.offered
      and is_at_chute(carousel, cart.chute, trip.entry.time, trip.entry.spot.start)
      and every time in trip.offered..trip.entry.time, start: Position {
        if is_at_chute(carousel, cart.chute, time, start) {
          any other in @trips {
            other.entry.time <= time < other.removed()
              and ring.overlap(
                other.entry.spot,
                Arc { start, length: traffic.bags[bag].length },
                carousel.length,
              )
          }
        }
      }
  }
}

// The seconds, chute by chute, in which a flight had a bag waiting at a blocked chute.
pub spec fn History.blocked_time(self, carousel: Carousel, traffic: Traffic, flight: Int) -> Int {
  range_list(0, carousel.chutes.size)
    .sum(chute => @blocked_time_at(carousel, traffic, flight, chute))
}

pub spec fn History.blocked_time_at(
  self,
  carousel: Carousel,
  traffic: Traffic,
  flight: Int,
  chute: Int,
) -> Int {
  range_list(0, @ended).count(time => {
    @is_blocked(traffic, chute, time) and @has_bag_waiting(carousel, traffic, flight, chute, time)
  })
}

pub spec fn History.is_blocked(self, traffic: Traffic, chute: Int, time: Int) -> Bool {
  any bag in 0..@trips.size { @is_stuck(traffic, bag, chute, time) }
}

pub spec fn History.has_bag_waiting(
  self,
  carousel: Carousel,
  traffic: Traffic,
  flight: Int,
  chute: Int,
  time: Int,
) -> Bool {
  any bag in 0..@trips.size {
    traffic.has_bag_on(flight, bag) and @is_waiting(carousel, traffic, bag, chute, time)
  }
}

// Whether a bag was ready at a chute in the second `time`, and didn't enter.
pub spec fn History.is_stuck(self, traffic: Traffic, bag: Int, chute: Int, time: Int) -> Bool {
  traffic.cart_of(bag)?.chute == chute
    and @trips.get(bag) is some(trip)
    and trip.offered <= time < trip.entry.time
}

// Whether a bag had yet to enter, and was either on a cart that had arrived at a chute or due
// there.
pub spec fn History.is_waiting(
  self,
  carousel: Carousel,
  traffic: Traffic,
  bag: Int,
  chute: Int,
  time: Int,
) -> Bool {
  traffic.cart_of(bag) is some(cart)
    and cart.chute == chute
    and @trips.get(bag) is some(trip)
    and (cart.arrives <= time < (trip.stored else trip.entry.time)
      or (trip.stored is not none and due_time(carousel, traffic, bag) <= time < trip.entry.time))
}

// When the family of the bag at this index is called.
pub spec fn call_time(carousel: Carousel, traffic: Traffic, bag: Int) -> Int {
  piece = traffic.bags.get(bag) else return 0
  party = traffic.families.get(piece.family) else return 0
  party.arrives - carousel.store.notice
}

pub spec fn due_time(carousel: Carousel, traffic: Traffic, bag: Int) -> Int {
  call_time(carousel, traffic, bag) + carousel.store.fetch_time
}

// Whether a point of the belt goes by a chute in the second `time`.
pub spec fn is_at_chute(carousel: Carousel, chute: Int, time: Int, point: Position) -> Bool {
  point < carousel.length
    and carousel.chutes.get(chute) is some(position)
    and edge.goes_by(carousel, time, point, Arc { start: position, length: 1 }, 0)
}

// Each bag had its whole length of the belt to itself, for as long as it was there.
pub spec fn History.keeps_bags_apart(self, carousel: Carousel, traffic: Traffic) -> Bool {
  @trips.size == traffic.bags.size and every bag in 0..@trips.size {
    ours = @trips[bag]
    ours.entry.spot.start < carousel.length
      and ours.entry.spot.length == traffic.bags[bag].length
      and every other in 0..@trips.size {
        theirs = @trips[other]
        other == bag
          or ours.removed() <= theirs.entry.time
          or theirs.removed() <= ours.entry.time
          or not ring.overlap(ours.entry.spot, theirs.entry.spot, carousel.length)
      }
  }
}
