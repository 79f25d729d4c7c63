// Works out when each chute was blocked, and for how long that held up a flight.

import ./history { History }
import ./plan { Carousel, Traffic }
import ./spells { Spell, Tally }

// The seconds in which each chute was blocked.
pub type Blockages { at_chutes: List<Tally> }

pub spec fn Blockages.are_those_of(
  self,
  carousel: Carousel,
  traffic: Traffic,
  history: History,
) -> Bool {
  @at_chutes.size == carousel.chutes.size and every chute in 0..@at_chutes.size, time: Int {
    spells.cover(@at_chutes[chute].spells, time) == history.is_blocked(traffic, chute, time)
  }
}

pub fn Blockages.new(carousel: Carousel, traffic: Traffic, history: History) -> Blockages {
  claim result.are_those_of(carousel, traffic, history)

  var stuck = List.filled(carousel.chutes.size, List<Spell>())
  for at, trip in history.trips {
    invariant every chute in 0..stuck.size, time: Int {
      spells.cover(stuck[chute], time)
        == any bag in 0..at { history.is_stuck(traffic, bag, chute, time) }
    }

    cart = traffic.carts[traffic.bags[at].cart]
    stuck[cart.chute].push(Spell { from: trip.offered, until: trip.entry.time })
  }

  Blockages { at_chutes: stuck.map(each => Tally(each)) }
}

// Returns the seconds, chute by chute, in which any of these bags was waiting at a blocked chute.
pub fn Blockages.blocked_time(
  self,
  carousel: Carousel,
  traffic: Traffic,
  history: History,
  bags: [Size],
) -> Int {
  proved require history.accounts_for_every_bag(traffic)
  claim every flight: Int {
    if @are_those_of(carousel, traffic, history) and are_all_of(bags, traffic, flight) {
      result == history.blocked_time(carousel, traffic, flight)
    }
  }

  waiting = waits_at_chutes(carousel, traffic, history, bags, @at_chutes.size)
  var total = 0
  for chute, tally in @at_chutes {
    invariant every flight: Int {
      if @are_those_of(carousel, traffic, history) and are_all_of(bags, traffic, flight) {
        total == range_list(0, chute)
          .sum(done => history.blocked_time_at(carousel, traffic, flight, done))
      }
    }

    seconds = tally.seconds_in(waiting[chute])
    prove every flight: Int {
      if @are_those_of(carousel, traffic, history) and are_all_of(bags, traffic, flight) {
        seconds == history.blocked_time_at(carousel, traffic, flight, chute)
      }
    }

    total += seconds
  }

  total
}

spec fn are_all_of(bags: [Size], traffic: Traffic, flight: Int) -> Bool {
  every bag: Size { bags.has(bag) == traffic.has_bag_on(flight, bag) }
}

// For each chute, the spells that these bags spent there, on their carts or due from the store.
fn waits_at_chutes(
  carousel: Carousel,
  traffic: Traffic,
  history: History,
  bags: [Size],
  chutes: Size,
) -> List<List<Spell>> {
  proved require history.accounts_for_every_bag(traffic)
  claim result.size == chutes
  claim every queue in result, spell in queue { spell.until <= history.ended }
  claim every chute in 0..chutes, time: Int {
    spells.cover(result[chute], time)
      == any bag in bags { history.is_waiting(carousel, traffic, bag, chute, time) }
  }

  var waiting = List.filled(chutes, List<Spell>())
  for bag in bags {
    cart = traffic.carts[traffic.bags[bag].cart]
    trip = history.trips[bag]
    waiting[cart.chute].push(Spell { from: cart.arrives, until: trip.unloaded() })
    if trip.stored is not none {
      due = carousel.store.due(traffic.families[traffic.bags[bag].family])
      waiting[cart.chute].push(Spell { from: due, until: trip.entry.time })
    }
  }

  waiting
}
