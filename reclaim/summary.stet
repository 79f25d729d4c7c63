// Sums up a run for each flight. Times are in seconds.

import ./history { History, Trip }
import ./blockages { Blockages }
import ./plan { Carousel, Traffic }

// A family's wait lasts from when it gets to the carousel until it leaves.
pub data Waits {
  // This is rounded to the nearest second.
  mean: Int,
  // Half of the families waited no longer than this.
  median: Int,
  // Nor did 95% of them wait longer than this.
  p95: Int,
  longest: Int,
}

pub data Summary {
  flight: Int,
  families: Size,
  waits: Waits,
  bags: Size,
  // How many of them went into the store.
  stored: Size,
  // How many of them a porter lifted off.
  lifted: Size,
  // How long it had a bag waiting at a blocked chute, added up over the chutes.
  blocked: Int,
  // The part of that in which the stuck bag was another flight's.
  behind: Int,
}

// Whether a summary's figures are those of its flight in `history`. This leaves out the median and
// the 95th percentile, and `History.blocked_time` says what `blocked` is.
pub spec fn Summary.is_true_of(self, traffic: Traffic, history: History) -> Bool {
  opaque

  waits = waits_of(traffic, history, @flight, traffic.families.size)
  trips = trips_of(traffic, history, @flight, traffic.bags.size)
  @families == waits.size
    and @waits.describes(waits)
    and @bags == trips.size
    and @stored == trips.count(trip => trip.stored is not none)
    and @lifted == trips.count(trip => trip.lift is not none)
    and @blocked - @behind == trips.sum(trip => trip.entry.time - trip.offered)
}

spec fn Waits.describes(self, waits: [Int]) -> Bool {
  waits.has(@longest)
    and (every wait in waits { wait <= @longest })
    and 2 * (@mean * waits.size - waits.sum()).abs() <= waits.size
}

// The waits of those of the first `count` families that are on a flight.
spec fn waits_of(traffic: Traffic, history: History, flight: Int, count: Int) -> [Int] {
  range_list(0, count)
    .filter(family => traffic.families.get(family)?.flight == flight)
    .map(
      family => (history.departures.get(family) else 0)
        - (traffic.families.get(family)?.arrives else 0)
    )
}

// The trips of those of the first `count` bags that are on a flight.
spec fn trips_of(traffic: Traffic, history: History, flight: Int, count: Int) -> [Trip] {
  if count <= 0 { return [] }
  earlier = trips_of(traffic, history, flight, count - 1)
  if traffic.has_bag_on(flight, count - 1) and history.trips.get(count - 1) is some(trip) {
    earlier + [trip]
  } else {
    earlier
  }
}

// Returns the flights in the order that their first families are listed.
pub fn flights(traffic: Traffic) -> List<Int> {
  claim result.all_distinct(flight => flight)
  claim every flight: Int {
    result.has(flight) == any party in traffic.families { party.flight == flight }
  }

  Set.of(traffic.families.map(family => family.flight)).keys()
}

pub fn summarize(
  carousel: Carousel,
  traffic: Traffic,
  history: History,
  blockages: Blockages,
  flight: Int,
) -> Summary {
  require traffic.families.any(family => family.flight == flight)
  proved require history.waits_for_arrivals(traffic) and history.accounts_for_every_bag(traffic)
  claim result.flight == flight and result.is_true_of(traffic, history)
  claim if blockages.are_those_of(carousel, traffic, history) {
    result.blocked == history.blocked_time(carousel, traffic, flight)
  }

  var waits = List<Int>()
  for index, family in traffic.families {
    invariant waits == waits_of(traffic, history, flight, index)
      and every wait in waits { wait >= 0 }

    if family.flight == flight { waits.push(history.departures[index] - family.arrives) }
  }

  var bags = List<Size>(), trips = List<Trip>()
  for index, bag in traffic.bags {
    invariant trips == trips_of(traffic, history, flight, index)
    invariant every each: Size {
      bags.has(each) == (each < index and traffic.has_bag_on(flight, each))
    }

    if traffic.families[bag.family].flight != flight { continue }
    bags.push(index)
    trips.push(history.trips[index])
  }

  blocked = blockages.blocked_time(carousel, traffic, history, bags)
  Summary {
    flight,
    families: waits.size,
    waits: describe(waits),
    bags: trips.size,
    stored: trips.count(trip => trip.stored is not none),
    lifted: trips.count(trip => trip.lift is not none),
    blocked,
    behind: blocked - trips.sum(trip => trip.entry.time - trip.offered),
  }
}

fn describe(waits: [Int]) -> Waits {
  require not waits.is_empty()
  claim if every wait in waits { wait >= 0 } { result.describes(waits) }

  ranked = waits.sorted()
  Waits {
    mean: (waits.sum() + waits.size / 2) / waits.size,
    median: percentile(ranked, 50),
    p95: percentile(ranked, 95),
    longest: percentile(ranked, 100),
  }
}

fn percentile(ranked: [Int], percent: Int) -> Int {
  ranked[(ranked.size * percent).ceil_div(100) - 1]
}
