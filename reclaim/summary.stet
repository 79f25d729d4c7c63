// Sums up a run for each flight. Times are in seconds.

import ./history { History, Trip }
import ./plan { Traffic }

// A family's wait lasts from when it gets to the carousel until it leaves.
pub data Waits {
  // This is rounded to the nearest second.
  mean: Int,
  // Half of the families waited no longer than this.
  median: Int,
  // Nor did 95% of them wait longer than this.
  p95: Int,
  longest: Int,
}

pub data Summary {
  flight: Int,
  families: Size,
  waits: Waits,
  bags: Size,
  // How many of them a porter lifted off.
  lifted: Size,
  // How long its bags were ready at a chute and found no gap, added up over the chutes.
  blocked: Int,
}

// Returns the flights in the order that their first families are listed.
pub fn flights(traffic: Traffic) -> List<Int> {
  Set.of(traffic.families.map(family => family.flight)).keys()
}

pub fn summarize(traffic: Traffic, history: History, flight: Int) -> Summary {
  require traffic.families.any(family => family.flight == flight)

  var waits = List<Int>()
  for index, family in traffic.families {
    if family.flight == flight { waits.push(history.departures[index] - family.arrives) }
  }

  var trips = List<Trip>()
  for index, bag in traffic.bags {
    if traffic.families[bag.family].flight == flight { trips.push(history.trips[index]) }
  }

  Summary {
    flight,
    families: waits.size,
    waits: describe(waits),
    bags: trips.size,
    lifted: trips.count(trip => trip.lift is not none),
    blocked: trips.sum(trip => trip.entry.time - trip.offered),
  }
}

fn describe(waits: [Int]) -> Waits {
  require not waits.is_empty()

  ranked = waits.sorted()
  Waits {
    mean: (waits.sum() + waits.size / 2) / waits.size,
    median: percentile(ranked, 50),
    p95: percentile(ranked, 95),
    longest: percentile(ranked, 100),
  }
}

fn percentile(ranked: [Int], percent: Int) -> Int {
  ranked[(ranked.size * percent).ceil_div(100) - 1]
}
