// Sums up a run for each flight. Times are in seconds.

import ./journey { Journey }
import ./plan { Traffic }
import ./run { History }

// A family's wait lasts from when it gets to the carousel until it leaves.
pub data Waits {
  // This is rounded to the nearest second.
  mean: Int,
  // Half of the families waited no longer than this.
  median: Int,
  // Nor did 95% of them wait longer than this.
  p95: Int,
  longest: Int,
}

pub data Summary {
  flight: Int,
  families: Size,
  // How many of them never left, because of a gridlock.
  stranded: Size,
  // This is none if any were stranded, since leaving them out would flatter the flight.
  waits: Waits?,
  bags: Size,
  // How many of them a porter lifted off.
  lifted: Size,
  // How long its bags were ready at a chute and found no gap, added up over the chutes.
  blocked: Int,
}

// Returns the flights in the order that their first families are listed.
pub fn flights(traffic: Traffic) -> List<Int> {
  Set.of(traffic.families.map(family => family.flight)).keys()
}

pub fn summarize(traffic: Traffic, history: History, flight: Int) -> Summary {
  require traffic.families.any(family => family.flight == flight)
  claim result.flight == flight and is_honest(result, traffic, history)

  var waits = List<Int>(), stranded = 0
  for index, family in traffic.families {
    if family.flight != flight { continue }
    match history.departures[index] {
      some(left) => waits.push(left - family.arrives)
      none => stranded += 1
    }
  }

  var journeys = List<Journey>()
  for index, bag in traffic.bags {
    if traffic.families[bag.family].flight == flight { journeys.push(history.journeys[index]) }
  }

  Summary {
    flight,
    families: waits.size + stranded,
    stranded,
    waits: if stranded == 0 { describe(waits) } else { none },
    bags: journeys.size,
    lifted: journeys.count(steps => steps.lift is not none),
    blocked: journeys.sum(steps => blocked_time(steps, history.ended)),
  }
}

// A flight has waits exactly when all of its families left.
pub spec fn is_honest(summary: Summary, traffic: Traffic, history: History) -> Bool {
  (summary.waits is not none) == every index in 0..traffic.families.size {
    if traffic.families[index].flight == summary.flight {
      index < history.departures.size and history.departures[index] is not none
    }
  }
}

fn describe(waits: [Int]) -> Waits {
  require not waits.is_empty()

  ranked = waits.sorted()
  Waits {
    mean: (waits.sum() + waits.size / 2) / waits.size,
    median: percentile(ranked, 50),
    p95: percentile(ranked, 95),
    longest: percentile(ranked, 100),
  }
}

fn percentile(ranked: [Int], percent: Int) -> Int {
  ranked[(ranked.size * percent).ceil_div(100) - 1]
}

// A bag that never entered is counted until the run ended.
fn blocked_time(steps: Journey, ended: Int) -> Int {
  offered = steps.offered else return 0
  (steps.entry?.time else ended) - offered
}
