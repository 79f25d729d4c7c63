// Simulates a baggage carousel for an airport's planner. reclaim/plan.stet describes what goes in.

import ./reclaim/history { History }
import ./reclaim/plan { Carousel, Problem, Traffic }
import ./reclaim/run
import ./reclaim/sharing { Effect }
import ./reclaim/summary { Summary }
import ./reclaim/timeline { Sample }

pub data Report { history: History, flights: List<Summary>, timeline: List<Sample> }

// Runs all the traffic on one carousel, until every family has left. The same
// plan always gives the same report.
export fn simulate(carousel: Carousel, traffic: Traffic) -> Report fails Problem {
  claim terminates
  claim succeeds == plan.is_sound(carousel, traffic)
  claim if succeeds { result.history.accounts_for_every_bag(traffic) }
  claim if succeeds { result.history.reunites_every_bag(traffic) }
  claim if succeeds { result.history.waits_for_arrivals(traffic) }
  claim if succeeds { result.history.keeps_families_apart(carousel, traffic) }
  claim if succeeds { result.history.grabs_within_reach(carousel, traffic) }
  claim if succeeds { result.history.lifts_only_overdue_bags(carousel, traffic) }
  claim if succeeds { result.history.keeps_bags_apart(carousel, traffic) }
  claim if succeeds {
    result.flights.map(each => each.flight) == summary.flights(traffic)
      and every each in result.flights { each.is_true_of(traffic, result.history) }
  }

  history = run.run(carousel, traffic)
  flights = summary.flights(traffic).map(flight => summary.summarize(traffic, history, flight))
  Report { history, flights, timeline: timeline.samples(traffic, history) }
}

// Runs the flights together, and then each with the carousel to itself, and says how they differ.
export fn compare(carousel: Carousel, traffic: Traffic) -> List<Effect> fails Problem {
  claim terminates

  together = run.run(carousel, traffic)
  summary.flights(traffic).map(flight => {
    own = sharing.only(traffic, flight)
    alone = summary.summarize(own, run.run(carousel, own), flight)
    sharing.effect(alone, summary.summarize(traffic, together, flight))
  })
}

// Says why a plan was refused. A caller in C or Go has no other way to get this text.
export fn explain(problem: Problem) -> Text { "{problem}" }
