// Simulates a baggage carousel for an airport's planner. reclaim/plan.stet describes what goes in.

import ./reclaim/history { History }
import ./reclaim/blockages { Blockages }
import ./reclaim/plan { Carousel, Problem, Traffic }
import ./reclaim/run
import ./reclaim/sharing { Effect }
import ./reclaim/summary { Summary }
import ./reclaim/timeline { Sample }

pub data Report { history: History, flights: List<Summary>, timeline: List<Sample> }

// Runs all the traffic on one carousel, until every family has left. The same
// plan always gives the same report.
export fn simulate(carousel: Carousel, traffic: Traffic) -> Report fails Problem {
  claim terminates
  claim succeeds == plan.is_sound(carousel, traffic)
  claim if succeeds { result.history.follows_the_rules(carousel, traffic) }
  claim if succeeds {
    result.flights.map(each => each.flight) == summary.flights(traffic)
      and every each in result.flights { each.is_true_of(traffic, result.history) }
  }

  claim if succeeds {
    every each in result.flights {
      each.blocked == result.history.blocked_time(carousel, traffic, each.flight)
    }
  }

  history = run.run(carousel, traffic)
  flights = summarize_flights(carousel, traffic, history)
  Report { history, flights, timeline: timeline.samples(traffic, history) }
}

// Runs the flights together, and then each with the carousel to itself, and says how they differ.
export fn compare(carousel: Carousel, traffic: Traffic) -> List<Effect> fails Problem {
  claim terminates
  claim succeeds == plan.is_sound(carousel, traffic)
  claim if succeeds {
    every effect in result { effect.adds_up() }
  }

  // The shared figures are those that `simulate` gives for this plan.
  claim if succeeds and simulate(carousel, traffic) returns report {
    result.size == report.flights.size
      and every i, effect in result { effect.shared == report.flights[i] }
  }

  claim if succeeds {
    every effect in result {
      if fare_alone(carousel, traffic, effect.shared.flight) returns alone { effect.alone == alone }
    }
  }

  together = run.run(carousel, traffic)
  summarize_flights(carousel, traffic, together)
    .map(shared => sharing.effect(fare_alone(carousel, traffic, shared.flight), shared))
}

fn summarize_flights(carousel: Carousel, traffic: Traffic, history: History) -> List<Summary> {
  proved require history.waits_for_arrivals(traffic) and history.accounts_for_every_bag(traffic)

  blockages = Blockages(carousel, traffic, history)
  summary.flights(traffic)
    .map(flight => summary.summarize(carousel, traffic, history, blockages, flight))
}

fn fare_alone(carousel: Carousel, traffic: Traffic, flight: Int) -> Summary fails Problem {
  claim if plan.is_sound(carousel, traffic) { succeeds }

  // These figures are true of what `simulate` gives for just the flight's families and bags.
  claim if succeeds { result.flight == flight }
  claim if succeeds
      and sharing.only(traffic, flight) returns only
      and simulate(carousel, only) returns report {
    result.is_true_of(only, report.history)
      and result.blocked == report.history.blocked_time(carousel, only, flight)
  }

  own = sharing.only(traffic, flight)
  history = run.run(carousel, own)
  summary.summarize(carousel, own, history, Blockages(carousel, own, history), flight)
}

// Says why a plan was refused. A caller in C or Go has no other way to get this text.
export fn explain(problem: Problem) -> Text { "{problem}" }
