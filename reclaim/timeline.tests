import ./plan { Carousel }
import ./run
import ./samples as plans { bag, cart, family, small_carousel }

test "the timeline shows a belt that's full of unclaimed bags, and then empties" {
  bags = List.filled(10, bag(0)) + [bag(1)]
  traffic = Traffic { families: [family(100), family(0)], carts: [cart(0)], bags }
  timeline = samples(traffic, run.run(small_carousel(), traffic))
  expect timeline[1] == Sample {
    time: 60,
    on_carts: 1,
    in_store: 0,
    on_belt: 10,
    on_floor: 0,
    collected: 0,
    unclaimed: 10,
    blocked_chutes: 1,
    waiting: 1,
    waiting_for_feed: 1,
  }

  expect timeline.last() is some(last) and last.collected == 11 and last.waiting == 0
}

test "each sample matches a count of the bags and families at that time" (seed: Int) {
  expect_true_counts(plans.crowded_plan(seed))
}

test "each sample matches such a count when there's a store" (seed: Int) {
  expect_true_counts(plans.plan_with_store(seed))
}

fn expect_true_counts(sampled: (Carousel, Traffic)) {
  (carousel, traffic) = sampled
  history = run.run(carousel, traffic)
  timeline = samples(traffic, history)
  expect timeline.last() is some(last) and history.ended <= last.time < history.ended + 60

  for minute, sample in timeline {
    now = minute * 60
    var counted = Sample {
      time: now,
      on_carts: 0,
      in_store: 0,
      on_belt: 0,
      on_floor: 0,
      collected: 0,
      unclaimed: 0,
      blocked_chutes: 0,
      waiting: 0,
      waiting_for_feed: 0,
    }

    var unfed = Set<Int>()
    for index, trip in history.trips {
      owner = traffic.bags[index].family
      if trip.pickup.time <= now {
        counted.collected += 1
      } else if trip.lift is some(lift) and lift.time <= now {
        counted.on_floor += 1
      } else if trip.entry.time <= now {
        counted.on_belt += 1
        if traffic.families[owner].arrives > now { counted.unclaimed += 1 }
      } else {
        is_stored = trip.stored is some(stored) and stored <= now
        if is_stored { counted.in_store += 1 } else { counted.on_carts += 1 }
        unfed.add(owner)
        if trip.offered <= now { counted.blocked_chutes += 1 }
      }
    }

    for index, party in traffic.families {
      if party.arrives > now or history.departures[index] <= now { continue }
      counted.waiting += 1
      if unfed.has(index) { counted.waiting_for_feed += 1 }
    }

    expect sample == counted
  }
}
