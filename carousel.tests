import ./reclaim/model
import ./reclaim/plan { Cart, Family, Seconds }
import ./reclaim/ring { Position }
import ./reclaim/samples { bag, cart, family, small_carousel }
import ./reclaim/sharing { Extra }

test "the flights' summaries account for every family and bag" (seed: Int) {
  (carousel, traffic) = samples.crowded_plan(seed)
  report = simulate(carousel, traffic)
  expect report.flights.sum(flight => flight.families) == traffic.families.size
  expect report.flights.sum(flight => flight.bags) == traffic.bags.size
}

// Flight 1's bags fill the belt while its family is at passport control. Flight 2's family is
// waiting for a cart that comes in second 40.
fn two_flights() -> Traffic {
  Traffic {
    families: [family(100), family(0, flight: 2)],
    carts: [cart(0), cart(40)],
    bags: List.filled(10, bag(0)) + [bag(1, on_cart: 1)],
  }
}

test "a flight pays for another's unclaimed bags" {
  second = compare(small_carousel(), two_flights())[1]
  expect second.alone.waits.longest == 41 and second.alone.blocked == 0
  expect second.extra == Extra { mean_wait: 76, longest_wait: 76, blocked: 76 }
}

fn brisk_family(arrives: Seconds, flight: Int) -> Family {
  Family { ..family(arrives, flight: flight), grab_time: 0 }
}

// Flight 1's last bag is stuck at the chute until its family comes, after an hour. Flight 2's cart
// stands behind it from second 60.
fn jammed() -> Traffic {
  Traffic {
    families: [brisk_family(3600, 1), brisk_family(60, 2)],
    carts: [cart(0), cart(60)],
    bags: List.filled(11, bag(0)) + [bag(1, on_cart: 1)],
  }
}

fn blocked_and_behind(traffic: Traffic, chutes: List<Position> = [0]) -> List<(Int, Int)> {
  report = simulate(Carousel { ..small_carousel(), chutes }, traffic)
  report.flights.map(each => (each.blocked, each.behind))
}

test "a flight is blocked while its cart stands behind another's stuck bag" {
  report = simulate(small_carousel(), jammed())
  expect report.history.trips[10].offered == 20 and report.history.trips[10].entry.time == 3616
  expect blocked_and_behind(jammed()) == [(3596, 0), (3556, 3556)]

  effects = compare(small_carousel(), jammed())
  expect effects.map(each => (each.extra.blocked, each.alone.behind)) == [(14, 0), (3556, 0)]
}

test "a cart that comes after the jam isn't blocked" {
  traffic = Traffic { ..jammed(), carts: [cart(0), cart(4000)] }
  expect blocked_and_behind(traffic) == [(3596, 0), (0, 0)]
}

test "a flight isn't behind a bag that's stuck at another chute" {
  traffic = Traffic { ..jammed(), carts: [cart(0), cart(60, chute: 1)] }
  expect blocked_and_behind(traffic, [0, 500]) == [(3582, 0), (3550, 0)]
}

test "a second counts once for each flight, however its bags are spread over the carts" {
  var traffic = jammed()
  traffic.families.push(brisk_family(60, 3))
  traffic.bags.extend([bag(1, on_cart: 1), bag(2)])
  expect simulate(small_carousel(), traffic).history.trips[10].entry.time == 3614
  expect blocked_and_behind(traffic) == [(3594, 0), (3554, 3554), (3594, 3594)]
}

test "waiting for a turn at a chute that isn't blocked doesn't count" {
  var traffic = Traffic { ..jammed(), bags: List.filled(5, bag(0)) + [bag(1, on_cart: 1)] }
  traffic.carts[0].feed_time = 22
  expect simulate(small_carousel(), traffic).history.trips[5].entry.time == 110
  expect blocked_and_behind(traffic) == [(0, 0), (0, 0)]
}

test "sharing lowers blocked time if the owners come while their cart waits its turn" {
  var traffic = jammed()
  traffic.carts = [cart(1), Cart { ..cart(0), feed_time: 3600 }]
  first = compare(small_carousel(), traffic)[0]
  expect first.alone.blocked > 3500 and first.shared.blocked == 0
}

// Returns whether sharing made a difference to any flight.
fn expect_figures_of_model(seed: Int) -> Bool {
  (carousel, traffic) = samples.crowded_plan(seed)
  var flights = List<Int>()
  for party in traffic.families { _ = flights.push_unique(party.flight) }

  expected = flights.map(flight => {
    alone = model.fares(carousel, traffic, flight, is_alone: true)
    shared = model.fares(carousel, traffic, flight, is_alone: false)
    extra = Extra {
      mean_wait: shared.waits.mean - alone.waits.mean,
      longest_wait: shared.waits.longest - alone.waits.longest,
      blocked: shared.blocked - alone.blocked,
    }

    Effect { alone, shared, extra }
  })

  expect compare(carousel, traffic) == expected
  expect simulate(carousel, traffic).flights == expected.map(effect => effect.shared)
  expected.any(effect => effect.alone != effect.shared)
}

test "each flight's figures, alone and shared, are the model's" (seed: Int) {
  _ = expect_figures_of_model(seed)
}

test "the figures are the model's on plans where sharing does and doesn't matter" {
  expect 30 <= List<Int>.filled_by(100, seed => seed).count(expect_figures_of_model) <= 90
}

test "a flight that shares with nobody pays nothing" (seed: Int) {
  (carousel, mixed) = samples.crowded_plan(seed)
  traffic = Traffic { ..mixed, families: mixed.families.map(each => Family { ..each, flight: 7 }) }
  effects = compare(carousel, traffic)
  expect effects.size == 1 and effects[0].alone == effects[0].shared
}

test "both calls refuse a plan that doesn't fit together" {
  traffic = Traffic { ..two_flights(), bags: [bag(2)] }
  expect simulate(small_carousel(), traffic) fails :unknown_family(0)
  expect compare(small_carousel(), traffic) fails :unknown_family(0)
}
