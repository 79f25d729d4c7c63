// What counts as a flight's blocked time.

import /carousel { compare, simulate }
import ./plan { Cart }
import ./ring { Position }
import ./samples { bag, brisk_family, cart, jammed, small_carousel }

fn blocked_and_behind(traffic: Traffic, chutes: List<Position> = [0]) -> List<(Int, Int)> {
  report = simulate(Carousel { ..small_carousel(), chutes }, traffic)
  report.flights.map(each => (each.blocked, each.behind))
}

test "a flight is blocked while its cart stands behind another's stuck bag" {
  report = simulate(small_carousel(), jammed())
  expect report.history.trips[10].offered == 20 and report.history.trips[10].entry.time == 3616
  expect blocked_and_behind(jammed()) == [(3596, 0), (3556, 3556)]

  effects = compare(small_carousel(), jammed())
  expect effects.map(each => (each.extra.blocked, each.alone.behind)) == [(14, 0), (3556, 0)]
}

test "a cart that comes after the jam isn't blocked" {
  traffic = Traffic { ..jammed(), carts: [cart(0), cart(4000)] }
  expect blocked_and_behind(traffic) == [(3596, 0), (0, 0)]
}

test "a flight isn't behind a bag that's stuck at another chute" {
  traffic = Traffic { ..jammed(), carts: [cart(0), cart(60, chute: 1)] }
  expect blocked_and_behind(traffic, [0, 500]) == [(3582, 0), (3550, 0)]
}

test "a second counts once for each flight, however its bags are spread over the carts" {
  var traffic = jammed()
  traffic.families.push(brisk_family(60, 3))
  traffic.bags.extend([bag(1, on_cart: 1), bag(2)])
  expect simulate(small_carousel(), traffic).history.trips[10].entry.time == 3614
  expect blocked_and_behind(traffic) == [(3594, 0), (3554, 3554), (3594, 3594)]
}

test "waiting for a turn at a chute that isn't blocked doesn't count" {
  var traffic = Traffic { ..jammed(), bags: List.filled(5, bag(0)) + [bag(1, on_cart: 1)] }
  traffic.carts[0].feed_time = 22
  expect simulate(small_carousel(), traffic).history.trips[5].entry.time == 110
  expect blocked_and_behind(traffic) == [(0, 0), (0, 0)]
}

test "sharing lowers blocked time if the owners come while their cart waits its turn" {
  var traffic = jammed()
  traffic.carts = [cart(1), Cart { ..cart(0), feed_time: 3600 }]
  first = compare(small_carousel(), traffic)[0]
  expect first.alone.blocked > 3500 and first.shared.blocked == 0
}
