// Which bags are stored, when they come back, and how large a store has to be.

import /carousel { Report, compare, simulate }
import ../plan { Capacity, Cart, Seconds, Store }
import ../readings { entry_times }
import ../ring { Centimeters }
import ../samples { bag, brisk_family, cart, jammed, small_carousel }
import ../timeline { Sample }

fn with_store(capacity: Capacity = 20, chutes: List<Position> = [0]) -> Carousel {
  Carousel { ..small_carousel(), chutes, store: Store { capacity, notice: 60, fetch_time: 30 } }
}

// Flight 1's family is called in second 10, when its cart is half unloaded.
fn called_early() -> Traffic {
  Traffic { ..jammed(), families: [brisk_family(70, 1), brisk_family(60, 2)] }
}

// Two flights have a bag each, at chutes of their own. The first bag is due in second 3570.
fn rivals(second_cart: Seconds, length: Centimeters = 100) -> Traffic {
  Traffic {
    families: [brisk_family(3600, 1), brisk_family(4000, 2)],
    carts: [cart(0), cart(second_cart, chute: 1)],
    bags: [bag(0), bag(1, length, on_cart: 1)],
  }
}

fn stored_times(report: Report) -> List<Int?> { report.history.trips.map(trip => trip.stored) }

fn offered_and_entered(report: Report, index: Size) -> (Int, Int) {
  trip = report.history.trips[index]
  (trip.offered, trip.entry.time)
}

fn stored_blocked_and_behind(report: Report) -> List<(Int, Int, Int)> {
  report.flights.map(each => (Int(each.stored), each.blocked, each.behind))
}

test "a store keeps unclaimed bags off the belt until they're due" {
  report = simulate(with_store(), jammed())
  expect stored_times(report) == [0, 2, 4, 6, 8, 10, 12, 14, 16, 18, 20, none]
  expect entry_times(report.history) == List<Int>.filled_by(10, at => 3570 + 2 * at) + [3604, 60]
  expect offered_and_entered(report, 10) == (3590, 3604)
  expect report.history.departures == [3616, 61] and report.history.store_peak == 11
  expect stored_blocked_and_behind(report) == [(11, 14, 0), (0, 0, 0)]
  expect simulate(with_store(11), jammed()) == report
}

test "no bag is stored from the second that its family is called" {
  report = simulate(with_store(), called_early())
  expect stored_times(report) == [0, 2, 4, 6, 8, none, none, none, none, none, none, none]
  expect offered_and_entered(report, 5) == (10, 10) and offered_and_entered(report, 0) == (40, 42)
  expect offered_and_entered(report, 4) == (50, 86) and entry_times(report.history)[11] == 88
  expect stored_blocked_and_behind(report) == [(5, 38, 0), (0, 26, 26)]
}

test "the last room goes to the first chute, and is free the second after its bag enters" {
  (arrives, stored, entered) = each((0, none, 0), (3570, none, 3570), (3571, some(3571), 3970))
  report = simulate(with_store(1, [0, 500]), rivals(arrives))
  expect stored_times(report) == [0, stored] and entry_times(report.history)[1] == entered
  expect report.history.store_peak == 1
}

test "a bag that has been offered isn't stored when room appears" {
  report = simulate(with_store(1, [0, 500]), rivals(3570, length: 1000))
  expect stored_times(report) == [0, none] and offered_and_entered(report, 1) == (3570, 3610)
  expect stored_blocked_and_behind(report)[1] == (0, 40, 0)
}

test "a flight alone has the whole store" {
  second = compare(with_store(1, [0, 500]), rivals(0))[1]
  expect second.alone.stored == 1 and second.shared.stored == 0
}

test "a due bag can't pass one that has been offered" {
  report = simulate(with_store(1), jammed())
  expect stored_times(report) == [some(0)] + List<Int?>.filled(11, none)
  expect offered_and_entered(report, 11) == (60, 3616)
  expect offered_and_entered(report, 0) == (3618, 3618)
  expect report.history.departures == [3620, 3617]
  expect stored_blocked_and_behind(report) == [(1, 46, 46), (0, 3556, 0)]
}

test "due bags go before a half-unloaded cart, earliest first, at their own cart's pace" {
  traffic = Traffic {
    families: [brisk_family(101, 1), brisk_family(100, 1), brisk_family(0, 1)],
    carts: [cart(0), Cart { ..cart(68), feed_time: 5 }],
    bags: [bag(0), bag(1), bag(1), bag(2, on_cart: 1), bag(2, on_cart: 1)],
  }

  report = simulate(with_store(), traffic)
  expect stored_times(report) == [0, 2, 4, none, none]
  expect entry_times(report.history) == [77, 73, 75, 68, 79]
  expect report.flights[0].blocked == 0 and report.history.departures == [102, 115, 80]
}

test "a slow fetch costs a wait, but no blocked time" {
  store = Store { capacity: 5, notice: 60, fetch_time: 200 }
  families = [brisk_family(2_678_400, 1), brisk_family(60, 1)]
  traffic = Traffic { families, carts: [cart(0)], bags: [bag(0), bag(1)] }
  report = simulate(Carousel { ..small_carousel(), store }, traffic)
  expect stored_times(report) == [0, none] and entry_times(report.history) == [2_678_540, 2]
  expect report.history.trips[0].offered == 2_678_540
  expect report.history.departures == [2_678_541, 62]
  expect report.flights[0].blocked == 0 and report.history.store_peak == 1
}

test "a family whose bag wasn't loaded leaves when its flight's last bag is stored" {
  var traffic = jammed()
  traffic.families.push(Family { ..brisk_family(5, 1), has_missing_bag: true })
  expect simulate(with_store(), traffic).history.departures[2] == 20
  expect simulate(with_store(0), traffic).history.departures[2] == 3614
}

test "the timeline counts stored bags apart, and their family as waiting for the feed" {
  minutes = simulate(with_store(), jammed()).timeline
  expect minutes[1] is Sample { time: 60, on_carts: 0, in_store: 11, on_belt: 1, .. }
  expect minutes[60] is Sample { time: 3600, in_store: 1, on_belt: 10, collected: 1, .. }
  expect minutes[60].blocked_chutes == 1 and minutes[60].waiting_for_feed == 1
}

test "a store with no room changes nothing" {
  report = simulate(with_store(0), jammed())
  expect report.history.departures == [3618, 3619] and report.history.store_peak == 0
  expect report == simulate(small_carousel(), jammed())
}

test "with no room, a store's notice and fetch time make no difference" (seed: Int) {
  (carousel, traffic) = samples.plan_with_store(seed)
  roomless = Carousel { ..carousel, store: Store { ..carousel.store, capacity: 0 } }
  expect simulate(roomless, traffic) == simulate(Carousel { ..carousel, store: Store {} }, traffic)
}

test "a store that's just as large as its peak gives the same report" (seed: Int) {
  (carousel, traffic) = samples.plan_with_store(seed)
  report = simulate(carousel, traffic)
  store = Store { ..carousel.store, capacity: report.history.store_peak }
  expect simulate(Carousel { ..carousel, store }, traffic) == report
}
