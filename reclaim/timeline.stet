// Shows how the hall filled and emptied, a minute at a time.

import ./history { History }
import ./plan { Traffic }

// The hall as it was at the end of one second. The first five counts add up to all the bags.
pub data Sample {
  time: Int,
  on_carts: Int,
  // The bags that have been stored and have yet to enter the belt.
  in_store: Int,
  on_belt: Int,
  on_floor: Int,
  collected: Int,
  // The bags on the belt whose families haven't arrived.
  unclaimed: Int,
  blocked_chutes: Int,
  // The families in the hall.
  waiting: Int,
  // Those of them with a bag that has yet to enter the belt.
  waiting_for_feed: Int,
}

// Returns a sample for each minute from time 0, up to the first that shows how the run ended.
pub fn samples(traffic: Traffic, history: History) -> List<Sample> {
  var on_carts = Periods {}, in_store = Periods {}, on_belt = Periods {}, on_floor = Periods {}
  var collected = Periods {}, unclaimed = Periods {}, blocked = Periods {}
  var last_entries = List.filled(traffic.families.size, 0)
  last_minute = minute_of(history.ended)

  for index, trip in history.trips {
    owner = traffic.bags[index].family
    entered = trip.entry.time
    on_carts.add(0, trip.unloaded())
    in_store.add(trip.unloaded(), entered)
    on_belt.add(entered, trip.removed())
    on_floor.add(trip.removed(), trip.pickup.time)
    collected.add(trip.pickup.time, (last_minute + 1) * 60)
    unclaimed.add(entered, min(trip.removed(), traffic.families[owner].arrives))
    blocked.add(trip.offered, entered)
    last_entries[owner] = max(last_entries[owner], entered)
  }

  var waiting = Periods {}, waiting_for_feed = Periods {}
  for index, family in traffic.families {
    waiting.add(family.arrives, history.departures[index])
    waiting_for_feed.add(family.arrives, last_entries[index])
  }

  var timeline = List<Sample>()
  for minute in 0..=last_minute {
    timeline.push(Sample {
      time: minute * 60,
      on_carts: on_carts.advance(minute),
      in_store: in_store.advance(minute),
      on_belt: on_belt.advance(minute),
      on_floor: on_floor.advance(minute),
      collected: collected.advance(minute),
      unclaimed: unclaimed.advance(minute),
      blocked_chutes: blocked.advance(minute),
      waiting: waiting.advance(minute),
      waiting_for_feed: waiting_for_feed.advance(minute),
    })
  }

  timeline
}

// The first minute whose sample shows something that happened at `time`.
fn minute_of(time: Int) -> Int { time.ceil_div(60) }

// Counts the periods that are under way, from how that number changes in each minute.
type Periods { changes: Map<Int, Int> = Map(), under_way: Int = 0 }

// Adds the period that begins at `from` and is over at `until`, unless that's empty.
fn Periods.add(edit self, from: Int, until: Int) {
  if from >= until { return }
  @changes.get_or_insert(minute_of(from), 0) += 1
  @changes.get_or_insert(minute_of(until), 0) -= 1
}

// Returns the count for a minute. Call it once for each minute, in order.
fn Periods.advance(edit self, minute: Int) -> Int {
  if @changes.get(minute) is some(change) { @under_way += change }
  @under_way
}
