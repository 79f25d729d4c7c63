// Finds the seconds in which nothing can happen, so that a run can skip them. A flight that's run
// by itself may wait weeks for its landing, and weeks more for an owner who comes late.
//
// If a step is given anything new to do, this has to know when that could next be.

part of run

// How many of the seconds after this one have no arrival, and nothing for a family, a chute or a
// porter to do. It looks no further than the plan's last arrival.
fn Run.quiet_seconds(self) -> Size {
  claim never panics
  claim result == 0 or @hall.now + result < plan.max_seconds
  claim result == 0 or every bag in 0..@hall.journeys.size { not @is_stuck(bag) }

  // A dormant family can only be woken by a chute.
  if not @crowd.active.is_empty() { return 0 }
  newcomer = @expected.first() else return 0

  next_second = @hall.now + 1
  var until: Int = @traffic.families[newcomer].arrives
  for index in 0..@chutes.size {
    invariant until <= plan.max_seconds
    invariant every bag in 0..@hall.journeys.size {
      not @is_stuck(bag) or chute_of(@traffic, bag) >= index
    }

    if @chutes[index].is_done() { continue }
    if @next_turn(index) is some(turn) { until = min(until, turn) }
    if until <= next_second { return 0 }
  }

  if @next_lift() is some(lift) { until = min(until, lift) }
  max(until - next_second, 0)
}

// The soonest that a chute could handle a bag. That's in the past if one is stuck there.
fn Run.next_turn(self, index: Size) -> Int? {
  proved require index < @chutes.size
  claim never panics

  chute = @chutes[index]
  arrives = chute.queue.first().map(bag => Int(cart_of(@traffic, bag).arrives))
  due = chute.held.peek()?.due
  ready = if arrives is some(a) and due is some(b) { min(a, b) } else { try (arrives else due) }
  max(ready, chute.busy_until)
}

// The soonest that a porter could lift a bag that's on the belt.
fn Run.next_lift(self) -> Int? {
  claim never panics

  entered = try @hall.earliest_entry()
  indexes(@carousel.porters.size)
    .map(at => max(entered + ride_time(@carousel, @carousel.porters[at]), @porter_busy_until[at]))
    .min()
}
