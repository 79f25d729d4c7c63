// Works the chutes. At its turn, a chute takes its next bag and either stores it or offers it to
// the belt. One that finds no gap is stuck, and blocks the chute.

part of run

type Chute {
  position: Position,
  // The bags on its carts, in order. A stored bag comes back at the front when its turn comes.
  queue: Deque<Size>,
  // Its other stored bags.
  held: Heap<Held> = Heap(),
  busy_until: Int = 0,
}

fn Chute.is_done(self) -> Bool { @queue.is_empty() and @held.is_empty() }

fn loaded_chutes(carousel: Carousel, traffic: Traffic) -> List<Chute> {
  proved require plan.is_sound(carousel, traffic)
  claim queues_the_carts(carousel, traffic, result, List.filled(traffic.bags.size, Journey {}))
  claim every chute in result { chute.busy_until == 0 and chute.held.is_empty() }

  var chutes = carousel.chutes.map(position => Chute { position, queue: Deque() })
  order = unloading_order(traffic)
  for at, bag in order {
    invariant every index, chute in chutes {
      chute.position == carousel.chutes[index]
        and chute.held.is_empty()
        and chute.busy_until == 0
        and has_no_repeats(chute.queue.items())
        and every queued in chute.queue.items() {
          order[..at].has(queued) and cart_of(traffic, queued).chute == index
        }
    }

    invariant every done in order[..at] {
      chutes[cart_of(traffic, done).chute].queue.items().has(done)
    }

    chutes[cart_of(traffic, bag).chute].queue.push_back(bag)
  }

  chutes
}

// Carts go in order of arrival, and ties in the order that they're listed.
fn unloading_order(traffic: Traffic) -> List<Size> {
  claim has_no_repeats(result) and (every bag in result { bag < traffic.bags.size })
  claim every bag in 0..traffic.bags.size { result.has(bag) }

  indexes(traffic.bags.size)
    .sorted_by(bag => (cart_of(traffic, bag).arrives, traffic.bags[bag].cart))
}

fn Run.feed_bags(edit self) {
  claim never panics
  claim every chute in 0..@chutes.size { @has_no_gap_at(chute) }
  claim @has_moved_since(old self) or @is_still_since(old self)
  claim if @has_rested_since(old self) and (old self).has_none(:on_belt) {
    @has_none(:on_cart) and @has_none(:in_store)
  }

  claim if @has_rested_since(old self) { @have_all_offered() }

  for index in 0..@chutes.size {
    invariant if @has_rested_since(old self) {
      every done in 0..index { @has_offered(done) }
    }

    invariant every done in 0..index { @has_no_gap_at(done) }
    invariant @has_moved_since(old self) or @is_still_since(old self)
    invariant if @has_rested_since(old self) and (old self).has_none(:on_belt) {
      every done in 0..index { @chutes[done].is_done() }
    }

    if not @chutes[index].is_done() { @take_turn(index) }
  }

  proof all_entered(self)
}

// A chute handles at most one bag a second.
fn Run.take_turn(edit self, index: Size) {
  proved require index < @chutes.size
  claim never panics
  claim @has_no_gap_at(index)
  claim every chute in 0..@chutes.size {
    if (old self).has_no_gap_at(chute) { @has_no_gap_at(chute) }
  }

  claim @has_moved_since(old self) or @is_still_since(old self)
  claim if @has_rested_since(old self) and (old self).has_none(:on_belt) {
    @chutes[index].is_done()
  }

  claim if @has_rested_since(old self) { @has_offered(index) }

  claim every other in 0..@chutes.size {
    other == index or identical(@chutes[other], (old @chutes)[other])
  }

  if @hall.now < @chutes[index].busy_until { return }
  @fetch_bag(index)
  bag = @chutes[index].queue.first() else return
  if @hall.now < cart_of(@traffic, bag).arrives { return }
  if not @store_bag(index, bag) { @feed_bag(index, bag) }
}

// Whether a chute is free, and this bag is first in line on a cart that has arrived.
spec fn Run.is_turn_of(self, index: Size, bag: Size) -> Bool {
  @chutes.get(index) is some(chute)
    and chute.busy_until <= @hall.now
    and chute.queue.items().first() == bag
    and @traffic.cart_of(bag) is some(cart)
    and cart.arrives <= @hall.now
}

// Offers the belt the bag whose turn it is.
fn Run.feed_bag(edit self, index: Size, bag: Size) {
  proved require @is_turn_of(index, bag) and @cannot_store(bag)
  claim never panics
  claim @has_no_gap_at(index)
  claim every chute in 0..@chutes.size {
    if (old self).has_no_gap_at(chute) { @has_no_gap_at(chute) }
  }

  claim @has_moved_since(old self)
    or (@is_still_since(old self) and @has_offered(index) and not (old self).has_none(:on_belt))

  edit chute = @chutes[index]
  if @hall.feed(bag, edge.passing_point(@carousel, @hall.now, chute.position)) {
    _ = chute.queue.pop_front()
    chute.busy_until = @hall.now + cart_of(@traffic, bag).feed_time

    owner = @traffic.bags[bag].family
    @crowd.wake(owner)
    if @hall.journeys[bag].stored is none {
      count_off(edit @to_unload, edit @crowd, @traffic.families, @traffic.families[owner].flight)
    }

    proof still_waiting(old self, @crowd.dormant, @to_unload, @hall.journeys, bag)
  }

  proof counts_after_turn(@traffic, old @hall.journeys, @hall.journeys, bag)
  proof still_holding(old self, @chutes, @hall.journeys, index, bag)
}

// Each bag that's still on a cart is queued once, at its cart's chute. No bag that has entered is.
spec fn queues_the_carts(
  carousel: Carousel,
  traffic: Traffic,
  chutes: [Chute],
  journeys: [Journey],
) -> Bool {
  opaque

  chutes.size == carousel.chutes.size
    and (every index, chute in chutes {
      chute.position == carousel.chutes[index]
        and has_no_repeats(chute.queue.items())
        and every bag in chute.queue.items() {
          bag < journeys.size and journeys[bag].entry is none and chute_of(traffic, bag) == index
        }
    })
    and every bag, steps in journeys {
      steps.place() != :on_cart
        or (chutes.get(chute_of(traffic, bag)) is some(chute) and chute.queue.items().has(bag))
    }
}

proof fn all_entered(state: Run) {
  claim if every chute in 0..state.chutes.size { state.chutes[chute].is_done() } {
    state.has_none(:on_cart) and state.has_none(:in_store)
  }
}

// A bag that has been offered either entered at its chute, or is still first in line there.
spec fn offered_at_chutes(
  carousel: Carousel,
  traffic: Traffic,
  chutes: [Chute],
  journeys: [Journey],
  now: Int,
) -> Bool {
  opaque

  every bag, steps in journeys {
    if steps.offered is some(offered) {
      traffic.bags.get(bag) is some(piece)
        and traffic.carts.get(piece.cart) is some(cart)
        and cart.arrives <= offered
        and if steps.entry is some(entry) {
          history.is_at_chute(carousel, cart.chute, entry.time, entry.spot.start)
        } else {
          chutes.get(cart.chute) is some(chute)
            and chute.queue.items().first() is some(first)
            and first == bag
            and chute.busy_until <= now
        }
    }
  }
}

// No bag has had a gap in any second before `until` in which it was blocked.
spec fn blocked_for_cause(
  carousel: Carousel,
  traffic: Traffic,
  journeys: [Journey],
  until: Int,
) -> Bool {
  opaque

  every bag, steps in journeys {
    if steps.offered is some(offered) {
      every time in offered..(steps.entry?.time else until) {
        had_no_gap(carousel, traffic, journeys, bag, time)
      }
    }
  }
}

// If a bag is blocked at this chute, it has no gap in this second.
spec fn Run.has_no_gap_at(self, chute: Int) -> Bool {
  every bag, steps in @hall.journeys {
    if steps.offered is not none and steps.entry is none and chute_of(@traffic, bag) == chute {
      had_no_gap(@carousel, @traffic, @hall.journeys, bag, @hall.now)
    }
  }
}

spec fn had_no_gap(
  carousel: Carousel,
  traffic: Traffic,
  journeys: [Journey],
  bag: Int,
  time: Int,
) -> Bool {
  every start: Position {
    if history.is_at_chute(carousel, chute_of(traffic, bag), time, start)
        and traffic.bags.get(bag) is some(piece) {
      any other in 0..journeys.size {
        lay_on(journeys[other], ring.Arc { start, length: piece.length }, time, carousel.length)
      }
    }
  }
}

// Whether a bag lay on any of this part of the belt, as the second `time` ended.
spec fn lay_on(steps: Journey, part: ring.Arc, time: Int, length: ring.Centimeters) -> Bool {
  steps.entry is some(entry)
    and entry.time <= time
    and ring.overlap(entry.spot, part, length)
    and if steps.removed() is some(removed) { time < removed }
}

proof fn still_blocked_for_cause(state: Run) {
  require every chute in 0..state.chutes.size { state.has_no_gap_at(chute) }
  claim blocked_for_cause(state.carousel, state.traffic, state.hall.journeys, state.hall.now + 1)

  prove every bag in 0..state.hall.journeys.size {
    state.has_no_gap_at(chute_of(state.traffic, bag))
  }
}
