// Stores bags whose families haven't been called, and fetches them when they're due. The Hall
// counts the store's room, and each chute holds the stored bags that will go to the belt by it.

part of run

type Held { due: Int, bag: Size }

fn is_due_before(a: Held, b: Held) -> Bool { (a.due, a.bag) < (b.due, b.bag) }

// Stores the bag whose turn it is, if its family hasn't been called and there's room.
fn Run.store_bag(edit self, index: Size, bag: Size) -> Bool {
  proved require @is_turn_of(index, bag)
  claim never panics
  claim result or @cannot_store(bag)
  claim if result {
    @has_moved_since(old self) and @has_no_gap_at(index)
  } else {
    identical(self, old self)
  }

  claim every chute in 0..@chutes.size {
    if (old self).has_no_gap_at(chute) { @has_no_gap_at(chute) }
  }

  party = @traffic.families[@traffic.bags[bag].family]
  if @hall.now >= @carousel.store.called(party) { return false }
  if @hall.journeys[bag].offered is not none or not @hall.store(bag) { return false }

  edit chute = @chutes[index]
  _ = chute.queue.pop_front()
  hold(edit chute.held, Held { due: @carousel.store.due(party), bag })
  chute.busy_until = @hall.now + cart_of(@traffic, bag).feed_time
  count_off(edit @to_unload, edit @crowd, @traffic.families, party.flight)
  proof counts_after_turn(@traffic, old @hall.journeys, @hall.journeys, bag)
  prove (old @chutes)[index].holds_its_own(@carousel, @traffic, old @hall.journeys, index)
  proof still_holding(old self, @chutes, @hall.journeys, index, bag)
  prove every other, steps in @hall.journeys {
    if steps.offered is not none and steps.entry is none { chute_of(@traffic, other) != index }
  }

  true
}

spec fn Run.cannot_store(self, bag: Size) -> Bool {
  @hall.store_peak == @hall.capacity
    or history.call_time(@carousel, @traffic, bag) <= @hall.now
    or (@hall.journeys.get(bag) is some(steps) and steps.offered is not none)
}

fn hold(edit heap: Heap<Held>, added: Held) {
  claim never panics
  claim every held: Held {
    heap.items().has(held) == (held == added or (old heap).items().has(held))
  }

  claim if (old heap).items().all_distinct(held => held.bag)
      and every held in (old heap).items() { held.bag != added.bag } {
    heap.items().all_distinct(held => held.bag)
  }

  heap.push(added, is_due_before)
}

// Puts a chute's earliest due bag first in line, unless a bag that's been offered is still there.
fn Run.fetch_bag(edit self, index: Size) {
  proved require index < @chutes.size
  claim never panics
  claim @is_still_since(old self)
  claim if @hall.now >= end_of_schedule() and @chutes[index].queue.is_empty() {
    @chutes[index].is_done()
  }

  edit chute = @chutes[index]
  Held { due, bag } = chute.held.peek() else return
  if @hall.now < due { return }
  if chute.queue.first() is some(first) and @hall.journeys[first].offered is not none { return }

  _ = chute.held.pop(is_due_before)
  chute.queue.push_front(bag)
}

// A bag is stored only before its family is called, and is back in line only once it's due.
spec fn stored_until_due(
  carousel: Carousel,
  traffic: Traffic,
  chutes: [Chute],
  journeys: [Journey],
  now: Int,
) -> Bool {
  opaque

  every bag, steps in journeys {
    if steps.stored is some(stored) {
      due = history.due_time(carousel, traffic, bag)
      traffic.cart_of(bag) is some(cart)
        and cart.arrives <= stored < history.call_time(carousel, traffic, bag)
        and (if steps.offered is some(offered) { due <= offered })
        and if chutes.get(cart.chute) is some(chute) and chute.queue.items().has(bag) { due <= now }
    }
  }
}

spec fn turned_none_away(carousel: Carousel, traffic: Traffic, journeys: [Journey]) -> Bool {
  opaque

  every bag, steps in journeys {
    if steps.stored is none and steps.offered is some(offered) {
      history.call_time(carousel, traffic, bag) <= offered
    }
  }
}

// Each bag in the store is either held for its cart's chute or back in line there, and not both.
spec fn holds_the_stored(
  carousel: Carousel,
  traffic: Traffic,
  chutes: [Chute],
  journeys: [Journey],
) -> Bool {
  opaque

  (every index, chute in chutes { chute.holds_its_own(carousel, traffic, journeys, index) })
    and every bag, steps in journeys {
      steps.place() != :in_store
        or (chutes.get(chute_of(traffic, bag)) is some(chute) and chute.has(bag))
    }
}

spec fn Chute.holds_its_own(
  self,
  carousel: Carousel,
  traffic: Traffic,
  journeys: [Journey],
  index: Int,
) -> Bool {
  @held.items().all_distinct(held => held.bag) and every held in @held.items() {
    held.bag < journeys.size
      and journeys[held.bag].place() == :in_store
      and chute_of(traffic, held.bag) == index
      and held.due == history.due_time(carousel, traffic, held.bag)
      and not @queue.items().has(held.bag)
  }
}

spec fn Chute.has(self, bag: Int) -> Bool {
  @queue.items().has(bag) or any held in @held.items() { held.bag == bag }
}

// One bag's turn leaves the rest of the store as it was.
proof fn still_holding(before: Run, chutes: [Chute], journeys: [Journey], index: Size, bag: Size) {
  spec carousel = before.carousel
  spec traffic = before.traffic

  require before.is_turn_of(index, bag)
  require chutes.size == before.chutes.size and journeys.size == before.hall.journeys.size
  require every other in 0..journeys.size {
    other == bag or journeys[other] == before.hall.journeys[other]
  }

  require every other in 0..chutes.size {
    other == index or identical(chutes[other], before.chutes[other])
  }

  require chutes[index].holds_its_own(carousel, traffic, journeys, index)
  require every other in 0..journeys.size {
    if other != bag and before.chutes[index].has(other) { chutes[index].has(other) }
  }

  require journeys[bag].place() != :in_store or chutes[index].has(bag)

  claim holds_the_stored(carousel, traffic, chutes, journeys)
}
