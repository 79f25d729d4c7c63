// What a Run keeps true of the bags that it stores.

part of run

// Each bag in the store is either held for its cart's chute or back in line there, and not both.
spec fn holds_the_stored(
  carousel: Carousel,
  traffic: Traffic,
  chutes: [Chute],
  journeys: [Journey],
) -> Bool {
  opaque

  (every index, chute in chutes { chute.holds_its_own(carousel, traffic, journeys, index) })
    and every bag, steps in journeys {
      steps.place() != :in_store
        or (chutes.get(chute_of(traffic, bag)) is some(chute) and chute.has(bag))
    }
}

spec fn Chute.holds_its_own(
  self,
  carousel: Carousel,
  traffic: Traffic,
  journeys: [Journey],
  index: Int,
) -> Bool {
  @held.items().all_distinct(held => held.bag) and every held in @held.items() {
    held.bag < journeys.size
      and journeys[held.bag].place() == :in_store
      and chute_of(traffic, held.bag) == index
      and held.due == history.due_time(carousel, traffic, held.bag)
      and not @queue.items().has(held.bag)
  }
}

spec fn Chute.has(self, bag: Int) -> Bool {
  @queue.items().has(bag) or any held in @held.items() { held.bag == bag }
}

// One bag's turn leaves the rest of the store as it was.
proof fn still_holding(before: Run, chutes: [Chute], journeys: [Journey], index: Size, bag: Size) {
  spec carousel = before.carousel
  spec traffic = before.traffic

  require before.is_turn_of(index, bag)
  require chutes.size == before.chutes.size and journeys.size == before.hall.journeys.size
  require every other in 0..journeys.size {
    other == bag or journeys[other] == before.hall.journeys[other]
  }

  require every other in 0..chutes.size {
    other == index or identical(chutes[other], before.chutes[other])
  }

  require chutes[index].holds_its_own(carousel, traffic, journeys, index)
  require every other in 0..journeys.size {
    if other != bag and before.chutes[index].has(other) { chutes[index].has(other) }
  }

  require journeys[bag].place() != :in_store or chutes[index].has(bag)

  claim holds_the_stored(carousel, traffic, chutes, journeys)
}

// A bag is stored only before its family is called, and is back in line only once it's due.
spec fn stored_until_due(
  carousel: Carousel,
  traffic: Traffic,
  chutes: [Chute],
  journeys: [Journey],
  now: Int,
) -> Bool {
  opaque

  every bag, steps in journeys {
    if steps.stored is some(stored) {
      due = history.due_time(carousel, traffic, bag)
      traffic.cart_of(bag) is some(cart)
        and cart.arrives <= stored < history.call_time(carousel, traffic, bag)
        and (if steps.offered is some(offered) { due <= offered })
        and if chutes.get(cart.chute) is some(chute) and chute.queue.items().has(bag) { due <= now }
    }
  }
}

spec fn turned_none_away(carousel: Carousel, traffic: Traffic, journeys: [Journey]) -> Bool {
  opaque

  every bag, steps in journeys {
    if steps.stored is none and steps.offered is some(offered) {
      history.call_time(carousel, traffic, bag) <= offered
    }
  }
}

spec fn Run.cannot_store(self, bag: Size) -> Bool {
  @hall.store_peak == @hall.capacity
    or history.call_time(@carousel, @traffic, bag) <= @hall.now
    or (@hall.journeys.get(bag) is some(steps) and steps.offered is not none)
}

proof fn all_entered(state: Run) {
  claim if every chute in 0..state.chutes.size { state.chutes[chute].is_done() } {
    state.has_none(:on_cart) and state.has_none(:in_store)
  }
}
