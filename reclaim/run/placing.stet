// Gives families their places at the edge, and has some step back for others.

part of run

// Families with a bag on the belt choose first, and the others step back for them if there's no
// room, unless they're assisted. Otherwise the edge could fill with people whose bags can't get on
// until those behind take theirs.
fn Run.place_urgent_families(edit self) {
  claim never panics
  claim @is_still_since(old self)
  claim if @expected.is_empty() and @hall.now >= plan.max_seconds and @have_all_offered() {
    @has_none(:on_belt) or @can_move()
  }

  // No assisted family steps back while the belt can be cleared by a porter or from the edge.
  claim every family, ours in (old @edge).occupants {
    if is_assisted(@traffic, family)
        and (not @carousel.porters.is_empty() or (old self).is_awaiting_a_bag()) {
      @edge.occupants.get(family) == ours
    }
  }

  urgent = @urgent_families()
  if urgent.is_empty() { return }

  yielding = @yielding_occupants()
  prove every bag, piece in @hall.bags {
    if @hall.journeys[bag].place() == :on_belt { not yielding.has(piece.family) }
  }

  @offer_places(urgent, yielding)
  prove keeps_places(@hall, @edge, old @edge)
  if @is_locked() {
    // Every run has to end, so the first in turn takes a place from assisted families.
    @break_lock(urgent[0])
    @offer_places(urgent, yielding)
    prove @edge.occupants.has(urgent[0]) and @is_awaiting_a_bag()
  }
}

// The families in the hall that have a bag on the belt and no place, in order of arrival.
fn Run.urgent_families(self) -> List<Size> {
  claim never panics
  claim every family: Size {
    result.has(family)
      == (@crowd.active.has(family)
        and @hall.is_carrying_for(family)
        and not @edge.occupants.has(family))
  }

  var urgent = List<Size>()
  for at, family in @crowd.active {
    invariant every other: Size {
      urgent.has(other)
        == (@crowd.active[..at].has(other)
          and @hall.is_carrying_for(other)
          and not @edge.occupants.has(other))
    }

    if @hall.has_bag_on_belt(family) and not @edge.occupants.has(family) { urgent.push(family) }
  }

  urgent.sorted_by(family => (@traffic.families[family].arrives, family))
}

// The families at the edge that have no bag on the belt and aren't assisted.
fn Run.yielding_occupants(self) -> Set<Size> {
  claim never panics
  claim every family: Size {
    result.has(family)
      == (@edge.occupants.has(family)
        and not @traffic.families[family].assisted
        and not @hall.is_carrying_for(family))
  }

  standing = @edge.occupants.keys()
  idle = standing.filter(family => not @hall.has_bag_on_belt(family))
  prove every family in standing { idle.has(family) == not @hall.is_carrying_for(family) }
  prove every family in idle { standing.has(family) and family < @traffic.families.size }
  Set.of(idle.filter(family => not @traffic.families[family].assisted))
}

// Offers the free places to everyone else, including any who have just stepped back.
fn Run.place_other_families(edit self) {
  claim never panics
  claim @is_still_since(old self)
  claim if (old self).can_move() { @can_move() }

  @offer_places(@crowd.present, Set())
}

// Each family in turn that has no place takes a free one, or else one from those in `yielding`.
fn Run.offer_places(edit self, families: [Size], yielding: Set<Size>) {
  proved require every family in families { @crowd.present.has(family) }
  proved require every family in yielding { not is_assisted(@traffic, family) }
  claim never panics
  claim every other, theirs in (old @edge).occupants {
    yielding.has(other) or @edge.occupants.get(other) == theirs
  }

  claim every other, _ in @edge.occupants {
    (old @edge).occupants.has(other) or families.has(other)
  }

  claim if families.size > 0 and every family in families { not yielding.has(family) } {
    any other, _ in @edge.occupants { not yielding.has(other) }
  }

  // Once a family finds no room, nor will a later one that's at least as wide.
  var widest: Int = @carousel.length
  for at, family in families {
    invariant @edge.length == @carousel.length and @edge.walls == @carousel.walls
    invariant @edge.remembers(old @edge, @hall.now)
    invariant @edge.is_as_of(@hall.now) and stood_while_present(@traffic, @edge, @hall.departures)
    invariant assisted_stayed(@carousel, @traffic, @edge.past_stands, @hall.departures)
    invariant every other, theirs in (old @edge).occupants {
      yielding.has(other) or @edge.occupants.get(other) == theirs
    }

    invariant every other, _ in @edge.occupants {
      (old @edge).occupants.has(other) or families.has(other)
    }

    invariant if at == 0 {
      widest == @carousel.length
    } else if every each in families { not yielding.has(each) } {
      any other, _ in @edge.occupants { not yielding.has(other) }
    }

    width = @traffic.families[family].width
    if width > widest or @edge.occupants.has(family) { continue }

    near = first_chute(@carousel, @traffic, @hall.owned[family])
    if @edge.place(family, width, near, Set(), @hall.now) { continue }
    if yielding.is_empty() or not @edge.place(family, width, near, yielding, @hall.now) {
      widest = width - 1
    }
  }

  proof still_grabbed_within_reach(old self, @edge)
}

// Where a family with these bags starts to look for a place.
fn first_chute(carousel: Carousel, traffic: Traffic, bags: [Size]) -> Position {
  carousel.chutes[if bags.first() is some(bag) { cart_of(traffic, bag).chute } else { 0 }]
}

// A family is at the edge only between arriving and leaving, and takes up its own width.
spec fn stood_while_present(traffic: Traffic, edge: Edge, departures: [Int?]) -> Bool {
  opaque

  departures.size == traffic.families.size
    and (every family, ours in edge.occupants {
      could_stand(traffic, family, ours.place, ours.since) and departures[family] is none
    })
    and every stand in edge.past_stands {
      could_stand(traffic, stand.family, stand.place, stand.from)
        and if departures[stand.family] is some(left) { stand.until <= left }
    }
}

spec fn could_stand(traffic: Traffic, family: Size, place: ring.Arc, from: Int) -> Bool {
  traffic.families.get(family) is some(party)
    and party.arrives <= from
    and place.length == party.width
}

// With a porter the hall never locks, so an assisted family gives up a place only by leaving.
spec fn assisted_stayed(
  carousel: Carousel,
  traffic: Traffic,
  past_stands: [edge.Stand],
  departures: [Int?],
) -> Bool {
  opaque

  carousel.porters.is_empty() or every stand in past_stands {
    if is_assisted(traffic, stand.family) {
      stand.family < departures.size and departures[stand.family] == stand.until
    }
  }
}

spec fn is_assisted(traffic: Traffic, family: Size) -> Bool {
  traffic.families.get(family) is some(party) and party.assisted
}
