// Where families stand, and which part of the belt goes by them.

part proofs/edge

import ./plan { Carousel, Reach, Time }
import ./ring { Arc, Centimeters, Position }

// A spell that a family spent at the edge. One that stepped back for others may have several.
pub data Stand { family: Size, place: Arc, from: Int, until: Int }

// Two spells clash if they share some time, and either a family or a part of the edge.
pub spec fn clash(a: Stand, b: Stand, length: Centimeters) -> Bool {
  a.from < b.until
    and b.from < a.until
    and (a.family == b.family or ring.overlap(a.place, b.place, length))
}

pub spec fn none_clash(stands: [Stand], length: Centimeters) -> Bool {
  every i in 0..stands.size, j in 0..stands.size {
    i == j or not clash(stands[i], stands[j], length)
  }
}

pub data Occupant { place: Arc, since: Int }

pub type Edge {
  pub readonly length: Centimeters,
  pub readonly walls: List<Arc>,
  pub readonly occupants: Map<Size, Occupant>,
  pub readonly past_stands: List<Stand>,
}
  claim every wall in @walls { wall.start < @length }

  // Nobody stands in a wall, or in another family's place.
  claim every family, ours in @occupants {
    ours.place.start < @length
      and ring.is_free(@walls, ours.place, @length)
      and every other, theirs in @occupants {
        other == family or not ring.overlap(ours.place, theirs.place, @length)
      }
  }

  // Nor did they in the spells that have ended.
  claim every stand in @past_stands {
    stand.from <= stand.until
      and stand.place.start < @length
      and ring.is_free(@walls, stand.place, @length)
      and every family, ours in @occupants {
        stand.until <= ours.since
          or (stand.family != family and not ring.overlap(stand.place, ours.place, @length))
      }
  }
  claim none_clash(@past_stands, @length)

// Whether nothing has happened at the edge since `time`.
pub spec fn Edge.is_as_of(self, time: Int) -> Bool {
  (every _, ours in @occupants { ours.since <= time })
    and every stand in @past_stands { stand.until <= time }
}

// Whether a family had a place before the second `time`, and still had it as that began.
pub spec fn Edge.had(self, family: Size, place: Arc, time: Int) -> Bool {
  opaque

  (@occupants.get(family) is some(ours) and ours.place == place and ours.since < time)
    or any stand in @past_stands {
      stand.family == family and stand.place == place and stand.from < time <= stand.until
    }
}

// Whether this edge still shows everyone who stood at `before`, up to the second `now`.
pub spec fn Edge.remembers(self, before: Edge, now: Int) -> Bool {
  every family: Size, place: Arc, time: Int {
    if time <= now and before.had(family, place, time) { @had(family, place, time) }
  }
}

// Whether all that happened since `before` is that some families gave up their places at `now`, and
// perhaps `newcomer` took one.
pub spec fn Edge.follows(self, before: Edge, now: Int, newcomer: Size?) -> Bool {
  @length == before.length
    and @walls == before.walls
    and (every family, ours in @occupants {
      family == newcomer or before.occupants.get(family) == ours
    })
    and (every stand in before.past_stands { @past_stands.has(stand) })
    and (every family, ours in before.occupants {
      @occupants.get(family) == ours
        or @past_stands.has(Stand { family, place: ours.place, from: ours.since, until: now })
    })
    and every stand in @past_stands {
      before.past_stands.has(stand)
        or (stand.until == now
          and before.occupants.get(stand.family)
            == Occupant { place: stand.place, since: stand.from })
    }
}

pub fn Edge.new(length: Centimeters, walls: [Arc]) -> Edge {
  require every wall in walls { wall.start < length }

  Edge { length, walls, occupants: Map(), past_stands: [] }
}

pub fn Edge.place_of(self, family: Size) -> Arc? { @occupants.get(family)?.place }

// Returns the first place from `chute` onward that's clear of the walls, and of every family that
// isn't in `yielding`.
pub fn Edge.find_place(self, width: Centimeters, chute: Position, yielding: Set<Size>) -> Arc? {
  proved require chute < @length
  claim never panics
  claim if result is some(place) {
    place.length == width
      and place.start < @length
      and ring.is_free(@walls, place, @length)
      and every firm, its in @occupants {
        yielding.has(firm) or not ring.overlap(its.place, place, @length)
      }
  }

  claim every start: Position {
    if result is none
        and start < @length
        and ring.is_free(@walls, Arc { start, length: width }, @length) {
      any other, _ in @occupants { not yielding.has(other) }
    }
  }

  var taken = copy @walls
  for other, theirs in @occupants {
    invariant every firm, its in @occupants {
      _rest.has(firm) or yielding.has(firm) or taken.has(its.place)
    }

    invariant taken == @walls or any firm, _ in @occupants { not yielding.has(firm) }

    if not yielding.has(other) { taken.push(theirs.place) }
  }

  // The search is much faster if it meets these in order.
  taken.sort_by_int(arc => ring.distance(chute, arc.start, @length))

  onward = Arc { start: chute, length: @length }
  ring.first_gap(taken, width, onward, @length)
}

// Gives a family the first place from `chute` onward, which is where its bags will get to soonest.
// The place may be taken from the families in `yielding`. Returns false if there's no room.
pub fn Edge.place(
  edit self,
  family: Size,
  width: Centimeters,
  chute: Position,
  yielding: Set<Size>,
  now: Int,
) -> Bool {
  proved require @is_as_of(now) and not @occupants.has(family) and chute < @length
  claim never panics
  claim @remembers(old self, now)
  claim @follows(old self, now, newcomer: family) and @is_as_of(now)
  claim every other, theirs in old @occupants {
    yielding.has(other) or @occupants.get(other) == theirs
  }

  claim every stand in @past_stands { (old @past_stands).has(stand) or yielding.has(stand.family) }

  // A family that only has walls to avoid finds a place, if there is one.
  claim every start: Position {
    if not result
        and start < @length
        and ring.is_free(@walls, Arc { start, length: width }, @length) {
      any other, _ in @occupants { not yielding.has(other) }
    }
  }

  claim if result {
    @occupants.get(family) is some(ours) and ours.place.length == width and ours.since == now
  } else {
    identical(self, old self)
  }

  place = @find_place(width, chute, yielding) else return false
  @occupy(family, place, now)
  true
}

// Gives a family a place. Whoever stands on any part of it steps back.
pub fn Edge.occupy(edit self, family: Size, place: Arc, now: Int) {
  proved require @is_as_of(now) and not @occupants.has(family)
  proved require place.start < @length and ring.is_free(@walls, place, @length)
  claim never panics
  claim @remembers(old self, now)
  claim @follows(old self, now, newcomer: family) and @is_as_of(now)
  claim @occupants.get(family) == Occupant { place, since: now }
  claim every other, theirs in old @occupants {
    ring.overlap(theirs.place, place, @length) != (@occupants.get(other) == theirs)
  }

  claim every stand in @past_stands {
    (old @past_stands).has(stand) or ring.overlap(stand.place, place, @length)
  }

  others = @occupants.keys()
  for at, other in others {
    invariant @remembers(old self, now)
    invariant @follows(old self, now, newcomer: none) and @is_as_of(now)
    invariant every staying, theirs in old @occupants {
      ring.overlap(theirs.place, place, @length) or @occupants.get(staying) == theirs
    }

    invariant every stand in @past_stands {
      (old @past_stands).has(stand) or ring.overlap(stand.place, place, @length)
    }

    invariant every remaining, theirs in @occupants {
      others[at..].has(remaining) or not ring.overlap(theirs.place, place, @length)
    }

    if @place_of(other) is some(theirs) and ring.overlap(theirs, place, @length) {
      @vacate(other, now)
    }
  }

  @occupants[family] = Occupant { place, since: now }
}

// Frees a family's place, if it has one.
pub fn Edge.vacate(edit self, family: Size, now: Int) {
  proved require @is_as_of(now)
  claim every other, theirs in old @occupants { other == family or @occupants.get(other) == theirs }
  claim every stand in @past_stands { (old @past_stands).has(stand) or stand.family == family }
  claim @remembers(old self, now)
  claim @follows(old self, now, newcomer: none) and @is_as_of(now) and not @occupants.has(family)

  gone = @occupants.swap_remove(family) else return
  @past_stands.push(Stand { family, place: gone.place, from: gone.since, until: now })
}

// Returns the spells that have ended, in the order that they began.
pub fn Edge.stands(self) -> List<Stand> {
  claim is_permutation(result, @past_stands) and none_clash(result, @length)

  @past_stands.sorted_by(stand => (stand.from, stand.family))
}

// How far a point of the belt has to travel to get to a position, as the second `time` begins.
//
// A point of the belt is named by how far the belt has to run to bring it to position 0. So point p
// is at position `speed * time - p`, and a fixed position sees the points in rising order.
pub spec fn way_to(carousel: Carousel, time: Int, point: Int, position: Int) -> Int {
  opaque

  claim 0 <= result < carousel.length

  (position - (carousel.speed * time - point)).floor_mod(carousel.length)
}

// Whether a point of the belt goes by `area`, or within `reach` of it, in the second `time`.
pub spec fn goes_by(carousel: Carousel, time: Int, point: Int, area: Arc, reach: Reach) -> Bool {
  opaque

  any position in area.start - reach..area.start + area.length + reach {
    way_to(carousel, time, point, position) < carousel.speed
  }
}

// Whether any part of a bag that lies on `spot` does.
pub spec fn is_in_reach(carousel: Carousel, time: Int, spot: Arc, area: Arc, reach: Reach) -> Bool {
  opaque

  any point: Position {
    ring.covers(spot, point, carousel.length) and goes_by(carousel, time, point, area, reach)
  }
}

// Returns the part of the belt that goes by `area`, or within `reach` of it, in the second `now`. A
// whole second's travel is included, so that a fast belt can't carry a bag or a gap past unseen.
pub fn passing(carousel: Carousel, now: Time, area: Arc, reach: Reach = 0) -> Arc {
  claim result.start < carousel.length
  claim every point: Position {
    ring.covers(result, point, carousel.length)
      == (point < carousel.length and goes_by(carousel, now, point, area, reach))
  }

  claim every point: Position {
    if point < carousel.length and way_to(carousel, now, point, area.start) < carousel.speed {
      ring.covers(result, point, carousel.length)
    }
  }

  claim every spot: Arc {
    if spot.start < carousel.length {
      ring.overlap(spot, result, carousel.length) == is_in_reach(carousel, now, spot, area, reach)
    }
  }

  last_position = area.start + area.length - 1 + reach
  part = Arc {
    start: (carousel.speed * now - last_position).floor_mod(carousel.length),
    length: min(area.length + 2 * reach + carousel.speed - 1, carousel.length),
  }

  proof sees_all_that_goes_by(carousel, now, area, reach, part)
  part
}

// Returns the part of the belt that goes by one position in the second `now`.
pub fn passing_point(carousel: Carousel, now: Time, position: Position) -> Arc {
  passing(carousel, now, Arc { start: position, length: 1 })
}
