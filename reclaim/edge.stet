// Where families stand, and which part of the belt goes by them.

import ./plan { Carousel, Reach }
import ./ring { Arc, Centimeters, Position }

// A spell that a family spent at the edge. One that stepped back for others may have several.
pub data Stand { family: Size, place: Arc, from: Int, until: Int }

type Occupant { place: Arc, since: Int }

pub type Edge {
  length: Centimeters,
  walls: List<Arc>,
  occupants: Map<Size, Occupant>,
  finished: List<Stand>,
}
  claim every wall in @walls { wall.start < @length }

  // Nobody stands in a wall, or in another family's place.
  claim every family, ours in @occupants {
    ours.place.start < @length
      and ring.is_free(@walls, ours.place, @length)
      and every other, theirs in @occupants {
        other == family or not ring.overlap(ours.place, theirs.place, @length)
      }
  }

pub fn Edge.new(length: Centimeters, walls: [Arc]) -> Edge {
  require every wall in walls { wall.start < length }

  Edge { length, walls, occupants: Map(), finished: [] }
}

pub fn Edge.place_of(self, family: Size) -> Arc? { @occupants.get(family)?.place }

// Gives a family the first place from `chute` onward, which is where its bags will get to soonest.
// The place may be taken from the families in `yielding`. Returns false if there's no room.
pub fn Edge.place(
  edit self,
  family: Size,
  width: Centimeters,
  chute: Position,
  yielding: Set<Size>,
  now: Int,
) -> Bool {
  claim if result { @place_of(family)?.length == width }

  var taken = copy @walls
  for other, theirs in @occupants {
    if not yielding.has(other) { taken.push(theirs.place) }
  }

  // The search is much faster if it meets these in order.
  taken.sort_by_int(arc => ring.distance(chute, arc.start, @length))

  onward = Arc { start: chute, length: @length }
  place = ring.first_gap(taken, width, onward, @length) else return false
  others = @occupants.keys()
  for at, other in others {
    invariant every remaining, theirs in @occupants {
      others[at..].has(remaining) or not ring.overlap(theirs.place, place, @length)
    }

    if @place_of(other) is some(theirs) and ring.overlap(theirs, place, @length) {
      @vacate(other, now)
    }
  }

  @occupants[family] = Occupant { place, since: now }
  true
}

// Frees a family's place, if it has one.
pub fn Edge.vacate(edit self, family: Size, now: Int) {
  gone = @occupants.swap_remove(family) else return
  @finished.push(Stand { family, place: gone.place, from: gone.since, until: now })
}

// Returns the spells that have ended, in the order that they began.
pub fn Edge.stands(self) -> List<Stand> { @finished.sorted_by(stand => (stand.from, stand.family)) }

// Returns the part of the belt that goes by `area`, or within `reach` of it, in the second `now`.
//
// A point of the belt is named by how far the belt has to run to bring it to position 0. So point p
// is at position `speed * time - p`, and a fixed position sees the points in rising order. A whole
// second's travel is included, so that a fast belt can't carry a bag or a gap past unseen.
pub fn passing(carousel: Carousel, now: Int, area: Arc, reach: Reach = 0) -> Arc {
  last_position = area.start + area.length - 1 + reach
  Arc {
    start: (carousel.speed * now - last_position).floor_mod(carousel.length),
    length: min(area.length + 2 * reach + carousel.speed - 1, carousel.length),
  }
}

// Returns the part of the belt that goes by one position in the second `now`.
pub fn passing_point(carousel: Carousel, now: Int, position: Position) -> Arc {
  passing(carousel, now, Arc { start: position, length: 1 })
}
