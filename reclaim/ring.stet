// The geometry of a closed loop, which serves for both the belt and the edge around it. A loop of
// `length` centimeters has the points 0 to `length - 1`, and 0 follows the last of them.

// A kilometer is several times the longest carousel, and keeps the arithmetic far from overflow.
export const max_length = 100_000
pub type Centimeters = Int where 1 <= it <= max_length
pub type Position = Int where 0 <= it < max_length

// A part of a loop. It may run on past the loop's last point.
pub data Arc { start: Position, length: Centimeters }

// Returns how far it is from one point forward to another.
pub fn distance(from: Position, to: Position, length: Centimeters) -> Int {
  if to >= from { to - from } else { to + length - from }
}

pub fn overlap(a: Arc, b: Arc, length: Centimeters) -> Bool {
  distance(a.start, b.start, length) < a.length or distance(b.start, a.start, length) < b.length
}

// Whether an arc lies on a point. This is the plain meaning that `overlap` is checked against.
pub spec fn covers(arc: Arc, point: Int, length: Int) -> Bool {
  0 <= point < length
    and (arc.start <= point < arc.start + arc.length
      or arc.start <= point + length < arc.start + arc.length)
}

// Two arcs overlap exactly when some centimeter lies under both.
pub proof fn overlap_is_sharing(a: Arc, b: Arc, point: Int, length: Centimeters) {
  require a.start < length and b.start < length
  claim if covers(a, point, length) and covers(b, point, length) { overlap(a, b, length) }
  claim if overlap(a, b, length) { covers(a, b.start, length) or covers(b, a.start, length) }
}

// Returns the first place for something of `size` that overlaps nothing in `taken`. Its start has
// to be in `search`, which is tried from its own start onward.
pub fn first_gap(taken: [Arc], size: Centimeters, search: Arc, length: Centimeters) -> Arc? {
  require search.start < length and every arc in taken { arc.start < length }
  claim if result is some(gap) {
    gap.length == size
      and gap.start < length
      and covers(search, gap.start, length)
      and every arc in taken { not overlap(arc, gap, length) }
  }

  // No gap is passed over.
  claim every start: Position {
    if covers(search, start, length) and is_free(taken, Arc { start, length: size }, length) {
      result is some(gap)
        and distance(search.start, gap.start, length) <= distance(search.start, start, length)
    }
  }

  var offset = 0
  loop {
    invariant 0 <= offset < min(search.length, length)
    invariant are_blocked(taken, size, search.start, offset, length)

    // One pass gets by a whole row of obstacles if they're listed in order.
    before = offset
    for obstacle in taken {
      invariant before <= offset < min(search.length, length)

      gap = placed(search, offset, size, length)
      if not overlap(obstacle, gap, length) { continue }

      // Every start from here to the obstacle's end would hit it too.
      inside = distance(obstacle.start, gap.start, length)
      offset += if inside < obstacle.length {
        obstacle.length - inside
      } else {
        distance(gap.start, obstacle.start, length) + obstacle.length
      }

      if offset >= min(search.length, length) { return none }
    }

    if offset == before { return placed(search, offset, size, length) }
  }
}

fn placed(search: Arc, offset: Int, size: Centimeters, length: Centimeters) -> Arc {
  ahead = search.start + offset
  Arc { start: if ahead < length { ahead } else { ahead - length }, length: size }
}

// Whether something of `size` would hit an obstacle at each of the `count` starts from `from` on.
spec fn are_blocked(
  taken: [Arc],
  size: Centimeters,
  from: Position,
  count: Int,
  length: Centimeters,
) -> Bool {
  every start: Position {
    if start < length and distance(from, start, length) < count {
      not is_free(taken, Arc { start, length: size }, length)
    }
  }
}

pub spec fn is_free(taken: [Arc], place: Arc, length: Centimeters) -> Bool {
  every arc in taken { not overlap(arc, place, length) }
}

// Returns the place for something of `size` that overlaps nothing in `taken`, and as few as it can
// of `avoided`. Of several such places, it's the first from `from` onward.
pub fn least_crowded(
  taken: [Arc],
  avoided: [Arc],
  size: Centimeters,
  from: Position,
  length: Centimeters,
) -> Arc? {
  proved require from < length and every arc in taken + avoided { arc.start < length }
  claim never panics
  claim if result is some(best) {
    best.length == size and best.start < length and is_free(taken, best, length)
  }

  claim every start: Position {
    place = Arc { start, length: size }
    if start < length and is_free(taken, place, length) {
      result is some(best) and is_as_good(best, place, avoided, from, length)
    }
  }

  // Any other place could move back a centimeter, and overlap nothing more.
  starts = [from] + (taken + avoided).map(arc => end_of(arc, length))
  places = starts.map(start => Arc { start, length: size })
  free = places.filter(place => not taken.any(arc => overlap(arc, place, length)))
  prove every start: Position {
    place = Arc { start, length: size }
    if start < length and is_free(taken, place, length) {
      any better in free { is_as_good(better, place, avoided, from, length) }
    }
  } by {
    moves_back(taken, avoided, Arc { start, length: size }, from, length, free)
  }

  free.min_by(
    place => (count_overlaps(avoided, place, length), distance(from, place.start, length))
  )
}

// The first point after an arc.
fn end_of(arc: Arc, length: Centimeters) -> Position { (arc.start + arc.length) % length }

// How many of these arcs a place overlaps.
pub fn count_overlaps(arcs: [Arc], place: Arc, length: Centimeters) -> Int {
  arcs.count(arc => overlap(arc, place, length))
}

// Whether `a` overlaps fewer of `avoided` than `b` does, or as many and is no further from `from`.
spec fn is_as_good(a: Arc, b: Arc, avoided: [Arc], from: Position, length: Centimeters) -> Bool {
  (avoided.count(arc => overlap(arc, a, length)), distance(from, a.start, length))
    <= (avoided.count(arc => overlap(arc, b, length)), distance(from, b.start, length))
}

// A free place that moves back gets no worse, until it starts at `from` or at the end of an arc.
proof fn moves_back(
  taken: [Arc],
  avoided: [Arc],
  place: Arc,
  from: Position,
  length: Centimeters,
  tried: [Arc],
) {
  decreases distance(from, place.start, length)
  require from < length and every arc in taken + avoided { arc.start < length }
  require every start: Position {
    other = Arc { start, length: place.length }
    if is_free(taken, other, length)
        and (start == from or any arc in taken + avoided { start == end_of(arc, length) }) {
      tried.has(other)
    }
  }

  claim if place.start < length and is_free(taken, place, length) {
    any better in tried { is_as_good(better, place, avoided, from, length) }
  }

  if place.start < length and is_free(taken, place, length) and not tried.has(place) {
    back = Arc { ..place, start: if place.start == 0 { length - 1 } else { place.start - 1 } }
    prove every arc in taken + avoided {
      if overlap(arc, back, length) { overlap(arc, place, length) }
    }

    moves_back(taken, avoided, back, from, length, tried)
  }
}
