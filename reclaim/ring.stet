// The geometry of a closed loop, which serves for both the belt and the edge around it. A loop of
// `length` centimeters has the points 0 to `length - 1`, and 0 follows the last of them.

// A kilometer is several times the longest carousel, and keeps the arithmetic far from overflow.
export const max_length = 100_000
pub type Centimeters = Int where 1 <= it <= max_length
pub type Position = Int where 0 <= it < max_length

// A part of a loop. It may run on past the loop's last point.
pub data Arc { start: Position, length: Centimeters }

// Returns how far it is from one point forward to another.
pub fn distance(from: Position, to: Position, length: Centimeters) -> Int {
  if to >= from { to - from } else { to + length - from }
}

pub fn overlap(a: Arc, b: Arc, length: Centimeters) -> Bool {
  distance(a.start, b.start, length) < a.length or distance(b.start, a.start, length) < b.length
}

// Whether an arc lies on a point. This is the plain meaning that `overlap` is checked against.
pub spec fn covers(arc: Arc, point: Int, length: Int) -> Bool {
  0 <= point < length
    and (arc.start <= point < arc.start + arc.length
      or arc.start <= point + length < arc.start + arc.length)
}

// Two arcs overlap exactly when some centimeter lies under both.
pub proof fn overlap_is_sharing(a: Arc, b: Arc, point: Int, length: Centimeters) {
  require a.start < length and b.start < length
  claim if covers(a, point, length) and covers(b, point, length) { overlap(a, b, length) }
  claim if overlap(a, b, length) { covers(a, b.start, length) or covers(b, a.start, length) }
}

// Returns the first place for something of `size` that overlaps nothing in `taken`. Its start has
// to be in `search`, which is tried from its own start onward.
pub fn first_gap(taken: [Arc], size: Centimeters, search: Arc, length: Centimeters) -> Arc? {
  require search.start < length and every arc in taken { arc.start < length }
  claim if result is some(gap) {
    gap.length == size
      and gap.start < length
      and covers(search, gap.start, length)
      and every arc in taken { not overlap(arc, gap, length) }
  }

  // No gap is passed over.
  claim every start: Position {
    if covers(search, start, length) and is_free(taken, Arc { start, length: size }, length) {
      result is some(gap)
        and distance(search.start, gap.start, length) <= distance(search.start, start, length)
    }
  }

  var offset = 0
  loop {
    invariant 0 <= offset < min(search.length, length)
    invariant are_blocked(taken, size, search.start, offset, length)

    // One pass gets by a whole row of obstacles if they're listed in order.
    before = offset
    for obstacle in taken {
      invariant before <= offset < min(search.length, length)

      gap = placed(search, offset, size, length)
      if not overlap(obstacle, gap, length) { continue }

      // Every start from here to the obstacle's end would hit it too.
      inside = distance(obstacle.start, gap.start, length)
      offset += if inside < obstacle.length {
        obstacle.length - inside
      } else {
        distance(gap.start, obstacle.start, length) + obstacle.length
      }

      if offset >= min(search.length, length) { return none }
    }

    if offset == before { return placed(search, offset, size, length) }
  }
}

fn placed(search: Arc, offset: Int, size: Centimeters, length: Centimeters) -> Arc {
  ahead = search.start + offset
  Arc { start: if ahead < length { ahead } else { ahead - length }, length: size }
}

// Whether something of `size` would hit an obstacle at each of the `count` starts from `from` on.
spec fn are_blocked(
  taken: [Arc],
  size: Centimeters,
  from: Position,
  count: Int,
  length: Centimeters,
) -> Bool {
  every start: Position {
    if start < length and distance(from, start, length) < count {
      not is_free(taken, Arc { start, length: size }, length)
    }
  }
}

pub spec fn is_free(taken: [Arc], place: Arc, length: Centimeters) -> Bool {
  every arc in taken { not overlap(arc, place, length) }
}
