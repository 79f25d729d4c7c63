// Where families stand, and which part of the belt goes by them.

import ./plan { Carousel, Reach }
import ./ring { Arc, Centimeters, Position }

pub type Edge { length: Centimeters, walls: List<Arc>, stands: Map<Size, Arc> }
  claim every wall in @walls { wall.start < @length }

  // Nobody stands in a wall, or in another family's place.
  claim every family, stand in @stands {
    stand.start < @length
      and ring.is_free(@walls, stand, @length)
      and every other, theirs in @stands {
        other == family or not ring.overlap(stand, theirs, @length)
      }
  }

pub fn Edge.new(length: Centimeters, walls: [Arc]) -> Edge {
  require every wall in walls { wall.start < length }

  Edge { length, walls, stands: Map() }
}

// Gives a family the first free place from `chute` onward, which is where its bags will get to
// soonest. Returns none if the edge has no room for it.
pub fn Edge.place(edit self, family: Size, width: Centimeters, chute: Position) -> Arc? {
  claim if result is some(stand) { stand.length == width and @stands.get(family) == stand }

  onward = Arc { start: chute, length: @length }
  stand = try ring.first_gap(@walls + @stands.values(), width, onward, @length)
  @stands[family] = stand
  stand
}

pub fn Edge.vacate(edit self, family: Size) { _ = @stands.swap_remove(family) }

// Returns the part of the belt that goes by `area`, or within `reach` of it, in the second `now`.
//
// A point of the belt is named by how far the belt has to run to bring it to position 0. So point p
// is at position `speed * time - p`, and a fixed position sees the points in rising order. A whole
// second's travel is included, so that a fast belt can't carry a bag or a gap past unseen.
pub fn passing(carousel: Carousel, now: Int, area: Arc, reach: Reach = 0) -> Arc {
  last_position = area.start + area.length - 1 + reach
  Arc {
    start: (carousel.speed * now - last_position).floor_mod(carousel.length),
    length: min(area.length + 2 * reach + carousel.speed - 1, carousel.length),
  }
}

// Returns the part of the belt that goes by one position in the second `now`.
pub fn passing_point(carousel: Carousel, now: Int, position: Position) -> Arc {
  passing(carousel, now, Arc { start: position, length: 1 })
}
