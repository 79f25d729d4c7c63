// Shows that the arc which `passing` works out is just the part of the belt that goes by.

part of edge

spec fn is_passing(carousel: Carousel, now: Int, area: Arc, reach: Reach, part: Arc) -> Bool {
  last = area.start + area.length - 1 + reach
  part.start == (carousel.speed * now - last).floor_mod(carousel.length)
    and part.length == min(area.length + 2 * reach + carousel.speed - 1, carousel.length)
}

proof fn sees_all_that_goes_by(carousel: Carousel, now: Int, area: Arc, reach: Reach, part: Arc) {
  require is_passing(carousel, now, area, reach, part)
  claim every point: Position {
    ring.covers(part, point, carousel.length)
      == (point < carousel.length and goes_by(carousel, now, point, area, reach))
  } by {
    sees_point(carousel, now, point, area, reach, part)
  }

  claim every spot: Arc {
    if spot.start < carousel.length {
      ring.overlap(spot, part, carousel.length) == is_in_reach(carousel, now, spot, area, reach)
    }
  }
}

proof fn sees_point(
  carousel: Carousel,
  now: Int,
  point: Position,
  area: Arc,
  reach: Reach,
  part: Arc,
) {
  require is_passing(carousel, now, area, reach, part)
  claim ring.covers(part, point, carousel.length)
    == (point < carousel.length and goes_by(carousel, now, point, area, reach))

  if point < carousel.length {
    last = area.start + area.length - 1 + reach
    ahead = ring.distance(part.start, point, carousel.length)
    nearest = max(last - ahead, area.start - reach)
    prove way_to(carousel, now, point, nearest) == ahead - (last - nearest)
  }
}

// A point that doesn't get to a position in one second is closer to it in the next.
pub proof fn moves_on(carousel: Carousel, time: Int, point: Int, position: Int) {
  spec way = way_to(carousel, time, point, position)
  claim if way >= carousel.speed {
    way_to(carousel, time + 1, point, position) == way - carousel.speed
  }
}
