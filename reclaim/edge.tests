import ./samples { small_carousel }

fn Edge.try_place(edit self, family: Size, width: Centimeters, yielding: [Size] = []) -> Int? {
  if @place(family, width, 800, Set.of(yielding), 0) { @place_of(family)?.start } else { none }
}

test "families line up from the chute onward, and around the walls" {
  var edge = Edge(1000, [Arc { start: 50, length: 650 }])
  expect edge.try_place(0, 150) == 800
  expect edge.try_place(1, 150) is none
  expect edge.try_place(2, 100) == 950
  expect edge.try_place(3, 100) == 700
  expect edge.try_place(4, 1) is none

  edge.vacate(0, 9)
  expect edge.try_place(1, 150) == 800
  expect edge.stands()
    == [Stand { family: 0, place: Arc { start: 800, length: 150 }, from: 0, until: 9 }]
}

test "only those who yield and are in the way step back" {
  var edge = Edge(1000, [])
  for family in 0..10 { expect edge.try_place(family, 100) is not none }
  expect edge.try_place(10, 150, yielding: [1, 3]) is none
  expect edge.try_place(10, 150, yielding: [1, 3, 4, 5]) == 100
  expect edge.stands().map(stand => stand.family) == [3, 4]
}

test "each point of the belt goes by a position once in a lap" {
  expect passing_point(small_carousel(), 0, 100) == Arc { start: 900, length: 50 }
  expect passing_point(small_carousel(), 1, 100) == Arc { start: 950, length: 50 }
  expect passing_point(small_carousel(), 2, 100) == Arc { start: 0, length: 50 }
  expect passing_point(small_carousel(), 20, 100) == Arc { start: 900, length: 50 }
}

test "reach counts on both sides, up to the whole belt" {
  stand = Arc { start: 100, length: 101 }
  expect passing(small_carousel(), 10, stand) == Arc { start: 300, length: 150 }
  expect passing(small_carousel(), 10, stand, reach: 30) == Arc { start: 270, length: 210 }
  expect passing(small_carousel(), 10, stand, reach: 1000).length == 1000
}
