import ./samples { small_carousel }

test "families line up from the chute onward, and around the walls" {
  var edge = Edge(1000, [Arc { start: 50, length: 650 }])
  expect edge.place(0, 150, 800)?.start == 800
  expect edge.place(1, 150, 800) is none
  expect edge.place(2, 100, 800)?.start == 950
  expect edge.place(3, 100, 800)?.start == 700
  expect edge.place(4, 1, 800) is none

  edge.vacate(0)
  expect edge.place(1, 150, 800)?.start == 800
}

test "each point of the belt goes by a position once in a lap" {
  expect passing_point(small_carousel(), 0, 100) == Arc { start: 900, length: 50 }
  expect passing_point(small_carousel(), 1, 100) == Arc { start: 950, length: 50 }
  expect passing_point(small_carousel(), 2, 100) == Arc { start: 0, length: 50 }
  expect passing_point(small_carousel(), 20, 100) == Arc { start: 900, length: 50 }
}

test "reach counts on both sides, up to the whole belt" {
  stand = Arc { start: 100, length: 101 }
  expect passing(small_carousel(), 10, stand) == Arc { start: 300, length: 150 }
  expect passing(small_carousel(), 10, stand, reach: 30) == Arc { start: 270, length: 210 }
  expect passing(small_carousel(), 10, stand, reach: 1000).length == 1000
}
