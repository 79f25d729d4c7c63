fn arc(start: Position, length: Centimeters) -> Arc { Arc { start, length } }

test "arcs that only touch don't overlap" {
  expect not overlap(arc(0, 40), arc(40, 60), 100)
  expect overlap(arc(0, 41), arc(40, 60), 100)
  expect overlap(arc(0, 40), arc(40, 61), 100)
}

test "a gap has to be as long as what goes in it" {
  taken = [arc(0, 30), arc(80, 20)]
  expect first_gap(taken, 50, arc(0, 100), 100) == arc(30, 50)
  expect first_gap(taken, 51, arc(0, 100), 100) is none
}

test "a gap may run past the end of the loop" {
  expect first_gap([arc(20, 60)], 40, arc(10, 100), 100) == arc(80, 40)
}

test "a gap has to start in the part that's searched" {
  expect first_gap([arc(0, 30)], 10, arc(0, 30), 100) is none
  expect first_gap([arc(0, 30)], 10, arc(0, 31), 100) == arc(30, 10)
}

test "the least crowded place may start inside what it avoids, or at the end of what's taken" {
  avoided = [arc(0, 40), arc(40, 5), arc(45, 5), arc(70, 30)]
  taken = [arc(50, 20)]
  expect least_crowded(taken, avoided, 20, 10, 100) == arc(10, 20)
  expect least_crowded(taken, avoided, 20, 25, 100) == arc(70, 20)
  expect least_crowded(taken, avoided, 35, 25, 100) == arc(0, 35)
  expect least_crowded(taken, avoided, 81, 25, 100) is none
}
