import ./samples { family }

test "a family that's set aside keeps its turn, and wakes alone or with its flight" {
  families = [family(0), family(0, flight: 2), family(0), family(0, flight: 2)]
  var crowd = Crowd()
  for newcomer in [3, 1, 0, 2] { crowd.admit(newcomer) }

  crowd.set_aside([0, 1, 2, 3])
  expect crowd.active.is_empty()

  crowd.wake(2)
  crowd.wake(2)
  expect crowd.active == [2]

  crowd.wake_flight(families, 2)
  expect crowd.active.sorted() == [1, 2, 3] and crowd.present == [3, 1, 0, 2]

  crowd.drop_departed([none, 9, none, none])
  expect crowd.active.sorted() == [2, 3] and crowd.present == [3, 0, 2]
}
