import ./samples { bag }

fn around(start: ring.Position, length: Centimeters = 1) -> Arc { Arc { start, length } }

test "a bag waits for a gap that's long enough" {
  var hall = Hall(300, [bag(0), bag(1), bag(1, length: 101)], 2)
  expect hall.feed(0, around(0)) and hall.feed(1, around(200))
  expect not hall.feed(2, around(0, 300))

  hall.advance()
  expect hall.grab(0, around(0)) and hall.feed(2, around(0, 300))
  expect hall.journeys[2] == Journey { offered: 0, entry: Entry { time: 1, spot: around(0, 101) } }
}

test "a family grabs only its own bags, and only those in reach" {
  var hall = Hall(1000, [bag(0), bag(1)], 2)
  expect hall.feed(0, around(0)) and hall.feed(1, around(100))
  expect not hall.grab(1, around(0, 100))
  expect hall.grab(1, around(0, 101))
  expect hall.journeys.map(each => each.place()) == [:on_belt, :with_family]
  expect hall.has_bag_on_belt(0) and not hall.has_bag_on_belt(1)
}

test "a family stays for a bag that's still on a cart" {
  var hall = Hall(1000, [bag(0), bag(0)], 1)
  expect hall.feed(0, around(0)) and hall.grab(0, around(0))
  expect not hall.leave(0)
  expect hall.feed(1, around(0)) and not hall.leave(0)
  expect hall.grab(0, around(0)) and hall.leave(0)
}

test "a porter lifts the bag that has ridden longest, and only its family can then have it" {
  var hall = Hall(1000, [bag(0), bag(1)], 2)
  expect hall.feed(1, around(100))
  hall.advance()
  expect hall.feed(0, around(0))
  hall.advance()
  expect not hall.lift(0, around(0, 200), 3) and not hall.lift(0, around(200, 800), 1)
  expect hall.lift(0, around(0, 200), 1)
  expect not hall.grab(1, around(0, 1000))

  hall.collect_from_floor(0, 2)
  hall.collect_from_floor(1, 1)
  expect hall.journeys.map(each => each.place()) == [:on_belt, :on_floor]
  hall.collect_from_floor(1, 2)
  expect hall.leave(1)
}

test "a stored bag keeps its room through the second in which it enters the belt" {
  var hall = Hall(1000, [bag(0), bag(0), bag(0)], 1, capacity: 2)
  expect hall.store(0) and hall.store(1) and not hall.store(2)
  expect hall.journeys.map(each => each.place()) == [:in_store, :in_store, :on_cart]

  hall.advance()
  expect hall.feed(0, around(0)) and not hall.feed(1, around(0)) and not hall.store(2)
  hall.advance()
  expect hall.store(2) and hall.store_peak == 2
}

test "the store's peak counts a bag that leaves in the second that another comes" {
  var hall = Hall(1000, [bag(0), bag(0)], 1, capacity: 9)
  expect hall.store(0)
  hall.advance()
  expect hall.feed(0, around(0)) and hall.store(1) and hall.store_peak == 2
}

test "a family stays for a bag that's in the store" {
  var hall = Hall(1000, [bag(0)], 1, capacity: 1)
  expect hall.store(0) and not hall.grab(0, around(0, 1000)) and not hall.leave(0)
}
