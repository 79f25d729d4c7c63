// When a family can take its bag off the belt.

import ../ring { Arc }
import ../samples { bag, family, from_one_cart, with_one_place }

test "a bag rides to its family" {
  history = run(with_one_place(), from_one_cart([family(0)], [bag(0)]))
  expect history.stands
    == [edge.Stand { family: 0, place: Arc { start: 500, length: 100 }, from: 0, until: 10 }]
  expect history.departures == [10] and history.ended == 10
}

test "a family with a longer reach gets its bag sooner" {
  stretching = Family { ..family(0), reach: 100 }
  expect run(with_one_place(), from_one_cart([stretching], [bag(0)])).departures == [8]
}

test "a bag that passes while its family is busy goes round again" {
  slow = Family { ..family(0), grab_time: 6 }
  history = run(with_one_place(), from_one_cart([slow], [bag(0), bag(0)]))
  expect history.trips.map(each => each.removed()) == [10, 32]
}
