import ./plan { Carousel, Porter }
import ./run
import ./samples { bag, cart, family, small_carousel }

expect describe([7]) == Waits { mean: 7, median: 7, p95: 7, longest: 7 }
expect describe([4, 1, 3, 2]) == Waits { mean: 3, median: 2, p95: 4, longest: 4 }

expect describe(List.filled_by(40, n => 40 - n))
  == Waits { mean: 21, median: 20, p95: 38, longest: 40 }

// Flight 9's bags fill the belt by second 20, and flight 4's bag comes after them.
fn late_and_early() -> Traffic {
  Traffic {
    families: [family(100, flight: 9), family(0, flight: 4), family(5, flight: 4)],
    carts: [cart(0)],
    bags: List.filled(10, bag(0)) + [bag(1)],
  }
}

expect flights(late_and_early()) == [9, 4]

fn summary_of(carousel: Carousel, flight: Int) -> Summary {
  history = run.run(carousel, late_and_early())
  summarize(
    carousel,
    late_and_early(),
    history,
    Blockages(carousel, late_and_early(), history),
    flight,
  )
}

test "blocked time goes to the flight whose bag was kept back" {
  expect summary_of(small_carousel(), 9).blocked == 0

  // In second 101 the bag at 800 is grabbed, and its gap gets round to the chute in second 116.
  waits = Waits { mean: 59, median: 0, p95: 117, longest: 117 }
  expect summary_of(small_carousel(), 4) == Summary {
    flight: 4,
    families: 2,
    waits,
    bags: 1,
    stored: 0,
    lifted: 0,
    blocked: 96,
    behind: 0,
  }
}

test "lifted bags are counted" {
  carousel = Carousel {
    ..small_carousel(),
    porters: [Porter { position: 0, laps: 2, lift_time: 0 }],
  }

  expect summary_of(carousel, 9).lifted == 10
  expect summary_of(carousel, 4).lifted == 0
}
