// Short ways for tests to write a plan.

import ./plan { Bag, Carousel, Cart, Family, Seconds }
import ./ring { Centimeters }

// A belt of 10 m that goes round in 20 seconds, and is fed at its start.
pub fn small_carousel() -> Carousel { Carousel { length: 1000, speed: 50, chutes: [0] } }

pub fn family(arrives: Seconds, width: Centimeters = 100, flight: Int = 1) -> Family {
  Family { flight, arrives, width, reach: 0, grab_time: 5 }
}

pub fn cart(arrives: Seconds, chute: Size = 0) -> Cart { Cart { arrives, chute, feed_time: 2 } }

pub fn bag(owner: Size, length: Centimeters = 100, on_cart: Size = 0) -> Bag {
  Bag { family: owner, cart: on_cart, length }
}
