// What the planner supplies. Lengths are in centimeters, and times are in seconds from a start that
// the planner chooses. Records refer to each other by their indexes in these lists. An index may be
// any Int, so that `check` can say which item has a wrong one. The limits are exported for
// hosts/go/ranges.go, which names a number that's out of range.

import ./ring { Arc, Centimeters, Position }

// A run may take a step for each second. The limit of 31 days keeps a schedule short, and catches a
// Unix time that's passed by mistake. Delays add up, so a run can still last longer.
export const max_seconds = 2_678_400
pub type Seconds = Int where 0 <= it <= max_seconds

// How long one thing takes to do. Over an hour is a slip, such as milliseconds or a clock time.
export const max_delay = 3600
pub type Delay = Int where 0 <= it <= max_delay

// A time in a run, which may go on past the plan's last arrival. This is over 100 million years,
// and about as far as the belt's travel fits in an Int.
pub type Time = Int where 0 <= it <= 1 << 52

// Centimeters a second. Real belts run at about 50.
export const max_speed = 1000
pub type Speed = Int where 1 <= it <= max_speed

export const max_reach = 1000
pub type Reach = Int where 0 <= it <= max_reach

export const max_laps = 1000
pub type Laps = Int where 1 <= it <= max_laps

export const max_capacity = 100_000
pub type Capacity = Int where 0 <= it <= max_capacity

// Lifts bags that have circled too long off the belt, and leaves them on the floor.
pub data Porter {
  position: Position,
  // How many laps a bag has to have made.
  laps: Laps,
  // How long after lifting one bag they can lift another.
  lift_time: Delay,
}

// Holds bags until their families are near. All the chutes and flights share it.
pub data Store {
  // How many bags it has room for.
  capacity: Capacity = 0,
  // How long before a family arrives it's called. From then on, none of its bags goes in.
  notice: Delay = 0,
  // How long after a family is called its stored bags are due at their chutes.
  fetch_time: Delay = 0,
}

// When a family is called. That may be before time 0.
pub fn Store.called(self, family: Family) -> Int { family.arrives - @notice }

// When a family's stored bags are due.
pub fn Store.due(self, family: Family) -> Int { @called(family) + @fetch_time }

// Positions are measured along the belt, in the direction that it moves.
pub data Carousel {
  length: Centimeters,
  speed: Speed,
  // Where bags are fed onto the belt.
  chutes: List<Position>,
  // The parts of the edge where nobody can stand, such as those behind a wall. They may overlap.
  walls: List<Arc> = [],
  porters: List<Porter> = [],
  // How long a family in the hall takes to find a bag of theirs that's on the floor.
  floor_time: Delay = 0,
  store: Store = Store {},
}

// People who come through passport control together. It may be just one.
pub data Family {
  // Any number that's unique to one landing, so a daily service needs a new one for each day.
  flight: Int,
  // When they get to the carousel.
  arrives: Seconds,
  // How much of the edge they take up.
  width: Centimeters,
  // How far they can reach beyond that, to either side.
  reach: Reach,
  // How long after grabbing one bag they can grab another.
  grab_time: Delay,
  // Whether they checked a bag that wasn't loaded. They only learn that when the last bag of their
  // flight has left its cart, so they stay until then.
  has_missing_bag: Bool = false,
  // Whether they keep their place at the edge even while they have no bag on the belt.
  assisted: Bool = false,
}

pub data Cart {
  // When it gets to its chute, where carts are unloaded one at a time.
  arrives: Seconds,
  chute: Int,
  // How long after one of its bags enters the belt or the store the chute's next bag is ready.
  feed_time: Delay,
}

// A bag that was loaded. The bags of a cart are unloaded in the order that they're listed.
pub data Bag { family: Int, cart: Int, length: Centimeters }

// All that comes to one carousel, from any number of flights.
pub data Traffic { families: List<Family>, carts: List<Cart>, bags: List<Bag> }

// Whether the bag at this index belongs to a family on this flight.
pub spec fn Traffic.has_bag_on(self, flight: Int, bag: Int) -> Bool {
  @bags.get(bag) is some(piece)
    and @families.get(piece.family) is some(party)
    and party.flight == flight
}

// The cart that brings the bag at this index.
pub spec fn Traffic.cart_of(self, bag: Int) -> Cart? {
  if @bags.get(bag) is some(piece) { @carts.get(piece.cart) } else { none }
}

// Why a plan was refused. A number is the index of the item that's at fault.
pub type Problem =
  | no_chute
  | chute_off_belt(Int)
  | wall_off_belt(Int)
  | porter_off_belt(Int)
  | family_too_wide(Int)
  | unknown_chute(Int)
  | unknown_family(Int)
  | unknown_cart(Int)
  | bag_too_long(Int)

Problem is Shown {
  fn text(self) -> Text {
    match self {
      :no_chute => "the carousel has no chute"
      :chute_off_belt(chute) => "chute {chute} is past the end of the belt"
      :wall_off_belt(wall) => "wall {wall} starts past the end of the belt"
      :porter_off_belt(porter) => "porter {porter} is past the end of the belt"
      :family_too_wide(family) => "family {family} is wider than any open part of the edge"
      :unknown_chute(cart) => "cart {cart} goes to a chute that doesn't exist"
      :unknown_family(bag) => "bag {bag} belongs to a family that doesn't exist"
      :unknown_cart(bag) => "bag {bag} is on a cart that doesn't exist"
      :bag_too_long(bag) => "bag {bag} is longer than the belt"
    }
  }
}

// Whether the parts of a plan fit together.
pub spec fn is_sound(carousel: Carousel, traffic: Traffic) -> Bool {
  carousel.is_sound()
    and (every family in traffic.families { carousel.has_place_for(family.width) })
    and (every cart in traffic.carts { 0 <= cart.chute < carousel.chutes.size })
    and every bag in traffic.bags {
      0 <= bag.family < traffic.families.size
        and 0 <= bag.cart < traffic.carts.size
        and bag.length <= carousel.length
    }
}

pub spec fn Carousel.is_sound(self) -> Bool {
  @chutes.size > 0
    and (every chute in @chutes { chute < @length })
    and (every wall in @walls { wall.start < @length })
    and every porter in @porters { porter.position < @length }
}

// Whether some part of the edge that's this wide is clear of every wall.
pub spec fn Carousel.has_place_for(self, width: Centimeters) -> Bool {
  width <= @length and any start: Position {
    start < @length and ring.is_free(@walls, Arc { start, length: width }, @length)
  }
}

pub fn check(carousel: Carousel, traffic: Traffic) fails Problem {
  claim succeeds == is_sound(carousel, traffic)

  check_carousel(carousel)
  if traffic.families.find_where(family => not has_room_for(carousel, family)) is some(family) {
    fail :family_too_wide(family)
  }

  if traffic.carts.find_where(cart => carousel.chutes.get(cart.chute) is none) is some(cart) {
    fail :unknown_chute(cart)
  }

  for index, bag in traffic.bags {
    if traffic.families.get(bag.family) is none { fail :unknown_family(index) }
    if traffic.carts.get(bag.cart) is none { fail :unknown_cart(index) }
    if bag.length > carousel.length { fail :bag_too_long(index) }
  }
}

fn check_carousel(carousel: Carousel) fails Problem {
  claim succeeds == carousel.is_sound()

  if carousel.chutes.is_empty() { fail :no_chute }
  if carousel.chutes.find_where(position => position >= carousel.length) is some(chute) {
    fail :chute_off_belt(chute)
  }

  if carousel.walls.find_where(arc => arc.start >= carousel.length) is some(wall) {
    fail :wall_off_belt(wall)
  }

  if carousel.porters.find_where(each => each.position >= carousel.length) is some(porter) {
    fail :porter_off_belt(porter)
  }
}

// Whether a family could stand anywhere if it had the edge to itself.
fn has_room_for(carousel: Carousel, family: Family) -> Bool {
  proved require carousel.is_sound()
  claim result == carousel.has_place_for(family.width)

  whole_edge = Arc { start: 0, length: carousel.length }
  family.width <= carousel.length
    and ring.first_gap(carousel.walls, family.width, whole_edge, carousel.length) is not none
}
