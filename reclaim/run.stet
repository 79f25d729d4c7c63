// Runs a plan a second at a time. This decides who acts when, and the Hall decides what they may
// do.
//
// `Run.step` gives the order of things in a second. Each subject has a part in run/, with its code
// and the rules that it keeps true.

part run/families, run/grabbing, run/lifting, run/feeding, run/storing, run/placing, run/locking
part run/waiting, run/skipping, run/ending, run/recording

import ./crowd { Crowd }
import ./edge { Edge }
import ./hall { Hall }
import ./history { History, Trip }
import ./journey { Journey }
import ./plan { Carousel, Family, Porter, Problem, Traffic }
import ./ring { Position }

type Run {
  carousel: read Carousel,
  traffic: read Traffic,
  hall: Hall,
  edge: Edge,
  chutes: List<Chute>,
  // The bags of each flight that has any.
  bags_by_flight: Map<Int, List<Size>>,
  // How many bags of each flight are still on their carts.
  to_unload: Map<Int, Int>,
  // The families that are still to come, in order of arrival.
  expected: Deque<Size>,
  crowd: Crowd,
  // When each family can grab again.
  family_busy_until: List<Int>,
  porter_busy_until: List<Int>,
}
  claim every method {
    identical(@carousel, old @carousel) and identical(@traffic, old @traffic)
  }
  claim plan.is_sound(@carousel, @traffic)
  claim @hall.bags == @traffic.bags and @hall.length == @carousel.length
  claim @family_busy_until.size == @traffic.families.size
    and @porter_busy_until.size == @carousel.porters.size

  // Arriving, waiting and leaving.
  claim tracks_families(@expected.items(), @crowd.present, @hall.departures)
  claim have_arrived(@traffic, @crowd.present, @hall.now)
  claim left_after_arriving(@traffic, @hall.departures, @hall.now)
  claim wait_for_the_feed(@traffic, @crowd.dormant, @to_unload, @hall.journeys)
  claim counts_the_carts(@traffic, @to_unload, @hall.journeys)

  // Placing and locking.
  claim @edge.length == @carousel.length and @edge.walls == @carousel.walls
  claim @edge.is_as_of(@hall.now) and stood_while_present(@traffic, @edge, @hall.departures)
  claim assisted_stayed(@carousel, @traffic, @edge.past_stands, @hall.departures)
  claim has_bag_indexes_in_range(@traffic, @bags_by_flight)

  // Grabbing and lifting.
  claim picked_up_after_arriving(@traffic, @hall.journeys)
  claim grabbed_within_reach(@carousel, @traffic, @edge, @hall.journeys)
  claim lifted_fairly(@carousel, @traffic, @hall.journeys)

  // Feeding.
  claim queues_the_carts(@carousel, @traffic, @chutes, @hall.journeys)
  claim offered_at_chutes(@carousel, @traffic, @chutes, @hall.journeys, @hall.now)
  claim blocked_for_cause(@carousel, @traffic, @hall.journeys, @hall.now)

  // Storing.
  claim holds_the_stored(@carousel, @traffic, @chutes, @hall.journeys)
  claim stored_until_due(@carousel, @traffic, @chutes, @hall.journeys, @hall.now)
  claim @hall.capacity == @carousel.store.capacity
  claim @hall.store_peak == @hall.capacity or turned_none_away(@carousel, @traffic, @hall.journeys)

  // Ending. A grab, a lift or a turn at a chute keeps someone busy for one delay.
  claim are_free_by(@family_busy_until, @porter_busy_until, @chutes, @hall.now + plan.max_delay)

pub fn run(carousel: Carousel, traffic: Traffic) -> History fails Problem {
  claim never panics except [hall.out_of_time]
  claim terminates
  claim succeeds == plan.is_sound(carousel, traffic)
  claim if succeeds { result.follows_the_rules(carousel, traffic) }

  plan.check(carousel, traffic)
  var state = Run(carousel, traffic)
  state.finish()
  state.history()
}

fn Run.new(carousel: Carousel, traffic: Traffic) -> Run {
  proved require plan.is_sound(carousel, traffic)
  claim never panics
  claim result.edge.is_as_of(-1) and result.hall.now == 0
  claim every steps in result.hall.journeys { steps.offered is none }
  claim identical(result.carousel, carousel) and identical(result.traffic, traffic)

  families = traffic.families
  Run {
    carousel,
    traffic,
    hall: Hall(carousel.length, traffic.bags, families.size, carousel.store.capacity),
    edge: Edge(carousel.length, carousel.walls),
    chutes: loaded_chutes(carousel, traffic),
    bags_by_flight: group_bags_by_flight(traffic),
    to_unload: count_bags_by_flight(traffic),
    expected: Deque.of(indexes(families.size).sorted_by(family => families[family].arrives)),
    crowd: Crowd(),
    family_busy_until: List.filled(families.size, 0),
    porter_busy_until: List.filled(carousel.porters.size, 0),
  }
}

fn Run.finish(edit self) {
  proved require @edge.is_as_of(-1) and @hall.now == 0
  proved require every steps in @hall.journeys { steps.offered is none }
  claim never panics except [hall.out_of_time]
  claim terminates
  claim @is_over()

  // run/ending.stet explains why this loop ends.
  spec var rested = @hall.now + time_to_rest()
  loop {
    decreases (journey.moves_left(@hall.journeys), rested + @carousel.length + 1 - @hall.now)
    invariant @is_rested_by(rested)

    // Once the hall is rested, some bag moves before the time is up.
    invariant @hall.now <= rested
      or @has_move_coming(@hall.now, rested + @carousel.length + 1 - @hall.now)

    // Whoever grabs in this second took their place in an earlier one.
    invariant @edge.is_as_of(@hall.now - 1)

    spec before = self
    @step()
    if @is_over() { break }
    prove @has_moved_since(before)
        or @hall.now < rested
        or @has_move_coming(@hall.now + 1, rested + @carousel.length - @hall.now) by {
      if not @has_moved_since(before) and @hall.now >= rested { comes_closer(before, self, rested) }
    }

    spec rested = if @has_moved_since(before) { @hall.now + time_to_rest() } else { rested }
    proof still_blocked_for_cause(self)
    @hall.advance(1 + @quiet_seconds())
  }
}

// Plays out one second.
fn Run.step(edit self) {
  proved require @edge.is_as_of(@hall.now - 1)
  claim never panics
  claim terminates
  claim @hall.now == old @hall.now
  claim every chute in 0..@chutes.size { @has_no_gap_at(chute) }
  claim @has_moved_since(old self) or @is_still_since(old self)
  claim if @has_rested_since(old self) {
    (old self).has_none_in_reach()
      and (old self).has_none_at_porter()
      and (@is_over() or @can_move())
  }

  expected_before = @expected.size
  stands_before = @edge.past_stands.size

  @admit_families()
  @grab_bags()
  @lift_bags()
  @search_floor()
  @feed_bags()
  @release_families()
  @place_urgent_families()

  // Unless someone has arrived or given up a place, the others still won't find room.
  if @expected.size < expected_before or @edge.past_stands.size > stands_before {
    @place_other_families()
  }

  @set_families_aside()
}

fn Run.is_over(self) -> Bool { @expected.is_empty() and @crowd.present.is_empty() }

fn cart_of(traffic: Traffic, bag: Size) -> plan.Cart { traffic.carts[traffic.bags[bag].cart] }

spec fn chute_of(traffic: Traffic, bag: Int) -> Int {
  if traffic.bags.get(bag) is some(piece) and traffic.carts.get(piece.cart) is some(cart) {
    cart.chute
  } else {
    -1
  }
}

fn indexes(count: Size) -> List<Size> {
  claim result.size == count
    and every index in 0..count { result[index] == index and result.has(index) }

  List<Size>.filled_by(count, index => index)
}

spec fn has_no_repeats(items: [Size]) -> Bool { items.all_distinct(item => item) }
