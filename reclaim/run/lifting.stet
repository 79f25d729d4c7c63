// Has porters lift bags that have circled too long, and families find them on the floor.

part of run

fn Run.lift_bags(edit self) {
  claim never panics
  claim @has_moved_since(old self) or @is_still_since(old self)
  claim if @has_rested_since(old self) { (old self).has_none_at_porter() }

  for index, porter in @carousel.porters {
    invariant lifted_fairly(@carousel, @traffic, @hall.journeys)
    invariant @has_moved_since(old self)
      or (identical(@hall, old @hall) and @porter_busy_until == old @porter_busy_until)
    invariant if index > 0 and @has_rested_since(old self) { (old self).has_none_at_porter() }

    if @hall.now < @porter_busy_until[index] { continue }

    ride = ride_time(@carousel, porter)
    prove ride <= longest_ride()
    if @hall.lift(index, edge.passing_point(@carousel, @hall.now, porter.position), ride) {
      @porter_busy_until[index] = @hall.now + porter.lift_time
    }
  }
}

// How long a bag has to be on the belt before a porter will lift it.
fn ride_time(carousel: Carousel, porter: Porter) -> Int {
  (porter.laps * carousel.length).ceil_div(carousel.speed)
}

// A family needs no place at the edge for this.
fn Run.search_floor(edit self) {
  claim never panics
  claim @has_moved_since(old self) or @is_still_since(old self)
  claim if (old self).is_rested_by(@hall.now) and @expected.is_empty() { @has_none(:on_floor) }

  since = @hall.now - @carousel.floor_time
  for at, family in @crowd.active {
    invariant @has_moved_since(old self) or @hall.journeys == old @hall.journeys
    invariant every bag, steps in @hall.journeys {
      steps.lift == (old @hall).journeys[bag].lift
        and if (old self).is_rested_by(@hall.now)
            and @crowd.active[..at].has(@traffic.bags[bag].family) {
              steps.place() != :on_floor
            }
    }

    if @traffic.families[family].arrives <= since { @hall.collect_from_floor(family, since) }
  }

  // A family with a bag on the floor has neither left nor been set aside.
  prove every bag, steps in @hall.journeys {
    if @expected.is_empty() and steps.place() == :on_floor {
      @crowd.active.has(@traffic.bags[bag].family)
    }
  }
}

spec fn lifted_fairly(carousel: Carousel, traffic: Traffic, journeys: [Journey]) -> Bool {
  opaque

  every steps in journeys {
    if steps.lift is some(lift) {
      steps.entry is some(entry)
        and history.is_fair_lift(carousel, entry, lift)
        and if steps.pickup is some(pickup) {
          traffic.families.get(pickup.family) is some(party)
            and max(lift.time, party.arrives) + carousel.floor_time <= pickup.time
        }
    }
  }
}
