// Writes the history of a run that's over. Its rules follow from what the Run has kept true.

part of run

fn Run.history(self) -> History {
  proved require @is_over()
  claim never panics
  claim result.follows_the_rules(@carousel, @traffic)

  record = History {
    trips: @hall.journeys.map(trip_of),
    departures: @hall.departures.map(left => left else panic("a run ends when all have left")),
    stands: @edge.stands(),
    ended: @hall.now,
    store_peak: @hall.store_peak,
  }

  // Nobody is at the edge any more, so each place that a family had is among the stands.
  prove every family: Size { not @edge.occupants.has(family) }
  prove every family: Size, place: ring.Arc, time: Int {
    if @edge.had(family, place, time) {
      any stand in record.stands {
        stand.family == family and stand.place == place and stand.from < time <= stand.until
      }
    }
  }

  // The peak was measured on the journeys, and the trips take up the same room.
  prove every time in 0..=@hall.now {
    record.room_taken(time) == journey.room_taken(@hall.journeys, time)
  }

  // A bag had no gap in any second from when it was offered until it entered.
  prove every bag, trip in record.trips {
    every time in trip.offered..trip.entry.time {
      had_no_gap(@carousel, @traffic, @hall.journeys, bag, time)
    }
  }

  prove record.blocks_only_for_lack_of_a_gap(@carousel, @traffic)

  record
}

fn trip_of(steps: Journey) -> Trip {
  Journey { stored, offered: some(offered), entry: some(entry), lift, pickup: some(pickup) } =
    steps else panic("a run ends only when every bag has been picked up")

  Trip { stored, offered, entry, lift, pickup }
}
