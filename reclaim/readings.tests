// Short ways for tests to read a run's history.

import ./history { History }

pub fn entry_times(history: History) -> List<Int> { history.trips.map(trip => trip.entry.time) }

// A family stood at the place that starts `at`, from one time until another.
pub data Stay { at: Int, from: Int, until: Int }

pub fn stays_of(history: History, family: Size) -> List<Stay> {
  history.stands
    .filter(stand => stand.family == family)
    .map(stand => Stay { at: stand.place.start, from: stand.from, until: stand.until })
}
