import ./reclaim/samples

test "the flights' summaries account for every family and bag" (seed: Int) {
  (carousel, traffic) = samples.crowded_plan(seed)
  report = simulate(carousel, traffic)
  expect report.flights.sum(flight => flight.families) == traffic.families.size
  expect report.flights.sum(flight => flight.bags) == traffic.bags.size
  expect report.flights.sum(flight => flight.stranded)
    == report.history.departures.count(left => left is none)
}
