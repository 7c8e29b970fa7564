import ./inherited

test "in the morning, people head for where the work is" {
  (guide, morning) = (Guide(inherited.plan()), Period { tide: :morning, outing: :fair })
  to_exchange =
    between(guide, morning, :orchards, Neighborhood.exchange.stops()) else panic("nobody goes")

  // The Exchange's 4 stops count 20 each, and all the stops outside The Orchards count 214.
  expect to_exchange.share == 80.0 / 214.0
  times = Neighborhood.orchards.stops()
    .flat_map(a => Neighborhood.exchange.stops().map(b => guide.advice(a, b).seconds))
  expect to_exchange.seconds == F64(times.sum()) / 16.0
  expect between(guide, morning, :orchards, Stop.all)?.share == 1.0
  expect between(guide, morning, :orchards, Neighborhood.orchards.stops()) is none
}
