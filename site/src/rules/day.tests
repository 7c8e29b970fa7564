expect clock_text(16 * hour + 5 * 60 + 59) == "Mon 16:05"
expect clock_text(8 * day + 30) == "Tue 00:00"
expect Tide.all.sum(tide => tide.hours) == 24

test "the tides follow the clock, and the outing changes each day" {
  expect period_at(7 * hour - 1).tide == :night
  expect period_at(7 * hour).headline() == "Morning rush"
  expect period_at(16 * hour).headline() == "Evening rush"
  expect period_at(19 * hour).headline() == "Off to the match"
  expect period_at(day + 22 * hour).headline() == "Home from the fair"
}

test "every trip is made in reverse as often, later in the day" (outing: Outing, a: Stop, b: Stop) {
  for (out, back) in [
    (Tide.morning, Tide.evening),
    (:going_out, :going_home),
    (:midday, :midday),
    (:night, :night),
  ] {
    expect Period { tide: out, outing }.weight(a, b) == Period { tide: back, outing }.weight(b, a)
    expect out.hours * out.trips_per_hour == back.hours * back.trips_per_hour
  }
}

test "about half of those who go out are going to the venue" {
  var rng = random.new(1)
  trips = List.filled_by(1000, _ => period_at(19 * hour).random_trip(edit rng))
  expect 400 < trips.count(trip => trip.to.neighborhood == :eel_island) < 550
  expect trips.all(trip => trip.from.neighborhood != trip.to.neighborhood)
}
