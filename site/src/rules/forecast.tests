import ./inherited
import ./samples { Edit }
import ./services

test "an average day has all of the tides' trips" {
  total = daily_trips.sum(row => row.sum())
  expect (total - F64(2 * 3 * 2600 + 6 * 1700 + 4 * 1500 + 8 * 250)).abs() < 0.01
}

test "two lines with the same calls share riders by their buses" {
  calls: List<Stop> = [:cider_press, :market, :exchange, :larkrise]
  forecast = Forecast(Guide(samples.plan_of([(:red, 45, calls), (:blue, 15, calls)])))
  expect forecast.riders(:blue) > 1000
    and (forecast.riders(:red) - 3 * forecast.riders(:blue)).abs() <= 3
}

test "moving a bus between two lines changes the crowds on all the others" {
  var plan = inherited.plan()
  before = Forecast(Guide(plan))
  plan.move_bus(:violet, :orange)
  after = Forecast(Guide(plan))
  expect after.riders(:orange) > before.riders(:orange)
  expect after.riders(:violet) < before.riders(:violet)
  expect plan.colors().all(color => after.riders(color) != before.riders(color))
}

test "riders who change lines are counted on both" {
  guide =
    Guide(samples.plan_of([(:red, 30, [:pear_lane, :market]), (:blue, 30, [:market, :heath])]))
  var boardings = List.filled(Color.all.size, 0.0)
  count_boardings(edit boardings, guide, :heath, Stop.all.map(stop => match stop {
    :pear_lane => 8.0
    :market => 2.0
    else => 0.0
  }))

  expect boardings[Int(Color.red)] == 8.0 and boardings[Int(Color.blue)] == 10.0
}

// How many times one rider expects to board a line, by following every way that they might go.
fn plain_boardings(guide: Guide, color: Color, at: Stop, destination: Stop) -> F64 {
  if at == destination { return 0.0 }
  advice = guide.advice(at, destination)
  if advice.walk_to is some(next) { return plain_boardings(guide, color, next, destination) }

  var weighted = 0.0, often = 0.0
  for service in services.all(guide.plan).filter(it => advice.boards(it)) {
    frequency = F64(services.frequency(guide.plan.lines[service.color]))
    end = guide.ride(service, at, destination).last() else panic("a ride has calls")
    here = if service.color == color { 1.0 } else { 0.0 }
    weighted += frequency * (here + plain_boardings(guide, color, end, destination))
    often += frequency
  }

  weighted / often
}

// The sum of some measure over all of a day's trips.
fn over_a_day(measure: fn(Stop, Stop) -> F64) -> F64 {
  Stop.all.sum(to => Stop.all.sum(from => daily_trips[Int(to)][Int(from)] * measure(from, to)))
}

test "the forecast agrees with following each trip by itself" (changes: List<Edit>, color: Color) {
  guide = Guide(samples.edited(changes))
  forecast = Forecast(guide)
  boardings = over_a_day((from, to) => plain_boardings(guide, color, from, to))
  expect (forecast.boardings[Int(color)] - boardings).abs() < 0.001

  seconds = over_a_day((from, to) => F64(guide.advice(from, to).seconds))
  expect (forecast.journey_seconds - seconds / over_a_day((_, _) => 1.0)).abs() < 0.001
}

test "a line's need is its riders for each bus, and not its riders" {
  plan = samples.corridor(40, 5)
  forecast = Forecast {
    journey_seconds: 0.0,
    boardings: Color.all.map(color => if color == :red { 4000.0 } else { 1000.0 }),
  }

  expect forecast.others_by_need(plan, :pink) == [:white, :red, :orange]
  expect forecast.others_by_need(plan, :red) == [:white, :orange]
}
