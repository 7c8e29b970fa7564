import ./inherited
import ./samples

test "an average day has all of the tides' trips" {
  total = daily_trips.sum(row => row.sum())
  expect (total - F64(2 * 3 * 2600 + 6 * 1700 + 4 * 1500 + 8 * 250)).abs() < 0.01
}

test "two lines with the same calls share riders by their buses" {
  calls: List<Stop> = [:cider_press, :market, :exchange, :larkrise]
  forecast = Forecast(Guide(samples.plan_of([(:red, 45, calls), (:blue, 15, calls)])))
  expect forecast.riders(:blue) > 1000
    and (forecast.riders(:red) - 3 * forecast.riders(:blue)).abs() <= 3
}

test "moving a bus between two lines changes the crowds on all the others" {
  var plan = inherited.plan()
  before = Forecast(Guide(plan))
  plan.move_bus(:violet, :orange)
  after = Forecast(Guide(plan))
  expect after.riders(:orange) > before.riders(:orange)
  expect after.riders(:violet) < before.riders(:violet)
  expect plan.colors().all(color => after.riders(color) != before.riders(color))
}

test "riders who change lines are counted on both" {
  guide =
    Guide(samples.plan_of([(:red, 30, [:pear_lane, :market]), (:blue, 30, [:market, :heath])]))
  var boardings = List.filled(Color.all.size, 0.0)
  count_boardings(edit boardings, guide, :heath, Stop.all.map(stop => match stop {
    :pear_lane => 8.0
    :market => 2.0
    else => 0.0
  }))

  expect boardings[Int(Color.red)] == 8.0 and boardings[Int(Color.blue)] == 10.0
}
