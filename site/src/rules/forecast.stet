// What a plan should do over a whole day, if every bus had room. It answers at once, where the town
// takes hours to show a change.
import ./city { Stop, stop_count }
import ./day { Outing, Period, Tide }
import ./guide { Guide }
import ./plan { Color, Plan }

// `journey_seconds` is the average over all trips, and `boardings` has a day's for each color.
pub data Forecast { journey_seconds: F64, boardings: List<F64> }

pub fn Forecast.riders(self, color: Color) -> Int {
  @boardings[Int(color)].round().to_int_clamped()
}

// The other lines, from the one with fewest riders for each bus to the one with most.
pub fn Forecast.others_by_need(self, plan: Plan, color: Color) -> List<Color> {
  plan.colors()
    .filter(other => other != color)
    .sorted_by(other => @riders(other) / plan.buses(other))
}

pub fn Forecast.new(guide: Guide) -> Forecast {
  var boardings = List.filled(Color.all.size, 0.0), seconds = 0.0, trips = 0.0
  for destination in Stop.all {
    for from in Stop.all {
      trips += daily_trips[Int(destination)][Int(from)]
      seconds += daily_trips[Int(destination)][Int(from)]
        * F64(guide.advice(from, destination).seconds)
    }

    count_boardings(edit boardings, guide, destination, daily_trips[Int(destination)])
  }

  Forecast { journey_seconds: seconds / trips, boardings }
}

// The trips on an average day, by destination and then by origin.
const daily_trips: List<List<F64>> = add_up_the_tides()

fn add_up_the_tides() -> List<List<F64>> {
  var trips = List.filled(stop_count, List.filled(stop_count, 0.0))
  for outing in Outing.all {
    for tide in Tide.all {
      period = Period { tide, outing }
      total_weight = Stop.all.sum(to => Stop.all.sum(from => period.weight(from, to)))
      scale = F64(tide.hours * tide.trips_per_hour) / F64(total_weight * Outing.all.size)
      for to in Stop.all {
        for from in Stop.all {
          trips[Int(to)][Int(from)] += F64(period.weight(from, to)) * scale
        }
      }
    }
  }

  trips
}

// Pours the riders toward their destination. Every leg leads to a stop that's nearer in time, so
// starting from the farthest means that all of a stop's riders have reached it before they leave.
fn count_boardings(
  edit boardings: List<F64>,
  guide: Guide,
  destination: Stop,
  take riders: List<F64>,
) {
  for stop in Stop.all.sorted_by(stop => -guide.advice(stop, destination).seconds) {
    advice = guide.advice(stop, destination)
    if advice.walk_to is some(next) {
      riders[Int(next)] += riders[Int(stop)]
      continue
    }

    for offer in advice.choice.set() {
      share = riders[Int(stop)] * F64(offer.frequency) / F64(advice.choice.frequency())
      boardings[Int(offer.service.color)] += share
      calls = guide.ride(offer.service, stop, destination)
      riders[Int(calls[calls.size - 1])] += share
    }
  }
}
