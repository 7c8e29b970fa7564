// Where a neighborhood's people are going, and how long they expect it to take.
import ./city { Neighborhood, Stop }
import ./day { Period }
import ./guide { Guide }

// `share` is of all the trips that start in the neighborhood, from 0 to 1.
pub data Outlook { share: F64, seconds: F64 }

// It's none if no trips end at these stops.
pub fn between(guide: Guide, period: Period, from: Neighborhood, ends: [Stop]) -> Outlook? {
  var all_trips = 0, trips = 0, seconds = 0
  for start in from.stops() {
    all_trips += Stop.all.sum(end => period.weight(start, end))
    trips += ends.sum(end => period.weight(start, end))
    seconds += ends.sum(end => period.weight(start, end) * guide.advice(start, end).seconds)
  }

  if trips == 0 { return none }
  Outlook { share: F64(trips) / F64(all_trips), seconds: F64(seconds) / F64(trips) }
}
