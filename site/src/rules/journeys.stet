// Journeys as riders might really make them. People who share a start and an end still go different
// ways, since each takes whichever bus comes first.
import ./city { Neighborhood, Stop }
import ./day { Period }
import ./guide { Advice, Guide }
import ./plan { Color }
import ./services { Service }
import ./streets { Street }

// One street of a journey, on a line or else on foot.
pub data Step { street: Street, line: Color? }

pub data Journey { from: Stop, to: Stop, steps: List<Step> }

// `count` journeys between these stops, in the proportions in which they're made during the period.
// They're picked evenly and not at random, so a small change of plan changes few of them.
pub fn sample(
  guide: Guide,
  period: Period,
  starts: [Stop],
  ends: [Stop],
  count: Size,
) -> List<Journey> {
  trips = starts.flat_map(from => ends.filter(to => to != from).map(to => (from, to)))
  if trips.is_empty() { return [] }

  // A trip within a neighborhood has no weight, but can still be asked about by itself.
  weights = if trips.size == 1 { [1] } else { trips.map(((from, to)) => period.weight(from, to)) }
  if weights.sum() == 0 { return [] }

  List.filled_by(count, k => {
    var luck = (F64(k) + 0.5) / F64(count)
    (from, to) = trips[pick(edit luck, weights)]
    follow(guide, from, to, luck)
  })
}

// Picks the weight in whose share `luck` falls, from 0 to 1, and stretches that share over the same
// range for the next pick.
fn pick(edit luck: F64, weights: [Int]) -> Int {
  var rest = min(luck, 0.999_999) * F64(weights.sum())
  for index, weight in weights {
    if rest < F64(weight) {
      luck = rest / F64(weight)
      return index
    }

    rest -= F64(weight)
  }

  panic("some weight is positive")
}

fn follow(guide: Guide, from: Stop, to: Stop, take luck: F64) -> Journey {
  var here = from, steps = List<Step>()
  while here != to {
    advice = guide.advice(here, to)
    if advice.walk_to is some(next) {
      steps.push(Step { street: Street { from: here, to: next }, line: none })
      here = next
      continue
    }

    set = advice.choice.set()
    service = set[pick(edit luck, set.map(offer => offer.frequency))].service
    calls = guide.ride(service, here, to)
    for street in streets.along(streets.path_through(calls)) {
      steps.push(Step { street, line: service.color })
    }

    here = calls[calls.size - 1]
  }

  Journey { from, to, steps }
}
