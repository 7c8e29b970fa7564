import ./inherited
import ./samples { Edit }
import ./services

const evening = Period { tide: :evening, outing: :football }

test "journeys split between the lines in the set by how often they come" {
  guide = Guide(samples.corridor(5, 3))
  set = guide.advice(:cider_press, :exchange).choice.set()

  // Orange has 3 buses on a round trip of 1,620 seconds, and Red has 5 on one of 1,978.
  expect set.map(offer => offer.frequency) == [6666, 9100]
  journeys = sample(guide, evening, [:cider_press], [:exchange], 100)
  expect journeys.count(journey => journey.steps[0].line == :orange) == 42
}

test "a journey is unbroken from its start to its end" (changes: List<Edit>, home: Neighborhood) {
  for journey in sample(Guide(samples.edited(changes)), evening, home.stops(), Stop.all, 60) {
    expect journey.from.neighborhood == home and journey.to.neighborhood != home
    var here = journey.from
    for step in journey.steps {
      expect step.street.from == here and streets.neighbors(here).has(step.street.to)
      here = step.street.to
    }

    expect here == journey.to
  }
}

test "there are no journeys from a place to itself" {
  guide = Guide(samples.corridor(5, 3))
  expect sample(guide, evening, [:pier], [:pier], 10).is_empty()
  expect sample(guide, evening, Neighborhood.strand.stops(), Neighborhood.strand.stops(), 10)
    .is_empty()
}

test "a journey begins with the walk that's advised, or with a line in the set" (
  changes: List<Edit>,
  to: Stop,
) {
  guide = Guide(samples.edited(changes))
  for from in Stop.all.filter(it => it != to) {
    advice = guide.advice(from, to)
    set = services.all(guide.plan).filter(it => advice.boards(it)).map(it => it.color)
    for journey in sample(guide, evening, [from], [to], 20) {
      first = journey.steps[0]
      expect if first.line is some(color) {
        set.has(color)
      } else {
        advice.walk_to == first.street.to
      }
    }
  }
}

test "a neighborhood's journeys go where its people do" {
  morning = Period { tide: :morning, outing: :fair }
  journeys =
    sample(Guide(inherited.plan()), morning, Neighborhood.orchards.stops(), Stop.all, 4 * 214)

  // The Exchange's 4 stops count 20 each, and all the stops outside The Orchards count 214.
  expect journeys.count(journey => journey.to.neighborhood == :exchange) == 4 * 80
}
