import ./city { Neighborhood, Stop }
import ./crowd { Crowd }
import ./crowding { Count, Place }
import ./inherited
import ./samples { Edit, tried }
import ./services
import ./watching

fn minutes(figures: Figures) -> F64 { (figures.times else panic("no journeys")).average() / 60.0 }

fn worst_places(findings: Findings) -> List<Text> {
  findings.hotspots.map(it => {
    Place { service, stop } = it.place
    "{service.color.name} to {service.calls(findings.plan).last()?.name else ""} at {stop.name}"
  })
}

fn counts(figures: Figures) -> (Int, Int, Int) {
  (figures.arrived, figures.unfinished, figures.skipped)
}

test "the day's trips run from 16:00 to 16:00, and the evening's go to the chosen outing" {
  for outing in Outing.all {
    starts = starts_for(outing)
    expect starts.size == 33_800 and starts.is_sorted_by(start => start.time)
    expect starts[0].time == 16 * hour + 3 and starts[33_799].time == 40 * hour

    going_out = starts.filter(start => 19 * hour < start.time <= 21 * hour)
    favorite =
      Neighborhood.all.max_by(it => going_out.count(start => start.trip.to.neighborhood == it))
    expect going_out.size == 3000 and favorite == outing.venue
  }
}

test "buses run empty from 14:00, and people start where they do on a visit" {
  var trial = Trial(inherited.plan(), :fair)
  expect trial.town.now == 14 * hour
  trial.run(2 * hour)
  expect trial.town.crowd == Crowd() and trial.progress() == 0.0
  expect trial.town.buses.all(bus => bus.is_in_service and bus.started > 15 * hour)
}

test "under the first plan everyone arrives, and the trial ends with the last of them" {
  set_time_limit(2m)
  trial = tried(inherited.plan(), :fair)
  fair = Figures(trial.outcomes())
  expect counts(fair) == (33_800, 0, 0) and 25.5 <= minutes(fair) <= 28.0
  expect trial.outcomes().map(it => it.start.time + (it.fate.seconds() else 0)).max()
    == trial.town.now
  expect worst_places(trial.findings())[0] == "blue to dunes at market"
  expect trial.findings().hotspots[0].worst_hour is 20 | 21
  expect 23.0 <= minutes(Figures(tried(inherited.plan(), :night_market).outcomes())) <= 25.0
}

test "with every bus at the beach, everyone arrives, mostly on foot, and nobody is left behind" {
  set_time_limit(2m)
  for outing in Outing.all {
    found = tried(samples.beach_shuttle(), outing).findings()
    expect counts(found.figures) == (33_800, 0, 0) and 55.0 <= minutes(found.figures) <= 58.0
    expect found.hotspots.is_empty() and found.crowding.left_behind.is_empty()

    places = services.all(found.plan).flat_map(it => crowding.places_on(it, found.plan))
    rides = places.sum(place => List.filled_by(64, at => found.crowding.at(place, at).riders).sum())
    expect 0 < rides < 33_800 / 8
  }
}

// The outcomes agree with where the town's people are at the end.
fn check_outcomes(trial: Trial) {
  outcomes = trial.outcomes()
  expect outcomes.map(it => it.start) == starts_for(trial.outing)

  still_out = watching.travelers(trial.town.crowd).values()
  expect outcomes.filter(it => it.fate is :unfinished(_)).map(it => (it.start.trip.to, it.fate))
    == still_out
      .sorted_by(rider => rider.id)
      .map(rider => (rider.destination, Fate.unfinished(64 * hour - rider.set_out)))

  var indoors = Crowd().indoors.map(count => Int(count))
  for it in outcomes {
    if it.fate != :skipped { indoors[Int(it.start.trip.from)] -= 1 }
    if it.fate is :arrived(_) { indoors[Int(it.start.trip.to)] += 1 }
  }

  expect indoors == trial.town.crowd.indoors.map(count => Int(count))
}

test "with one bus across the river, hundreds are still traveling a day after the last set out" {
  set_time_limit(2m)
  trial = tried(samples.bottleneck(), :fair)
  figures = Figures(trial.outcomes())
  expect 200 <= figures.unfinished < 1000 and figures.skipped > 0 and minutes(figures) > 300.0
  expect figures.arrived + figures.unfinished + figures.skipped == 33_800
  expect trial.town.now == 64 * hour
  expect worst_places(trial.findings())[..2].sorted()
    == ["red to bridgefoot at market", "red to market at bridgefoot"]
  check_outcomes(trial)
}

test "any plan is offered the same trips, and each is counted once" (
  changes: List<Edit>,
  outing: Outing,
) {
  set_time_limit(10m)
  check_outcomes(tried(samples.edited(changes), outing))
}

test "a plan gives the same results, however its lines are listed and its run is divided" {
  set_time_limit(2m)
  plan = samples.more_orange()
  var again = Trial(
    samples.plan_of(
      plan.colors()
        .reversed()
        .map(color => (color, plan.buses(color), List<Stop>() + plan.lines[color].calls))
    ),
    :football,
  )
  while not again.is_over() {
    before = again.progress()
    again.run(1000)
    expect before <= again.progress() <= 1.0
  }

  once = tried(plan, :football)
  expect again.outcomes() == once.outcomes() and again.findings() == once.findings()
}

test "taking buses from Green crowds Violet, which wasn't changed" {
  set_time_limit(2m)
  places = worst_places(tried(samples.more_orange(), :fair).findings())
  expect places.size == 5 and places.has("violet to shipyard at bridgefoot")
  expect places.has("violet to shipyard at boathouse")
}

// This watches the buses and the riders' marks, and doesn't read the town's news.
test "the loads, and the journeys left behind, are those that can be seen in the trial's town" {
  set_time_limit(5m)
  var trial = Trial(inherited.plan(), :night_market)
  var loads = Map<(Place, Int), List<Int>>(), marked = Set<Int>()
  while not trial.is_over() {
    before = copy trial.town.buses
    trial.run(step_seconds)
    for id, bus in before {
      if not bus.is_standing or trial.town.buses[id].is_standing { continue }
      key = (Place { service: bus.service, stop: bus.to }, trial.town.now / hour)
      loads.get_or_insert(key, []).push(trial.town.crowd.aboard[id].size)
      for riders in trial.town.crowd.queues + trial.town.crowd.aboard {
        for rider in riders {
          if rider.was_left_behind { marked.add(rider.id) }
        }
      }
    }
  }

  found = trial.findings().crowding
  expect found.left_behind == marked and marked.size > 1000
  for (place, at), riders in loads {
    expect Count { ..found.at(place, at), passes: 0 }
      == Count { buses: riders.size, riders: riders.sum() }
  }
}
