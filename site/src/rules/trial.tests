import ./city { Neighborhood, Stop }
import ./crowd { Crowd }
import ./inherited
import ./outcomes { Figures }
import ./samples { Edit }
import ./watching

pub fn tried(plan: Plan, outing: Outing) -> Trial {
  var trial = Trial(plan, outing)
  while not trial.is_over() { trial.run(hour) }
  trial
}

fn minutes(figures: Figures) -> F64 { (figures.times else panic("no journeys")).average() / 60.0 }

fn counts(figures: Figures) -> (Int, Int, Int) {
  (figures.arrived, figures.unfinished, figures.skipped)
}

test "the day's trips run from 16:00 to 16:00, and the evening's go to the chosen outing" {
  for outing in Outing.all {
    starts = starts_for(outing)
    expect starts.size == 33_800 and starts.is_sorted_by(start => start.time)
    expect starts[0].time == 16 * hour + 3 and starts[33_799].time == 40 * hour

    going_out = starts.filter(start => 19 * hour < start.time <= 21 * hour)
    favorite =
      Neighborhood.all.max_by(it => going_out.count(start => start.trip.to.neighborhood == it))
    expect going_out.size == 3000 and favorite == outing.venue
  }
}

test "buses run empty from 14:00, and people start where they do on a visit" {
  var trial = Trial(inherited.plan(), :fair)
  expect trial.town.now == 14 * hour
  trial.run(2 * hour)
  expect trial.town.crowd == Crowd() and trial.progress() == 0.0
  expect trial.town.buses.all(bus => bus.is_in_service and bus.started > 15 * hour)
}

test "under the first plan everyone arrives, and the trial ends with the last of them" {
  set_time_limit(2m)
  trial = tried(inherited.plan(), :fair)
  fair = Figures(trial.outcomes())
  expect counts(fair) == (33_800, 0, 0) and 25.5 <= minutes(fair) <= 28.0
  expect trial.outcomes().map(it => it.start.time + (it.fate.seconds() else 0)).max()
    == trial.town.now
  expect 23.0 <= minutes(Figures(tried(inherited.plan(), :night_market).outcomes())) <= 25.0
}

test "with every bus at the beach, everyone still arrives" {
  set_time_limit(2m)
  for outing in Outing.all {
    figures = Figures(tried(samples.beach_shuttle(), outing).outcomes())
    expect counts(figures) == (33_800, 0, 0) and 55.0 <= minutes(figures) <= 58.0
  }
}

// The outcomes agree with where the town's people are at the end.
fn check_outcomes(trial: Trial) {
  outcomes = trial.outcomes()
  expect outcomes.map(it => it.start) == starts_for(trial.outing)

  still_out = watching.travelers(trial.town.crowd).values()
  expect outcomes.filter(it => it.fate is :unfinished(_)).map(it => (it.start.trip.to, it.fate))
    == still_out
      .sorted_by(rider => rider.id)
      .map(rider => (rider.destination, Fate.unfinished(64 * hour - rider.set_out)))

  var indoors = Crowd().indoors.map(count => Int(count))
  for it in outcomes {
    if it.fate != :skipped { indoors[Int(it.start.trip.from)] -= 1 }
    if it.fate is :arrived(_) { indoors[Int(it.start.trip.to)] += 1 }
  }

  expect indoors == trial.town.crowd.indoors.map(count => Int(count))
}

test "with one bus across the river, hundreds are still traveling a day after the last set out" {
  set_time_limit(2m)
  trial = tried(samples.bottleneck(), :fair)
  figures = Figures(trial.outcomes())
  expect 200 <= figures.unfinished < 1000 and figures.skipped > 0 and minutes(figures) > 300.0
  expect figures.arrived + figures.unfinished + figures.skipped == 33_800
  expect trial.town.now == 64 * hour
  check_outcomes(trial)
}

test "any plan is offered the same trips, and each is counted once" (
  changes: List<Edit>,
  outing: Outing,
) {
  set_time_limit(10m)
  check_outcomes(tried(samples.edited(changes), outing))
}

test "a plan gives the same results, however its lines are listed and its run is divided" {
  set_time_limit(2m)
  plan = samples.more_orange()
  var again = Trial(
    samples.plan_of(
      plan.colors()
        .reversed()
        .map(color => (color, plan.buses(color), List<Stop>() + plan.lines[color].calls))
    ),
    :football,
  )
  while not again.is_over() {
    before = again.progress()
    again.run(1000)
    expect before <= again.progress() <= 1.0
  }

  expect again.outcomes() == tried(plan, :football).outcomes()
}
