// A plan's trial: one whole day in a town of its own.
import random
import ./crowd { population }
import ./crowding { Crowding, Hotspot }
import ./day { Outing, Period, hour }
import ./guide { Guide }
import ./outcomes { Fate, Figures, Outcome, Start }
import ./plan { Plan }
import ./town { Town, step_seconds }

const buses_start = 14 * hour
pub const trips_start = 16 * hour
const trips_end = trips_start + day.day
const deadline = trips_end + day.day

// The trips are drawn apart from the traffic, so that no plan can change them.
const trips_seed = 7
const traffic_seed = 8

// The day's trips, in order. They come at the same rates as on a visit.
pub fn starts_for(outing: Outing) -> List<Start> {
  var starts = List<Start>(), due = 0, rng = random.new(trips_seed)
  for time in trips_start..trips_end by step_seconds {
    period = Period { tide: day.period_at(time).tide, outing }
    for trip in period.draw_trips(step_seconds, edit due, edit rng) {
      starts.push(Start { trip, time: time + step_seconds })
    }
  }

  starts
}

// `riders` has an id for each trip that's been offered so far, or none if it was skipped.
// `journey_seconds` has the riders who have arrived.
pub type Trial {
  pub readonly outing: Outing,
  pub readonly town: Town,
  starts: List<Start>,
  riders: List<Int?> = [],
  journey_seconds: Map<Int, Int> = Map(),
  crowding: Crowding = Crowding(),
}
  // The trips depend on the outing alone.
  claim @starts == starts_for(@outing)
  claim every method { @outing == old @outing }

pub fn Trial.new(plan: Plan, outing: Outing) -> Trial {
  claim result.outing == outing

  Trial {
    outing,
    town: Town(Guide(plan), traffic_seed, now: buses_start),
    starts: starts_for(outing),
  }
}

fn Trial.travelers(self) -> Int { population - @town.crowd.indoors.sum() }

pub fn Trial.is_over(self) -> Bool {
  @town.now >= deadline or (@town.now >= trips_end and @travelers() == 0)
}

// The share of the trips that are done with, from 0 to 1.
pub fn Trial.progress(self) -> F64 {
  if @is_over() { 1.0 } else { F64(@riders.size - @travelers()) / F64(@starts.size) }
}

// Runs for this much of the town's time, unless it's over sooner.
pub fn Trial.run(edit self, seconds: Int) {
  until = @town.now + seconds
  while @town.now < until and not @is_over() { @step() }
}

fn Trial.step(edit self) {
  waiting = @starts[@riders.size..]
  due = waiting.find_where(start => start.time > @town.now + step_seconds) else waiting.size
  @town.step_with(waiting[..due].map(start => start.trip))
  @riders.extend(@town.news.set_out)
  for rider in @town.news.arrived { @journey_seconds[rider.id] = @town.now - rider.set_out }
  for departure in @town.news.departures { @crowding.record(departure, @town.now) }
}

// What became of each trip, once the trial is over.
pub fn Trial.outcomes(self) -> List<Outcome> {
  require @is_over()
  claim result.map(it => it.start) == starts_for(@outing)

  List.filled_by(@starts.size, k => Outcome { start: @starts[k], fate: @fate(k) })
}

fn Trial.fate(self, trip: Size) -> Fate {
  id = @riders[trip] else return :skipped
  seconds = @journey_seconds.get(id) else return :unfinished(@town.now - @starts[trip].time)
  :arrived(seconds)
}

// What a trial found, and of which plan. It `ended` at this time on its town's clock.
pub data Findings {
  plan: Plan,
  figures: Figures,
  crowding: Crowding,
  hotspots: List<Hotspot>,
  ended: Int,
}

pub fn Trial.findings(self) -> Findings {
  require @is_over()
  claim result.figures.arrived + result.figures.unfinished + result.figures.skipped
    == starts_for(@outing).size

  plan = @town.guide.plan
  Findings {
    plan,
    figures: Figures(@outcomes()),
    crowding: @crowding,
    hotspots: @crowding.hotspots(plan),
    ended: @town.now,
  }
}
