// Watches a town from the pavement, and checks each step and each change of plan against the rules.
// It keeps its own record of when each rider joined a queue, and never reads their turns. It
// can't watch through daybreak, when the tally starts afresh.
import ./bus { Bus }
import ./city { Stop }
import ./crowd { Crowd, Rider }
import ./guide { Advice, Guide }
import ./plan { Color, Plan }
import ./services { Service }
import ./streets
import ./town { Tally, Town, step_seconds }

// A rider's stay at a stop, which lasts until they walk off or their bus leaves. `since` is none if
// it began before the watch did.
data Visit { stop: Stop, since: Int?, was_left_behind: Bool }

// `crowd`, `buses` and `tally` are as they were at the last look. `departures` has the last time
// that each service set out from its first call, since its line was last changed. `diverted` are
// the buses that have lost the call that they were making for, and haven't reached a stop since.
pub type Watch {
  pub readonly town: Town,
  crowd: Crowd,
  buses: List<Bus>,
  tally: Tally,
  visits: Map<Int, Visit>,
  departures: Map<Service, Int> = Map(),
  changed_at: Map<Color, Int> = Map(),
  diverted: Set<Int> = Set(),
}

pub fn ids(riders: [Rider]) -> List<Int> { riders.map(rider => rider.id) }

pub fn Watch.new(take town: Town) -> Watch {
  var visits = Map<Int, Visit>()
  for stop in Stop.all {
    for rider in riders_at(town, stop) {
      visits[rider.id] = Visit { stop, since: none, was_left_behind: rider.was_left_behind }
    }
  }

  Watch { crowd: town.crowd, buses: town.buses, tally: town.today, visits, town }
}

fn riders_at(town: Town, stop: Stop) -> List<Rider> {
  var riders: List<Rider> = town.crowd.queue(stop)
  for id, it in town.buses {
    if it.is_standing and it.to == stop { riders.extend(town.crowd.aboard[id]) }
  }

  riders
}

pub fn Watch.run(edit self, steps: Int) {
  for _ in 0..steps {
    @town.run_until(@town.now + step_seconds)
    for stop in Stop.all {
      waiting = ids(@town.crowd.queue(stop))
      expect waiting.starts_with(ids(@crowd.queue(stop)).filter(id => waiting.has(id)))
    }

    var gone = List<Int>()
    for id, before in @buses {
      after = @town.buses[id]
      if after.is_standing and not before.is_standing { @check_call(id) }
      if before.is_standing and not after.is_standing { gone.push(id) }
      if not before.is_in_service { @check_empty_run(id) }
      if after.to != before.to { check_street(before, after) }
      if after.to != before.to and before.is_in_service and not before.is_standing {
        @check_passing(id)
      }

      if after.started != before.started { @diverted.swap_remove(id) }
    }

    for id in gone { @check_departure(id) }
    @check_news(gone)
    @look(gone)
  }
}

// ## Buses

// A bus drives from one street into the next, at about the speed that riders expect.
fn check_street(before: Bus, after: Bus) {
  expect after.from == before.to and streets.neighbors(after.from).has(after.to)
  expect before.until <= after.started <= before.until + step_seconds
  usual = streets.driving_seconds(after.from, after.to)
  expect usual * 85 / 100 <= after.until - after.started <= usual * 115 / 100
}

// A bus pulls in at the call that it was making for, and keeps those who do best to stay.
fn Watch.check_call(self, id: Int) {
  (before, after) = (@buses[id], @town.buses[id])
  calls = after.service.calls(@town.guide.plan)
  has_turned = before.service != after.service
  expect after.is_in_service and after.to == before.target and calls.has(after.to)
  expect after.service.color == before.service.color
  expect has_turned == (before.service.calls(@town.guide.plan).last() == after.to)

  rest = if has_turned { 60 + 90 } else { 60 }
  expect if after.to == calls[0] {
    after.until >= @town.now + rest
  } else {
    after.until == @town.now + rest
  }

  expect ids(@town.crowd.aboard[id]).starts_with(ids(@seated(id)))
}

// Those who should have stayed aboard since the last look. Anyone else on the bus has boarded it,
// even if they got off it a moment before.
fn Watch.seated(self, id: Int) -> List<Rider> {
  before = @buses[id]
  if before.is_standing or not @town.buses[id].is_standing { return @crowd.aboard[id] }
  @crowd.aboard[id].filter(
    rider => before.is_in_service and @advice(id, rider).stays_on(before.service)
  )
}

// A bus leaves for its next call, and at the start of a run leaves a gap behind the one before.
fn Watch.check_departure(edit self, id: Int) {
  (stop, service) = (@buses[id].to, @buses[id].service)
  calls = service.calls(@town.guide.plan)
  expect streets.along(calls).has(streets.Street { from: stop, to: @town.buses[id].target })
  if stop != calls[0] or @buses[id].started <= (@changed_at.get(service.color) else 0) { return }

  gap = services.headway_seconds(@town.guide.plan.lines[service.color]) * 4 / 5
  if @departures.get(service) is some(last) { expect @town.now - last > gap - step_seconds }
  @departures[service] = @town.now
}

// Nobody gets off between calls, unless the bus has just lost its next one and that's quicker.
fn Watch.check_passing(self, id: Int) {
  (here, guide) = (@buses[id].to, @town.guide)
  ahead = calls_ahead(@buses[id], guide.plan)
  staying = @crowd.aboard[id].filter(rider => {
    var seconds = streets.driving_seconds(here, ahead[0])
    var best = seconds + guide.advice(ahead[0], rider.destination).seconds
    for hop in streets.along(ahead) {
      seconds += services.hop_seconds(hop.from, hop.to)
      best = min(best, seconds + guide.advice(hop.to, rider.destination).seconds)
    }

    not @diverted.has(id) or best <= guide.advice(here, rider.destination).seconds
  })

  expect ids(@town.crowd.aboard[id]) == ids(staying)
}

// The calls that a bus has still to make on this run.
fn calls_ahead(it: Bus, plan: Plan) -> List<Stop> {
  calls = it.service.calls(plan)
  calls[calls.find(it.target) else panic("a bus makes for a call of its line")..]
}

// A bus that's been moved picks nobody up, and is empty from the first stop that it passes.
fn Watch.check_empty_run(self, id: Int) {
  if @town.buses[id].is_in_service { return }
  has_passed_a_stop = @town.buses[id].from == @buses[id].to
  expect @town.crowd.aboard[id] == if has_passed_a_stop { [] } else { @crowd.aboard[id] }
}

// ## A new plan

pub fn Watch.adopt(edit self, plan: Plan) {
  earlier = copy @town.guide.plan
  @town.adopt(Guide(plan))
  for color in Color.all {
    expect bus.count_on(@town.buses, color) == plan.buses(color)
    @check_who_left(color, count: max(earlier.buses(color) - plan.buses(color), 0))
    if earlier.lines.get(color) != plan.lines.get(color) {
      @departures.retain((service, _) => service.color != color)
      @changed_at[color] = @town.now
    }
  }

  for id, before in @buses {
    (after, color) = (@town.buses[id], before.service.color)
    if after.service.color == color { @check_next_calls(id, earlier) }
    if after.service.color != color {
      expect not after.is_in_service and not after.is_standing
      distances = plan.lines[after.service.color].calls.map(stop => streets.meters(after.to, stop))
      expect streets.meters(after.to, after.target) == distances.min()
    } else if earlier.lines[color].calls == plan.lines[color].calls {
      expect after == before and @town.crowd.aboard[id].starts_with(@crowd.aboard[id])
    } else if before.is_in_service {
      @check_redrawn(id, earlier)
      if not plan.lines[color].calls.has(before.target) { @diverted.add(id) }
    }
  }

  @look(gone: [])
}

// A bus's next two calls keep their order while they're neighbors, even if it's yet to join the
// line. If it's making for the last call of its run, that and the one before keep theirs.
fn Watch.check_next_calls(self, id: Int, earlier: Plan) {
  (before, after, plan) = (@buses[id], @town.buses[id], @town.guide.plan)
  old_hops = streets.along(before.service.calls(earlier))
  hop = old_hops.first_where(it => it.from == before.target) else old_hops[old_hops.size - 1]
  hops = streets.along(after.service.calls(plan))
  expect not hops.has(hop.reversed())
  if hops.has(hop) { expect calls_ahead(after, plan).has(before.target) }
}

// A bus on a redrawn line goes on with its run, so long as any of the run is left.
fn Watch.check_redrawn(self, id: Int, earlier: Plan) {
  (before, after, plan) = (@buses[id], @town.buses[id], @town.guide.plan)
  (old_calls, calls) = (before.service.calls(earlier), after.service.calls(plan))
  owed = calls_ahead(before, earlier).filter(stop => calls.has(stop))
  expect after.is_in_service == not owed.is_empty()
  if owed.is_empty() { return }

  // It neither turns back nor leaves a call out, unless the calls have been shuffled.
  ahead = calls_ahead(after, plan).filter(stop => old_calls.has(stop))
  kept = old_calls.filter(stop => calls.has(stop))
  expect ahead.first() == owed[0]
  if [kept, kept.reversed()].has(calls.filter(stop => old_calls.has(stop))) { expect ahead == owed }

  // It goes out of its way for no new call, and drives past none.
  expect streets.path_through([after.to, owed[0]]).has(after.target)
  behind = calls[..calls.size - calls_ahead(after, plan).size]
  if behind.last() is some(passed) and not old_calls.has(passed) {
    expect not streets.path_through([after.to, after.target]).has(passed)
  }
}

// No more buses leave a line than have to, and none has more riders than one that stays.
fn Watch.check_who_left(self, color: Color, count: Int) {
  var left = List<Int>(), stayed = List<Int>()
  for id, before in @buses {
    if before.service.color != color { continue }
    edit loads = if @town.buses[id].service.color == color { stayed } else { left }
    loads.push(@crowd.aboard[id].size)
  }

  expect left.size == count and left.all(load => stayed.all(other => load <= other))
}

// ## Riders

// The advice for a rider at the stop that this bus was at, or was coming to.
fn Watch.advice(self, id: Int, rider: Rider) -> read Advice {
  @town.guide.advice(@buses[id].to, rider.destination)
}

fn Watch.wants(self, id: Int, rider: Rider) -> Bool {
  @advice(id, rider).boards(@town.buses[id].service)
}

// `gone` are the buses that have pulled out since the last look.
fn Watch.look(edit self, gone: [Int]) {
  var visits = Map<Int, Visit>()
  for stop in Stop.all {
    for rider in @town.crowd.queue(stop) { visits[rider.id] = @visit(stop, rider, gone) }
    times = @town.crowd.queue(stop).filter_map(rider => visits[rider.id].since)
    expect times == times.sorted()
    @check_queue(stop, gone)
  }

  for id, riders in @town.crowd.aboard {
    (stop, seated) = (@town.buses[id].to, ids(@seated(id)))
    for rider in riders {
      is_new = not seated.has(rider.id)
      if is_new { @check_boarding(id, rider) }
      if stop == @buses[id].to and (is_new or @visits.get(rider.id)?.stop == stop) {
        visits[rider.id] = @visit(stop, rider, gone)
      }
    }
  }

  @check_walkers()
  @check_tally()
  (@crowd, @buses, @tally, @visits) = (@town.crowd, @town.buses, @town.today, visits)
}

// A walk goes where the advice says, and takes as long as the advice allowed for it.
fn Watch.check_walkers(self) {
  for walker in @town.crowd.walkers {
    expect walker.ends == walker.started + streets.walking_seconds(walker.from, walker.to)
    expect walker.ends > @town.now
    if not @crowd.walkers.has(walker) {
      expect walker.started == @town.now
      expect @town.guide.advice(walker.from, walker.rider.destination).walk_to == walker.to
    }
  }

  expect @crowd.walkers.all(walker => walker.ends <= @town.now or @town.crowd.walkers.has(walker))
}

pub fn travelers(crowd: Crowd) -> Map<Int, Rider> {
  all = crowd.queues.flat_map(it => it)
    + crowd.aboard.flat_map(it => it)
    + crowd.walkers.map(it => it.rider)
  Map.of(all, rider => (rider.id, rider))
}

// The tally has each journey that ends, timed from the step in which its rider appeared.
fn Watch.check_tally(self) {
  (before, after) = (travelers(@crowd), travelers(@town.crowd))
  expect after.all((id, rider) => before.has(id) or rider.set_out == @town.now)

  arrived = before.values().filter(rider => not after.has(rider.id))
  expect @town.today.arrivals == @tally.arrivals + arrived.size
  expect @town.today.journey_seconds
    == @tally.journey_seconds + arrived.sum(rider => @town.now - rider.set_out)
}

// The step's news has just the journeys that began and ended, and the buses that left their calls.
fn Watch.check_news(self, gone: [Int]) {
  (news, before, after) = (@town.news, travelers(@crowd), travelers(@town.crowd))
  expect news.set_out.filter_map(id => id) == after.keys().filter(id => not before.has(id)).sorted()
  expect ids(news.arrived).sorted() == before.keys().filter(id => not after.has(id)).sorted()
  expect news.departures.map(it => (it.service, it.stop, Int(it.riders)))
    == gone.map(id => (@buses[id].service, @buses[id].to, @town.crowd.aboard[id].size))

  // Others may have come to the stop, or boarded another bus there, within the same step.
  for k, id in gone {
    (stop, passed) = (@buses[id].to, news.departures[k].passed)
    were_waiting = ids(@crowd.queue(stop))
    left = @town.crowd.queue(stop).filter(rider => @wants(id, rider) and were_waiting.has(rider.id))
    expect left.all(rider => passed.count(it => it == rider.id) == 1)
    var here = ids(@town.crowd.queue(stop))
    for other, it in @buses {
      if it.to == stop and other != id { here.extend(ids(@town.crowd.aboard[other])) }
    }

    expect passed.all(it => here.has(it) and @wants(id, after[it]) and after[it].was_left_behind)
  }
}

// A rider gains the mark only as a full bus of theirs leaves, and keeps it while they're at the
// stop.
fn Watch.visit(self, stop: Stop, rider: Rider, gone: [Int]) -> Visit {
  var visit = Visit { stop, since: @town.now, was_left_behind: false }
  if @visits.get(rider.id) is some(known) and known.stop == stop { visit = known }
  if rider.was_left_behind != visit.was_left_behind {
    expect rider.was_left_behind
      and gone.any(
        id => @buses[id].to == stop and @wants(id, rider) and @town.crowd.aboard[id].size == 30
      )
  }

  Visit { ..visit, was_left_behind: rider.was_left_behind }
}

// Nobody waits who has arrived, would rather walk, or has a bus of their set beside them with room.
fn Watch.check_queue(self, stop: Stop, gone: [Int]) {
  queue = @town.crowd.queue(stop)
  expect queue.all(
    rider => rider.destination != stop
      and @town.guide.advice(stop, rider.destination).walk_to is none
  )
  for id, it in @town.buses {
    if it.is_standing and it.to == stop and @town.crowd.aboard[id].size < 30 {
      expect not queue.any(rider => @wants(id, rider))
    }
  }

  for id in gone.filter(id => @buses[id].to == stop) {
    were_waiting = ids(@crowd.queue(stop))
    passed = queue.filter(rider => @wants(id, rider) and were_waiting.has(rider.id))
    expect passed.all(rider => rider.was_left_behind)
  }
}

// A rider boards only a line in their set, after everyone ahead of them who wants it, and only if
// every bus of their set that came earlier is full.
fn Watch.check_boarding(self, id: Int, rider: Rider) {
  stop = @buses[id].to
  expect @wants(id, rider)

  (queue, still_waiting) = (@crowd.queue(stop), ids(@town.crowd.queue(stop)))
  if @visits.get(rider.id)?.stop != stop or ids(queue).has(rider.id) {
    ahead = queue[..ids(queue).find(rider.id) else queue.size]
    expect not ahead.any(other => still_waiting.has(other.id) and @wants(id, other))
  }

  came = if @buses[id].is_standing { @buses[id].started } else { @town.now }
  for other, it in @town.buses {
    if it.is_standing and it.to == stop and it.started < came and @wants(other, rider) {
      expect @town.crowd.aboard[other].size == 30
    }
  }
}
