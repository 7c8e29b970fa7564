// One bus, and how it finds its way along its line.
import ./city { Stop }
import ./plan { Color, Plan }
import ./services { Service }
import ./streets

// A bus is on the street that leads `from` one stop `to` the next, and before that it `came_from`
// another. It drives the street from `started` to `until`, or else stands at its end until then.
// `target` is its next call, or the one that it's standing at. It's out of service on its way to
// join a line. It's diverted from when its next call is dropped until it reaches a stop.
pub data Bus {
  service: Service,
  target: Stop,
  came_from: Stop,
  from: Stop,
  to: Stop,
  started: Int,
  until: Int,
  is_standing: Bool = false,
  is_in_service: Bool = false,
  is_diverted: Bool = false,
}

// A bus that's about to pull in at the start of its service.
pub fn Bus.new(service: Service, plan: Plan, now: Int) -> Bus {
  claim result.service == service

  calls = service.calls(plan)
  from = streets.next_stop(calls[0], calls[1])
  Bus {
    service,
    target: calls[0],
    came_from: from,
    from,
    to: calls[0],
    started: now - 1,
    until: now,
  }
}

// How far along its street it is, from 0 to 1.
pub fn Bus.progress(self, now: F64) -> F64 {
  if @is_standing {
    1.0
  } else {
    ((now - F64(@started)) / F64(@until - @started)).clamp(0.0, 1.0)
  }
}

// The call after `target`, unless that's the end of the line.
pub fn Bus.call_after(self, plan: Plan) -> Stop? {
  calls = @service.calls(plan)
  calls.get(try calls.find(@target) + 1)
}

pub fn Bus.stand(edit self, now: Int, until: Int) {
  (@is_standing, @is_diverted, @started, @until) = (true, false, now, until)
}

// Sets off along the next street toward its target. `traffic` is the time that it takes, as a
// percentage of the usual.
pub fn Bus.drive_on(edit self, now: Int, traffic: Int) {
  (@came_from, @from, @to) = (@from, @to, streets.next_stop(@to, @target))
  (@is_standing, @is_diverted, @started) = (false, false, now)
  @until = now + streets.driving_seconds(@from, @to) * traffic / 100
}

// Goes out of service, and heads for the nearest call of this line.
pub fn Bus.join(edit self, service: Service, plan: Plan, now: Int) {
  claim @service == service

  @target = service.calls(plan).min_by(stop => streets.meters(@to, stop))
    else panic("the line is in the plan")
  (@service, @is_in_service) = (service, false)
  @look_again(now)
}

// Its line has been redrawn. It goes on with its run if any of that is left, and otherwise has to
// join the line afresh.
pub fn Bus.reroute(edit self, before: Plan, plan: Plan, now: Int) {
  claim @service.color == (old @service).color

  // Its next two calls keep their order while they're neighbors, and it has yet to make the first.
  claim if (old self).call_after(before) is some(second) {
    route = @service.calls(plan)
    every at in 0..route.size {
      if route[at] == old @target {
        (at == 0 or route[at - 1] != second) and route[..at + 1].has(@target)
      }
    }
  }

  (old_calls, calls) = (@service.calls(before), @service.calls(plan))
  rest_of_run = old_calls[place_of(@target, old_calls)..]
  next = rest_of_run.first_where(stop => calls.has(stop)) else return @join(@service, plan, now)
  if not @is_in_service and next != @target { return @join(@service, plan, now) }

  if is_turned_at(next, calls, old_calls) { @service = @service.reversed() }
  if not @is_in_service { return }

  if next != @target { @is_diverted = true }
  @target = first_call_toward(next, from: @to, @service.calls(plan), old_calls)
  @look_again(now)
}

// Whether the line is now listed the other way round at this call. Some of it may be and some not,
// so it goes by the call after, or else the one before, or else the line's ends.
fn is_turned_at(call: Stop, calls: [Stop], old_calls: [Stop]) -> Bool {
  claim if calls.find(call) is some(i)
      and old_calls.find(call) is some(was)
      and old_calls.get(was + 1) is some(second)
      and calls.find(second) is some(j) {
    (j != i + 1 or not result) and (j != i - 1 or result)
  }

  at = place_of(call, old_calls)
  if old_calls[at + 1..].first_where(stop => calls.has(stop)) is some(after)
      and are_beside(call, after, calls, old_calls) {
    return place_of(after, calls) < place_of(call, calls)
  }

  if old_calls[..at].last_where(stop => calls.has(stop)) is some(before)
      and are_beside(before, call, calls, old_calls) {
    return place_of(call, calls) < place_of(before, calls)
  }

  places = old_calls.filter_map(stop => calls.find(stop))
  places[0] > places[places.size - 1]
}

// Whether two calls have only new ones between them.
fn are_beside(a: Stop, b: Stop, calls: [Stop], old_calls: [Stop]) -> Bool {
  (i, j) = (place_of(a, calls), place_of(b, calls))
  not calls[min(i, j) + 1..max(i, j)].any(stop => old_calls.has(stop))
}

// This is `next`, unless calls have been added just before it that lie on the way there.
fn first_call_toward(next: Stop, from: Stop, calls: [Stop], old_calls: [Stop]) -> Stop {
  claim if calls.find(next) is some(at) { calls[..at + 1].has(result) }

  way = streets.path_through([from, next])
  var first = next
  for stop in reverse calls[..place_of(next, calls)] {
    if old_calls.has(stop) { break }
    if way.has(stop) { first = stop }
  }

  first
}

fn place_of(call: Stop, calls: [Stop]) -> Size {
  calls.find(call) else panic("a bus makes for a call of its line")
}

// If it's standing at a stop, it pulls in afresh, since what it does there may have changed.
pub fn Bus.look_again(edit self, now: Int) {
  if @is_standing { (@is_standing, @started, @until) = (false, now - 1, now) }
}

pub fn count_on(buses: [Bus], color: Color) -> Int {
  claim result == buses.filter(bus => bus.service.color == color).size

  buses.count(bus => bus.service.color == color)
}
