// A line while it's being drawn, when it may still have too few calls to run.
import ./city { Stop }
import ./plan { Calls, Color, Plan }
import ./streets

// `redraws` is the line that it will replace, and is none for a new one.
pub data Draft { redraws: Color?, calls: List<Stop> }

// It starts from the line of that color, if there is one.
pub fn Draft.new(plan: Plan, color: Color) -> Draft {
  line = plan.lines.get(color) else return Draft { redraws: none, calls: [] }
  Draft { redraws: color, calls: line.calls }
}

// The plan can change while a line is being drawn, so a new one takes whichever color is spare now.
pub fn Draft.color(self, plan: Plan) -> Color? {
  if @redraws is none { plan.spare_color() } else { @redraws }
}

pub fn Draft.toggle(edit self, stop: Stop) {
  if @calls.has(stop) { @calls.retain(call => call != stop) } else { @add(stop) }
}

// A stop that the line already passes becomes a call on the way. Any other extends the nearer end.
pub fn Draft.add(edit self, stop: Stop) {
  spec before = old @calls
  claim if not before.has(stop) {
    any place in 0..=before.size { @calls == inserted(before, place, [stop]) }
  }

  claim if not before.has(stop) {
    every place in 0..=before.size {
      run_meters(@calls) <= run_meters(inserted(before, place, [stop]))
    }
  }

  if @calls.has(stop) { return }
  passing =
    streets.along(@calls).find_where(hop => streets.path_through([hop.from, hop.to]).has(stop))
  if passing is some(hop) {
    @calls.insert(hop + 1, stop)
  } else if @calls.size > 1
      and streets.meters(@calls[0], stop) < streets.meters(@calls[@calls.size - 1], stop) {
    @calls.insert(0, stop)
  } else {
    @calls.push(stop)
  }
}

fn inserted(calls: [Stop], place: Int, stops: [Stop]) -> List<Stop> {
  calls[..place] + stops + calls[place..]
}

fn run_meters(calls: [Stop]) -> Int {
  streets.along(calls).sum(hop => streets.meters(hop.from, hop.to))
}

// A drag from one end of the line carries that end along, even past the other.
pub fn Draft.trace(edit self, from: Stop, to: Stop) {
  @add(from)
  if streets.path_through(@calls).has(to) {
    @add(to)
  } else if @calls.last() == from {
    @calls.push(to)
  } else if @calls.first() == from {
    @calls.insert(0, to)
  } else {
    @add(to)
  }
}

// The plan with this line in it, unless the line can't run yet, or there's no color or bus for it.
pub fn Draft.applied_to(self, take plan: Plan, locked: [Color] = []) -> Plan? {
  if not plan.draw(try @color(plan), try Calls.of(copy @calls), locked: locked) { return none }
  plan
}

// What was begun as a new line replaces no other, however the plan has changed since.
pub proof fn a_new_line_replaces_none(
  at_first: Plan,
  color: Color,
  calls: List<Stop>,
  plan: Plan,
  locked: [Color],
) {
  spec draft = Draft { ..Draft(at_first, color), calls }
  claim if not at_first.lines.has(color) and draft.applied_to(plan, locked: locked) is some(after) {
    every other, line in plan.lines { after.lines.get(other)?.calls == line.calls }
  }
}
