// A line while it's being drawn, when it may still have too few calls to run.
import ./city { Stop }
import ./plan { Calls, Color, Plan }
import ./streets

// A line as it was when its redrawing began.
pub data Original { color: Color, calls: Calls }

// `redraws` is the line that it will replace, and is none for a new one.
pub data Draft { redraws: Original?, calls: List<Stop> }

// It starts from the line of that color, if there is one.
pub fn Draft.new(plan: Plan, color: Color) -> Draft {
  line = plan.lines.get(color) else return Draft { redraws: none, calls: [] }
  Draft { redraws: Original { color, calls: line.calls }, calls: line.calls }
}

// The plan can change while a line is being drawn, so a new one takes whichever color is spare now.
pub fn Draft.color(self, plan: Plan) -> Color? {
  if @redraws is some(original) { original.color } else { plan.spare_color() }
}

// Once its line has been removed it's a new line, even if that color comes back.
pub fn Draft.following(self, plan: Plan) -> Draft {
  is_removed = @redraws is some(original) and not plan.lines.has(original.color)
  Draft { ..self, redraws: if is_removed { none } else { @redraws } }
}

// The calls that its line has now, if they differ from when the redrawing began.
pub fn Draft.changed_calls(self, plan: Plan) -> Calls? {
  original = try @redraws
  line = try plan.lines.get(original.color)
  if line.calls == original.calls { none } else { line.calls }
}

pub fn Draft.toggle(edit self, stop: Stop) {
  if @calls.has(stop) { @calls.retain(call => call != stop) } else { @add(stop) }
}

// The stop goes where it lengthens the run least. If places tie, it follows the earliest call that
// it can.
pub fn Draft.add(edit self, stop: Stop) {
  spec before = old @calls
  claim if not before.has(stop) {
    any place in 0..=before.size { @calls == inserted(before, place, [stop]) }
  }

  claim if not before.has(stop) {
    every place in 0..=before.size {
      run_meters(@calls) <= run_meters(inserted(before, place, [stop]))
    }
  }

  if @calls.has(stop) { return }
  places = List.filled_by(@calls.size, call => call + 1) + [0]
  prove every place in 0..=@calls.size {
    places[if place == 0 { @calls.size } else { place - 1 }] == place
  }

  best = places.min_by(place => run_meters(inserted(@calls, place, [stop])))
    else panic("any line has a place before its first call")
  @calls = inserted(@calls, best, [stop])
}

fn inserted(calls: [Stop], place: Int, stops: [Stop]) -> List<Stop> {
  calls[..place] + stops + calls[place..]
}

fn run_meters(calls: [Stop]) -> Int {
  streets.along(calls).sum(hop => streets.meters(hop.from, hop.to))
}

// A drag that's under way, and is `at` a stop. It has `added` stops since it left the call `from`.
pub type Drag {
  pub readonly at: Stop,
  from: Stop,
  added: List<Stop> = [],
  has_left_an_end: Bool = false,
}

pub fn Drag.new(start: Stop) -> Drag { Drag { at: start, from: start } }

// Takes a drag on to another stop. Until it comes to a call, there's no telling which way it's
// going, so the stops that it has added may then have to move.
pub fn Draft.trace(edit self, edit drag: Drag, to: Stop) {
  @add(drag.at)
  others = @calls.filter(stop => not drag.added.has(stop))
  is_from_an_end = others.first() == drag.from or others.last() == drag.from
  if is_from_an_end { drag.has_left_an_end = true }

  if not @calls.has(to) {
    if drag.has_left_an_end { @carry_end(drag.at, to) } else { @add(to) }
    drag.added.push(to)
  } else if others.has(to) and to != drag.from {
    if not is_from_an_end and detoured(others, drag.from, drag.added, to) is some(calls) {
      @calls = calls
    }

    (drag.from, drag.added) = (to, [])
  }

  drag.at = to
}

// A drag from one end of the line carries that end along, even past the other. A stop that the line
// passes becomes a call on the way, and once the drag has crossed the line it takes the nearer end.
fn Draft.carry_end(edit self, from: Stop, to: Stop) {
  (first, last) = (@calls[0], @calls[@calls.size - 1])
  passing =
    streets.along(@calls).find_where(hop => streets.path_through([hop.from, hop.to]).has(to))
  if passing is some(hop) {
    @calls.insert(hop + 1, to)
  } else if last == from {
    @calls.push(to)
  } else if first == from or streets.meters(first, to) < streets.meters(last, to) {
    @calls.insert(0, to)
  } else {
    @calls.push(to)
  }
}

// The calls with these stops on the way from one to another, unless those two aren't neighbors.
fn detoured(calls: [Stop], from: Stop, through: [Stop], to: Stop) -> List<Stop>? {
  (start, end) = (try calls.find(from), try calls.find(to))
  if end == start + 1 { return inserted(calls, end, through) }
  if start == end + 1 { return inserted(calls, start, through.reversed()) }
  none
}

// The plan with this line in it, unless the line can't run yet, or there's no color or bus for it.
// It replaces calls that have changed only if they're the ones that the planner has `agreed` to
// lose.
pub fn Draft.applied_to(
  self,
  take plan: Plan,
  locked: [Color] = [],
  agreed: Calls? = none,
) -> Plan? {
  if @changed_calls(plan) is some(calls) and calls != agreed { return none }
  if not plan.draw(try @color(plan), try Calls.of(copy @calls), locked: locked) { return none }
  plan
}

// What the plan would be, supposing that the planner agreed.
pub fn Draft.preview(self, plan: Plan, locked: [Color] = []) -> Plan? {
  @applied_to(plan, locked: locked, agreed: @changed_calls(plan))
}

// What was begun as a new line, or has seen its line removed, replaces no other, however the plan
// has changed since.
pub proof fn a_new_line_replaces_none(
  at_first: Plan,
  color: Color,
  calls: List<Stop>,
  meanwhile: Plan,
  plan: Plan,
  locked: [Color],
  agreed: Calls?,
) {
  spec draft = Draft { ..Draft(at_first, color), calls }.following(meanwhile)
  spec is_new = not at_first.lines.has(color) or not meanwhile.lines.has(color)
  claim if is_new and draft.applied_to(plan, locked: locked, agreed: agreed) is some(after) {
    every other, line in plan.lines { after.lines.get(other)?.calls == line.calls }
  }
}

// A drawing replaces no calls but those that it began from, or that the planner has agreed to lose,
// however the plan has changed since.
pub proof fn no_change_is_lost(
  at_first: Plan,
  color: Color,
  calls: List<Stop>,
  plan: Plan,
  locked: [Color],
  agreed: Calls?,
) {
  spec draft = Draft { ..Draft(at_first, color), calls }
  claim if draft.applied_to(plan, locked: locked, agreed: agreed) is some(after) {
    every other, line in plan.lines {
      after.lines.get(other)?.calls == line.calls
        or (other == color
          and (at_first.lines.get(color)?.calls == line.calls or agreed == line.calls))
    }
  }
}
