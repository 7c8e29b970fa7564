// A line while it's being drawn, when it may still have too few calls to run.
import ./city { Stop }
import ./plan { Calls, Color, Plan }
import ./streets

// A line as it was when its redrawing began.
pub data Original { color: Color, calls: Calls }

// `redraws` is the line that it will replace, and is none for a new one.
pub data Draft { redraws: Original?, calls: List<Stop> }

pub fn Draft.blank() -> Draft { Draft { redraws: none, calls: [] } }

pub fn Draft.redrawing(plan: Plan, color: Color) -> Draft {
  require plan.lines.has(color)

  calls = plan.lines[color].calls
  Draft { redraws: Original { color, calls }, calls }
}

pub fn Draft.is_new(self) -> Bool { @redraws is none }

// The plan can change while a line is being drawn, so a new one takes whichever color is spare now.
pub fn Draft.color(self, plan: Plan) -> Color? {
  if @redraws is some(original) { original.color } else { plan.spare_color() }
}

// Once its line has been removed it's a new line, even if that color comes back.
pub fn Draft.following(self, plan: Plan) -> Draft {
  is_removed = @redraws is some(original) and not plan.lines.has(original.color)
  Draft { ..self, redraws: if is_removed { none } else { @redraws } }
}

// The calls that its line has now, if they differ from when the redrawing began.
pub fn Draft.changed_calls(self, plan: Plan) -> Calls? {
  original = try @redraws
  line = try plan.lines.get(original.color)
  if line.calls == original.calls { none } else { line.calls }
}

pub fn Draft.toggle(edit self, stop: Stop) {
  if @calls.has(stop) { @calls.retain(call => call != stop) } else { @add(stop) }
}

// The stop goes where it lengthens the run least. If places tie, it follows the earliest call that
// it can.
pub fn Draft.add(edit self, stop: Stop) {
  spec before = old @calls
  claim if not before.has(stop) {
    any place in 0..=before.size { @calls == inserted(before, place, [stop]) }
  }

  claim if not before.has(stop) {
    every place in 0..=before.size {
      run_meters(@calls) <= run_meters(inserted(before, place, [stop]))
    }
  }

  if @calls.has(stop) { return }

  // min_by takes the first of any places that tie. Place 0 follows no call, so it's listed last.
  places = List.filled_by(@calls.size, call => call + 1) + [0]
  prove every place in 0..=@calls.size {
    places[if place == 0 { @calls.size } else { place - 1 }] == place
  }

  best = places.min_by(place => run_meters(inserted(@calls, place, [stop])))
    else panic("any line has a place before its first call")
  @calls = inserted(@calls, best, [stop])
}

fn inserted(calls: [Stop], place: Int, stops: [Stop]) -> List<Stop> {
  calls[..place] + stops + calls[place..]
}

fn run_meters(calls: [Stop]) -> Int {
  streets.along(calls).sum(hop => streets.meters(hop.from, hop.to))
}

// A drag that's under way, and is `at` a stop. Once it has left an end of the line, it
// `carries_an_end` for as long as it lasts.
pub type Drag { pub readonly at: Stop, stretch: Stretch, carries_an_end: Bool = false }

pub fn Drag.new(start: Stop) -> Drag { Drag { at: start, stretch: Stretch { from: start } } }

// The part of a drag since it left the call `from`, and the stops that it has `added` on the way.
data Stretch { from: Stop, added: List<Stop> = [] }

fn Stretch.has(self, stop: Stop) -> Bool { stop == @from or @added.has(stop) }

// Takes a drag on to another stop. Until a stretch comes to a call, there's no telling which way
// it's going, so the stops that it has added may then have to move.
pub fn Draft.trace(edit self, edit drag: Drag, to: Stop) {
  @add(drag.at)
  if @leaves_an_end(drag.stretch) { drag.carries_an_end = true }

  if not @calls.has(to) {
    if drag.carries_an_end { @carry_end(drag.at, to) } else { @add(to) }
    drag.stretch.added.push(to)
  } else if not drag.stretch.has(to) {
    @make_detour(drag.stretch, to)
    drag.stretch = Stretch { from: to }
  }

  drag.at = to
}

fn Draft.calls_before(self, stretch: Stretch) -> List<Stop> {
  @calls.filter(stop => not stretch.added.has(stop))
}

fn Draft.leaves_an_end(self, stretch: Stretch) -> Bool {
  calls = @calls_before(stretch)
  calls.first() == stretch.from or calls.last() == stretch.from
}

// A stretch from a middle call to a neighboring call puts its stops between the two, in the order
// dragged. Any other leaves them where they are.
fn Draft.make_detour(edit self, stretch: Stretch, to: Stop) {
  if @leaves_an_end(stretch) { return }
  calls = @calls_before(stretch)
  (some(start), some(end)) = (calls.find(stretch.from), calls.find(to)) else return
  if end == start + 1 {
    @calls = inserted(calls, end, stretch.added)
  } else if start == end + 1 {
    @calls = inserted(calls, start, stretch.added.reversed())
  }
}

// A drag from one end of the line carries that end along, even past the other. A stop that the line
// passes becomes a call on the way, and once the drag has crossed the line it takes the nearer end.
fn Draft.carry_end(edit self, from: Stop, to: Stop) {
  (first, last) = (@calls[0], @calls[@calls.size - 1])
  passing =
    streets.along(@calls).find_where(hop => streets.path_through([hop.from, hop.to]).has(to))
  if passing is some(hop) {
    @calls.insert(hop + 1, to)
  } else if last == from {
    @calls.push(to)
  } else if first == from or streets.meters(first, to) < streets.meters(last, to) {
    @calls.insert(0, to)
  } else {
    @calls.push(to)
  }
}

// The plan with this line in it, unless the line can't run yet, or there's no color or bus for it.
// It replaces calls that have changed only if they're the ones that the planner has `agreed` to
// lose.
pub fn Draft.applied_to(
  self,
  take plan: Plan,
  locked: [Color] = [],
  agreed: Calls? = none,
) -> Plan? {
  if @changed_calls(plan) is some(calls) and calls != agreed { return none }
  if not plan.draw(try @color(plan), try Calls.of(copy @calls), locked: locked) { return none }
  plan
}

// What the plan would be, supposing that the planner agreed.
pub fn Draft.preview(self, plan: Plan, locked: [Color] = []) -> Plan? {
  @applied_to(plan, locked: locked, agreed: @changed_calls(plan))
}

// A drawing that has come to have these calls. It began from the line of this color, or as a new
// line if there was none.
spec fn drawn_from(plan: Plan, color: Color, calls: List<Stop>) -> Draft {
  begun = if plan.lines.has(color) { Draft.redrawing(plan, color) } else { Draft.blank() }
  Draft { ..begun, calls }
}

// What was begun as a new line, or has seen its line removed, replaces no other, however the plan
// has changed since.
pub proof fn a_new_line_replaces_none(
  at_first: Plan,
  color: Color,
  calls: List<Stop>,
  meanwhile: Plan,
  plan: Plan,
  locked: [Color],
  agreed: Calls?,
) {
  spec draft = drawn_from(at_first, color, calls).following(meanwhile)
  spec is_new = not at_first.lines.has(color) or not meanwhile.lines.has(color)
  claim if is_new and draft.applied_to(plan, locked: locked, agreed: agreed) is some(after) {
    every other, line in plan.lines { after.lines.get(other)?.calls == line.calls }
  }
}

// A drawing replaces no calls but those that it began from, or that the planner has agreed to lose,
// however the plan has changed since.
pub proof fn no_change_is_lost(
  at_first: Plan,
  color: Color,
  calls: List<Stop>,
  plan: Plan,
  locked: [Color],
  agreed: Calls?,
) {
  spec draft = drawn_from(at_first, color, calls)
  claim if draft.applied_to(plan, locked: locked, agreed: agreed) is some(after) {
    every other, line in plan.lines {
      after.lines.get(other)?.calls == line.calls
        or (other == color
          and (at_first.lines.get(color)?.calls == line.calls or agreed == line.calls))
    }
  }
}
