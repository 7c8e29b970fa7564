// What the planner has selected, and the journeys that it reveals.
import shading { Vec2 }
import ../map/land
import ../rules/city { Neighborhood, Stop }
import ../rules/day
import ../rules/draft { Draft, Drag }
import ../rules/journeys { Journey }
import ../rules/plan { Color, Plan }
import ./planner
import ./world

// A neighborhood's journeys may be narrowed to those that end in one other.
pub type Focus =
  | nothing
  | neighborhood(from: Neighborhood, to: Neighborhood?)
  | stop(at: Stop, to: Stop)
  | line(Draft)
  | kept_plans
  | trial

pub var current = Focus.nothing

pub live period = day.period_at(world.latest?.now else world.opening_time)

// The narrower the question, the fewer threads it takes, since more of them share each street.
pub live revealed: List<Journey> = match @current {
  :neighborhood(from, none) => journeys.sample(planner.guide, @period, from.stops(), Stop.all, 360)
  :neighborhood(from, some(to)) =>
    journeys.sample(planner.guide, @period, from.stops(), to.stops(), 200)
  :stop(at, to) => journeys.sample(planner.guide, @period, [at], [to], 120)
  :line(_) | :kept_plans | :trial | :nothing => []
}

pub live neighborhoods: List<Neighborhood> = match @current {
  :neighborhood(from, some(to)) => [from, to]
  :neighborhood(from, none) => [from]
  else => []
}

pub live stops: List<Stop> = match @current {
  :stop(at, to) => [at, to]
  :line(draft) => draft.calls
  else => []
}

live drawing: Draft? = if @current is :line(draft) { draft } else { none }
pub live is_drawing = @drawing is not none
pub live is_drawing_a_new_line = @drawing is some(draft) and draft.is_new()

// A new line has no color while all nine are in use, though it's still being drawn.
pub live drawing_color: Color? = if @drawing is some(draft) {
  draft.color(planner.plan)
} else {
  none
}

// The board trusts the draft to know whether it's new, so that has to keep up with the plan.
tested claim if @drawing is some(draft) and @drawing_color is some(color) {
  draft.is_new() == not planner.plan.lines.has(color)
}

// The plan that saving the drawing would put in force. It's none if the drawing can't be saved.
pub live plan_if_saved: Plan? = if @drawing is some(draft) {
  draft.preview(planner.plan, locked: planner.locked)
} else {
  none
}

// The map shows the drawing even while the locks leave no bus for it, so this ignores them.
pub live plan_on_map: Plan = if @drawing is some(draft) {
  draft.preview(planner.plan) else planner.plan
} else {
  planner.plan
}

pub fn select(chosen: Focus) { @current = chosen }

// The board can be far from the button that opens it, so the keyboard and the window go there too.
pub fn open(chosen: Focus) {
  @current = chosen
  Window.focus("board-title")
}

// Selecting the same neighborhood again lets it go.
pub fn toggle_neighborhood(chosen: Neighborhood) {
  is_selected = @current is :neighborhood(from, _) and from == chosen
  @current = if is_selected { :nothing } else { :neighborhood(chosen, none) }
}

// The destination stays the same from one stop to the next, so that a journey can be followed.
pub fn tap_stop(chosen: Stop) {
  if edit @current is :line(draft) {
    draft.toggle(chosen)
    return
  }

  @current = match @current {
    :stop(at, _) if at == chosen => :nothing
    :stop(_, to) if to != chosen => :stop(chosen, to)
    else => :stop(chosen, hardest_choice(chosen))
  }
}

pub fn trace(edit drag: Drag, to: Stop) {
  if edit @current is :line(draft) { draft.trace(edit drag, to) }
}

pub fn follow_plan() {
  if @drawing is some(draft) { @current = :line(draft.following(planner.plan)) }
}

pub fn begin_new_line() { open(:line(Draft.blank())) }

// Selecting the same line again puts its drawing away.
pub fn toggle_line(color: Color) {
  if @drawing_color == color {
    @current = :nothing
  } else {
    open(:line(Draft.redrawing(planner.plan, color)))
  }
}

// The destination with the most lines in its set, and of those the farthest.
fn hardest_choice(at: Stop) -> Stop {
  Stop.all.max_by(to => {
    advice = planner.guide.advice(at, to)
    (if advice.walk_to is none { advice.choice.taken } else { 0 }, advice.seconds)
  }) else panic("the city has stops")
}

// A tap that misses the stops selects the neighborhood around it, unless it's out of town.
pub fn tap_ground(at: Vec2) {
  if @is_drawing { return }
  nearest = city.nearest_stop(at)
  if (nearest.at() - at).length() < 14 and land.from_shore(at) > 0 {
    toggle_neighborhood(nearest.neighborhood)
  } else {
    @current = :nothing
  }
}
