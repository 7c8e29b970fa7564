// The plan that's in force, and the changes that the planner makes to it.
import storage
import extra/undo
import ../rules/draft { Draft }
import ../rules/forecast { Forecast }
import ../rules/guide { Guide }
import ../rules/inherited
import ../rules/locks { Locks }
import ../rules/plan { Calls, Color, Plan }
import ../rules/shelf { Kept }
import ./focus

live saved = storage.slot("plan", inherited.plan(), on.outside_change: follow_other_tab())
pub live plan = @saved.value
pub live guide = Guide(@plan)
pub live forecast = Forecast(@guide)

// A change that was made here has a description, and the forecast from before it.
pub type LastChange = none_yet | here(description: Text, earlier: Forecast) | in_another_tab

pub var last_change = LastChange.none_yet

pub live earlier_forecast: Forecast? = if @last_change is :here(_, earlier) {
  earlier
} else {
  none
}

pub var history = undo.History<Plan>.new()

var locks = Locks()
pub live locked = @locks.colors()

// While a line is locked, its number of buses never changes.
tested claim @locks.hold_in(@plan)

// The lines whose locks the last change cleared. Another tab may make several changes before anyone
// looks here, so the locks that those clear add up.
pub var cleared_locks = List<Color>()

// The line that gives or takes a bus when another gains or loses one. With none, it's chosen by
// need.
pub var partner: Color? = none

// A choice that outlived its line would fall on the next line of that color.
tested claim if @partner is some(color) { @plan.lines.has(color) }

pub fn choose_partner(color: Color?) { @partner = color }

pub fn toggle_lock(color: Color) {
  @locks.toggle(@plan, color)
  @cleared_locks.retain(other => other != color)
  if @partner == color { @partner = none }
}

pub fn donor_for(color: Color) -> Color? {
  candidates(color).first_where(other => @plan.buses(other) > 1)
}

pub fn heir_of(color: Color) -> Color? {
  if @plan.buses(color) > 1 { candidates(color).last() } else { none }
}

fn candidates(color: Color) -> List<Color> {
  if @locked.has(color) { return [] }
  if @partner is some(partner) and partner != color { return [partner] }
  @forecast.others_by_need(@plan, color).filter(other => not @locked.has(other))
}

pub fn move_bus(from: Color?, to: Color?) {
  (some(giver), some(taker)) = (from, to) else return
  change("Moved a bus from {giver.title()} to {taker.title()}.", (edit plan) => {
    plan.move_bus(giver, taker, locked: @locked)
  })
}

pub fn draw_line(draft: Draft, agreed: Calls?) {
  (some(color), some(drawn)) =
    (draft.color(@plan), draft.applied_to(@plan, locked: @locked, agreed: agreed)) else return
  verb = if draft.is_new() { "Opened" } else { "Redrew" }
  change("{verb} the {color.title()} line.", (edit plan) => { plan = drawn })
}

pub fn close_line(color: Color) {
  change("Closed the {color.title()} line.", (edit plan) => plan.close(color, locked: @locked))
}

pub fn start_over() {
  change("Went back to the first plan.", (edit plan) => { plan = inherited.plan() })
}

pub fn restore(kept: Kept) {
  change("Put “{kept.name}” in force.", (edit plan) => { plan = kept.plan })
}

fn change(description: Str, make_change: fn(edit Plan)) {
  var changed = @plan
  make_change(edit changed)
  if changed == @plan { return }
  @history.record(@plan)
  put_in_force(changed, description)
}

pub fn undo_change() {
  var earlier = @plan
  if @history.undo(edit earlier) { put_in_force(earlier, "Undid a change.") }
}

pub fn redo_change() {
  var later = @plan
  if @history.redo(edit later) { put_in_force(later, "Redid a change.") }
}

fn put_in_force(take changed: Plan, description: Str) {
  latest = LastChange.here(description, @forecast)
  @saved.set(changed)
  follow_change(latest)
}

// Undo would erase another tab's work, so it starts afresh when one changes the plan.
fn follow_other_tab() {
  @history.clear()
  follow_change(:in_another_tab)
}

// Brings the status, the locks, the partner and the drawing up to date with a new plan, whichever
// tab made it.
fn follow_change(take latest: LastChange) {
  adds_up = latest is :in_another_tab and @last_change is :in_another_tab
  if not adds_up { @cleared_locks.clear() }
  @last_change = latest
  @cleared_locks += @locks.yield_to(@plan)
  if @partner is some(color) and not @plan.lines.has(color) { @partner = none }
  focus.follow_plan()
}
