// The plan that's in force, and the changes that the planner makes to it.
import storage
import extra/undo
import ../rules/draft { Draft }
import ../rules/forecast { Forecast }
import ../rules/guide { Guide }
import ../rules/inherited
import ../rules/plan { Color, Plan }
import ../rules/shelf { Kept }

// Undo would erase another tab's work, so it starts afresh when one changes the plan.
live saved = storage.slot("plan", inherited.plan(), on.outside_change: forget_changes())
pub live plan = @saved.value
pub live guide = Guide(@plan)
pub live forecast = Forecast(@guide)

// The forecast from before the last change, and what that change was.
pub var earlier_forecast: Forecast? = none
pub var last_change = ""

pub var history = undo.History<Plan>.new()

// The line that gives or takes a bus when another gains or loses one. With none, it's chosen by
// need.
var chosen_partner: Color? = none

pub live partner = if @chosen_partner is some(color) and @plan.lines.has(color) {
  some(color)
} else {
  none
}

pub fn choose_partner(color: Color?) { @chosen_partner = color }

pub fn donor_for(color: Color) -> Color? {
  candidates(color).first_where(other => @plan.buses(other) > 1)
}

pub fn heir_of(color: Color) -> Color? {
  if @plan.buses(color) > 1 { candidates(color).last() } else { none }
}

fn candidates(color: Color) -> List<Color> {
  if @partner is some(partner) and partner != color { return [partner] }
  @forecast.others_by_need(@plan, color)
}

pub fn move_bus(from: Color?, to: Color?) {
  (some(giver), some(taker)) = (from, to) else return
  change("Moved a bus from {giver.title()} to {taker.title()}.", (edit plan) => {
    plan.move_bus(giver, taker)
  })
}

pub fn draw_line(draft: Draft) {
  (some(color), some(drawn)) = (draft.color(@plan), draft.applied_to(@plan)) else return
  verb = if @plan.lines.has(color) { "Redrew" } else { "Opened" }
  change("{verb} the {color.title()} line.", (edit plan) => { plan = drawn })
}

pub fn close_line(color: Color) {
  change("Closed the {color.title()} line.", (edit plan) => plan.close(color))
}

pub fn start_over() {
  change("Went back to the first plan.", (edit plan) => { plan = inherited.plan() })
}

pub fn restore(kept: Kept) {
  change("Put “{kept.name}” in force.", (edit plan) => { plan = kept.plan })
}

fn change(description: Str, make_change: fn(edit Plan)) {
  var changed = @plan
  make_change(edit changed)
  if changed == @plan { return }
  @history.record(@plan)
  put_in_force(changed, description)
}

pub fn undo_change() {
  var earlier = @plan
  if @history.undo(edit earlier) { put_in_force(earlier, "Undid a change.") }
}

pub fn redo_change() {
  var later = @plan
  if @history.redo(edit later) { put_in_force(later, "Redid a change.") }
}

fn put_in_force(take changed: Plan, description: Str) {
  (@earlier_forecast, @last_change) = (@forecast, description)
  @saved.set(changed)
}

fn forget_changes() {
  @history.clear()
  (@earlier_forecast, @last_change) = (none, "")
}
