// The trial that's under way, and the results of the last one. A trial runs in a worker, which has
// only a copy of the plan.
import worker
import ../rules/city { Neighborhood }
import ../rules/comparison { Change }
import ../rules/crowding { Place }
import ../rules/day { Outing }
import ../rules/inherited
import ../rules/outcomes { Outcome }
import ../rules/plan { Plan }
import ../rules/services { Service }
import ../rules/trial { Findings, Trial }
import ./keeping
import ./planner

// How much of a trial's time goes by between one report of its progress and the next.
const seconds_between_reports = 1800

// What the page calls a plan. One that's neither kept nor the first is unnamed.
pub type PlanName = kept(Text) | first | unnamed

// The quotes tell a kept plan from any other, whatever its name.
pub fn PlanName.title(self) -> Text {
  match self {
    :kept(name) => "“{name}”"
    :first => "The first plan"
    :unnamed => "Your plan"
  }
}

pub fn PlanName.in_a_sentence(self) -> Text {
  match self {
    :kept(_) => @title()
    :first | :unnamed => @title().lower_ascii()
  }
}

pub data Entry { name: PlanName, plan: Plan }

// A plan's `name` is the one that it had when the trial began.
pub data Tried { name: PlanName, findings: Findings }

// `tried` was the plan in force. A comparison also has a `rival`, and each neighborhood's change.
pub data Results { outing: Outing, tried: Tried, rival: Tried? = none, changes: List<Change> = [] }

// What's chosen for the next trial: its outing, and any entry to try the plan in force against.
pub var chosen_outing = Outing.football
pub var chosen_entry: Entry? = none

pub var results: Results? = none

// The plan that's being tried, and how far it has got, from 0 to 1.
var plan_on_trial: Plan? = none
pub var progress = 0.0

// Why the last trial gave no results.
pub var setback = ""

// Whose places are on show, the line whose chart has been chosen, and the place that's been picked.
pub var shows_rival = false
pub var charted: Service? = none
pub var picked: Place? = none

// The plans that the one in force can be tried against.
pub live entries: List<Entry> = keeping.plans.map(kept => Entry {
  name: :kept(kept.name),
  plan: kept.plan,
}) + [Entry { name: :first, plan: inherited.plan() }]

// A choice that outlived its plan would fall on the next plan of that name.
tested claim if @chosen_entry is some(chosen) { @entries.has(chosen) }

pub live shown: Tried? = if @shows_rival { @results?.rival } else { @results?.tried }

pub live is_overtaken = try_a_day.running and @plan_on_trial != planner.plan
pub live is_out_of_date = @results is some(last) and last.tried.findings.plan != planner.plan

pub fn choose_outing(chosen: Outing) { @chosen_outing = chosen }

pub fn choose_entry(title: Str) {
  @chosen_entry = @entries.first_where(it => it.name.title() == title)
}

pub fn show_rival(is_shown: Bool) { @shows_rival = is_shown }

pub fn forget_deleted_entry() {
  if @chosen_entry is some(chosen) and not @entries.has(chosen) { @chosen_entry = none }
}

pub fn chart(service: Service?) { (@charted, @picked) = (service, none) }
pub fn pick(place: Place) { (@charted, @picked) = (place.service, place) }

pub action try_a_day() {
  skip if running

  // Every change of plan is saved, so a trial makes none.
  claim never uses Storage.set

  (outing, other) = (@chosen_outing, @chosen_entry)
  ours = Entry { name: name_of(planner.plan), plan: planner.plan }
  (@plan_on_trial, @progress, @setback) = (ours.plan, 0.0, "")
  if await run_all(ours, other, outing) is some(found) {
    (@results, @shows_rival) = (found, false)
    chart(none)
  } else {
    @setback = "The trial couldn't start. Check the connection, and try again."
  }
}

pub fn cancel() {
  try_a_day.stop()
  @setback = "The trial was canceled."
}

// It's none if the worker's script couldn't be loaded.
fn run_all(ours: Entry, other: Entry?, outing: Outing) -> Results? {
  (tried, outcomes) = try await run(ours, outing, share: if other is none { 1.0 } else { 0.5 })
  theirs = other else return Results { outing, tried }
  (rival, rival_outcomes) = try await run(theirs, outing, share: 0.5)
  changes = Neighborhood.all.map(from => Change(from, outcomes, rival_outcomes))
  Results { outing, tried, rival, changes }
}

// This trial is `share` of the whole job.
fn run(entry: Entry, outing: Outing, share: F64) -> (Tried, List<Outcome>)? {
  (plan, done_before) = (entry.plan, @progress)
  var elsewhere = try await worker.keep(() => Trial(plan, outing))
  loop {
    (done, is_over) = await elsewhere.run((edit it) => {
      it.run(seconds_between_reports)
      (it.progress(), it.is_over())
    })

    @progress = done_before + done * share
    if is_over { break }
  }

  (findings, outcomes) = await elsewhere.run(it => (it.findings(), it.outcomes()))
  (Tried { name: entry.name, findings }, outcomes)
}

fn name_of(plan: Plan) -> PlanName {
  @entries.first_where(it => it.plan == plan)?.name else :unnamed
}
