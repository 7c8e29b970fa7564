// The trial that's under way, and the results of the last one. A trial runs in a worker, which has
// only a copy of the plan.
import worker
import ../rules/crowding { Place }
import ../rules/day { Outing }
import ../rules/inherited
import ../rules/plan { Plan }
import ../rules/services { Service }
import ../rules/trial { Findings, Trial }
import ./keeping
import ./planner

// How much of a trial's time goes by between one report of its progress and the next.
const seconds_between_reports = 1800

// A plan's `title` is what it was called when the trial began.
pub data Tried { title: Text, findings: Findings }

pub data Results { outing: Outing, tried: Tried }

pub var outing = Outing.football
pub var results: Results? = none

// The plan that's being tried, and how far it has got, from 0 to 1.
var plan_on_trial: Plan? = none
pub var progress = 0.0

// Why the last trial gave no results.
pub var setback = ""

// The line whose chart has been chosen, and the place on it that's been picked.
pub var charted: Service? = none
pub var picked: Place? = none

pub live is_overtaken = try_a_day.running and @plan_on_trial != planner.plan
pub live is_out_of_date = @results is some(last) and last.tried.findings.plan != planner.plan

pub fn choose_outing(chosen: Outing) { @outing = chosen }

pub fn chart(service: Service?) { (@charted, @picked) = (service, none) }
pub fn pick(place: Place) { (@charted, @picked) = (place.service, place) }

pub action try_a_day() {
  skip if running

  (plan, evening) = (planner.plan, @outing)
  title = title_of(plan)
  (@plan_on_trial, @progress, @setback) = (plan, 0.0, "")
  findings = await run(plan, evening) else {
    @setback = "The trial couldn't start. Check the connection, and try again."
    return
  }

  @results = Results { outing: evening, tried: Tried { title, findings } }
  chart(none)
}

pub fn cancel() {
  try_a_day.stop()
  @setback = "The trial was canceled."
}

// It's none if the worker's script couldn't be loaded.
fn run(plan: Plan, evening: Outing) -> Findings? {
  var elsewhere = try await worker.keep(() => Trial(plan, evening))
  loop {
    (done, is_over) = await elsewhere.run((edit it) => {
      it.run(seconds_between_reports)
      (it.progress(), it.is_over())
    })

    @progress = done
    if is_over { return await elsewhere.run(it => it.findings()) }
  }
}

fn title_of(plan: Plan) -> Text {
  if keeping.plans.first_where(kept => kept.plan == plan) is some(kept) { return "“{kept.name}”" }
  if plan == inherited.plan() { "The first plan" } else { "Your plan" }
}
