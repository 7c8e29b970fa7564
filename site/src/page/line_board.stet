// The line that's being drawn, and what it would do.
import icons { Icon }
import widgets/dialog
import ../map/paints
import ../rules/draft { Draft }
import ../rules/forecast { Forecast }
import ../rules/guide { Guide }
import ../rules/plan { Calls, Color, Plan }
import ../rules/services
import ./figures { minutes, signed }
import ./focus
import ./planner
import ./stop_picker { StopPicker }

pub view LineBoard(draft: Draft, color: Color) {
  is_new = draft.is_new()
  has_heir = not planner.plan.unlocked_others(color, planner.locked).is_empty()

  // While the question is open, the line can change again, or go and leave the drawing a new one.
  action save() {
    skip if running

    var agreed: Calls? = none
    while draft.changed_calls(planner.plan) is some(calls) and calls != agreed {
      if not await may_replace(color, calls) or focus.current != :line(draft) { return }
      agreed = calls
    }

    planner.draw_line(draft, agreed)
    focus.select(:nothing)
  }

  fn close() {
    planner.close_line(color)
    focus.select(:nothing)
  }

  <div class="lead">
    <h2 id="board-title" tabindex="-1">
      if is_new { "A new {color.title()} line" } else { "The {color.title()} line" }
    </h2>
    <p class="prospect">{prospect(draft, focus.plan_if_saved, color)}</p>
    <div class="actions">
      <button
        class="primary"
        disabled={focus.plan_if_saved is none or focus.plan_if_saved == planner.plan}
        on.click={save()}
      >
        if is_new { "Open the line" } else { "Save" }
      </button>
      if not is_new {
        <button disabled={not has_heir} on.click={close()}>"Close the line"</button>
      }
    </div>
  </div>
  <div class="calls" style.--line={paints.css(color)}>
    if draft.changed_calls(planner.plan) is not none {
      <p class="crowded" role="alert">
        "The {color.title()} line has changed since you began redrawing it."
      </p>
    }
    <p>
      "Click stops to add or drop them, or drag through them. A line that skips stops is an express."
    </p>
    if is_new and focus.plan_if_saved is some(plan) {
      <p class="donors">{donors(planner.plan, plan)}</p>
    }
    if not is_new and not has_heir and planner.plan.lines.size > 1 {
      <p class="donors">"It can't be closed until another line is unlocked, to take its buses."</p>
    }
    <div class="chips">
      for stop in draft.calls {
        <button class="plain" aria-label="Drop {stop.title}" on.click={focus.tap_stop(stop)}>
          {stop.title}<Icon name={icons.x}/>
        </button>
      }
      <StopPicker
        key={draft.calls.size}
        label="Add a stop"
        except={draft.calls}
        chosen={none}
        on.pick={focus.tap_stop(value)}
      />
    </div>
  </div>
}

fn may_replace(color: Color, calls: Calls) -> Bool {
  await dialog.confirm(
    "Replace the {color.title()} line's calls?",
    detail: "They've changed since you began. It now calls at {calls.map(stop => stop.title).join(", ")}.",
    accept: "Replace",
    is_destructive: true,
  )
}

fn prospect(draft: Draft, plan_if_saved: Plan?, color: Color) -> Text {
  if draft.calls.size < 2 { return "It needs at least two stops." }
  plan =
    plan_if_saved else return "No unlocked line has a bus to spare. Clear a lock to open this one."
  line = plan.lines[color]
  service = "{line.buses.with_noun("bus", "buses")}, one every {minutes(F64(services.headway_seconds(line)))}"
  forecast = Forecast(Guide(plan))
  summary = "{service}, for {forecast.riders(color).with_commas()} riders a day."
  if plan == planner.plan { return summary }
  "{summary} The average journey would change by {signed(forecast.journey_seconds - planner.forecast.journey_seconds)} s."
}

fn donors(before: Plan, after: Plan) -> Text {
  gifts = before.colors()
    .filter(color => after.buses(color) < before.buses(color))
    .map(color => "{before.buses(color) - after.buses(color)} from {color.title()}")
  "Its buses: {gifts.join(", ")}."
}
