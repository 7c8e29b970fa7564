// The list of lines, where the planner divides the fleet.
import icons { Icon }
import ../map/paints
import ../rules/plan { Color, fleet_size }
import ../rules/report { Load, Report }
import ../rules/services
import ./figures { minutes, signed }
import ./focus
import ./planner { LastChange }
import ./trials

pub view Fleet(report: Report) {
  <section class="fleet" aria-label="The fleet">
    <header>
      <h2>"{fleet_size} buses"</h2>
      <PartnerPicker/>
    </header>
    <div class="pips" aria-hidden="true">
      for color in planner.plan.colors() {
        for _ in 0..planner.plan.buses(color) { <i style.--line={paints.css(color)}></i> }
      }
    </div>
    <ul>
      for color in planner.plan.colors() { <LineRow color={color} load={report.load(color)}/> }
    </ul>
    <footer>
      <p role="status">{status(planner.last_change, planner.cleared_locks)}</p>
      <div class="boards">
        <button on.click={focus.open(:trial)}>
          <Icon name={icons.flask_conical}/>
          if trials.try_a_day.running {
            "Trying… {(trials.progress * 100.0).to_fixed(0)}%"
          } else {
            "Try a day…"
          }
        </button>
        <button on.click={focus.open(:kept_plans)}>
          <Icon name={icons.bookmark}/>"Kept plans…"
        </button>
      </div>
      <button
        class="draw"
        disabled={planner.plan.spare_color() is none or focus.is_drawing_a_new_line}
        on.click={focus.begin_new_line()}
      >
        <Icon name={icons.pencil}/>"Draw a new line"
      </button>
      <button
        class="icon"
        aria-label="Undo"
        data-tip="Undo"
        data-tip-keys="Ctrl+Z"
        disabled={not planner.history.can_undo()}
        on.click={planner.undo_change()}
      >
        <Icon name={icons.undo_2}/>
      </button>
      <button
        class="icon"
        aria-label="Redo"
        data-tip="Redo"
        data-tip-keys="Ctrl+Shift+Z"
        disabled={not planner.history.can_redo()}
        on.click={planner.redo_change()}
      >
        <Icon name={icons.redo_2}/>
      </button>
      <button
        class="icon"
        aria-label="Start over"
        data-tip="Go back to the first plan"
        on.click={planner.start_over()}
      >
        <Icon name={icons.rotate_ccw}/>
      </button>
    </footer>
  </section>
}

// Another tab's change is only mentioned if it cleared a lock.
fn status(change: LastChange, cleared_locks: [Color]) -> Text {
  match (change, locks_notice(cleared_locks)) {
    (:here(description, _), none) => description
    (:here(description, _), some(notice)) => "{description} {notice}"
    (:in_another_tab, some(notice)) => "Another tab changed the plan. {notice}"
    (:in_another_tab, none) | (:none_yet, _) => ""
  }
}

fn locks_notice(cleared: [Color]) -> Text? {
  names = cleared.map(color => color.title())
  last = try names.last()
  if names.size == 1 { return "{last}'s lock was cleared." }
  "The locks on {names[..names.size - 1].join(", ")} and {last} were cleared."
}

view PartnerPicker() {
  <label data-tip="Every bus is on some line, so one line's gain is another's loss">
    "Trade with"
    <select
      value={planner.partner?.name else ""}
      on.change={planner.choose_partner(Color.from_name(value))}
    >
      <option value="">"any line"</option>
      for color in planner.plan.colors() {
        <option value={color.name} disabled={planner.locked.has(color)}>{color.title()}</option>
      }
    </select>
  </label>
}

view LineRow(color: Color, load: Load) {
  line = planner.plan.lines.get(color) else return
  riders = planner.forecast.riders(color)

  <li style.--line={paints.css(color)}>
    <button
      class="plain name"
      data-tip="Redraw or close this line"
      aria-pressed={focus.drawing_color == color}
      on.click={focus.toggle_line(color)}
    >
      <b>{color.title()}</b>
      <small>"every {minutes(F64(services.headway_seconds(line)))}"</small>
    </button>
    <div class="use">
      <span class="load">
        "Load {load.percent}%"
        if load.full_buses > 0 { ", {load.full_buses} full" }
      </span>
      <div
        class="gauge"
        data-tip="{load.percent}% of its seats are taken now, and {load.full_buses} of its buses are full"
      >
        <i style.width="{load.percent}%"></i>
      </div>
      <small data-tip="The forecast of its riders in a day, and what your last change did to it">
        "{riders.with_commas()} "
        if planner.earlier_forecast is some(earlier) {
          <em>{signed(F64(riders - earlier.riders(color)))}</em>
        } else {
          "a day"
        }
      </small>
    </div>
    <Stepper color={color}/>
    <Lock color={color}/>
  </li>
}

view Lock(color: Color) {
  is_locked = planner.locked.has(color)

  <button
    class="ghost lock"
    aria-label="Lock {color.title()}"
    aria-pressed={is_locked}
    data-tip={if is_locked { "Clear the lock" } else { "Lock its number of buses" }}
    on.click={planner.toggle_lock(color)}
  >
    <Icon name={if is_locked { icons.lock } else { icons.lock_open }}/>
  </button>
}

view Stepper(color: Color) {
  (donor, heir) = (planner.donor_for(color), planner.heir_of(color))

  <div class="stepper">
    <button
      aria-label="Take a bus from {color.title()}"
      data-tip={heir.map(other => "Give one to {other.title()}")}
      disabled={heir is none}
      on.click={planner.move_bus(color, heir)}
    >
      <Icon name={icons.minus}/>
    </button>
    <b>{planner.plan.buses(color)}</b>
    <button
      aria-label="Add a bus to {color.title()}"
      data-tip={donor.map(other => "Take one from {other.title()}")}
      disabled={donor is none}
      on.click={planner.move_bus(donor, color)}
    >
      <Icon name={icons.plus}/>
    </button>
  </div>
}
