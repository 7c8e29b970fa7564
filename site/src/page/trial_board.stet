// Starts a trial, and shows its results.
import ../rules/day { Outing }
import ./hotspots { HotspotList }
import ./load_chart { LoadChart }
import ./shares { Shares }
import ./trial_figures { FigureTable }
import ./trials { Results, Tried }

pub view TrialBoard() {
  <div class="controls">
    <h2 id="board-title" tabindex="-1">"A day's trial"</h2>
    <label>
      "With"
      <select
        aria-label="Outing"
        disabled={trials.try_a_day.running}
        value={trials.outing}
        on.change={trials.choose_outing(value)}
      >
        for outing in Outing.all { <option value={outing.name}>{outing.title}</option> }
      </select>
    </label>

    // It's one button, so that it keeps the focus as the trial starts and ends.
    <button
      class="go"
      class.primary={not trials.try_a_day.running}
      on.click={if trials.try_a_day.running { trials.cancel() } else { trials.try_a_day() }}
    >
      if trials.try_a_day.running { "Cancel" } else { "Try a day" }
    </button>
    if trials.try_a_day.running {
      <progress aria-label="The trial's progress" value={trials.progress}></progress>
    }
    <p role="status">{state()}</p>
  </div>
  if trials.results is some(results) {
    <div class="results" tabindex="0" role="region" aria-label="Results">
      <Heading results={results}/>
      <FigureTable results={results}/>
      <HotspotList findings={results.tried.findings}/>
      <LoadChart findings={results.tried.findings}/>
    </div>
  } else {
    <p class="about">
      "The forecast ignores full buses. A trial runs the plan in force for a whole day, in a separate town, and shows where riders were left behind. Every plan is offered the same trips."
    </p>
  }
}

fn state() -> Text {
  if trials.is_overtaken {
    return "Out of date: the plan has changed since this trial began."
  }

  if trials.try_a_day.running { return "Trying…" }
  if trials.setback.is_empty() and trials.results is not none { "Done." } else { trials.setback }
}

view Heading(results: Results) {
  <header>
    <h3>"{results.tried.title}, with {results.outing.title}"</h3>
    if trials.is_out_of_date {
      <span class="badge warning" role="status">"Out of date: the plan in force differs"</span>
    }
    <Lines tried={results.tried}/>
  </header>
}

// A plan may have no name, or have been deleted, so this says just what it was.
view Lines(tried: Tried) {
  plan = tried.findings.plan

  <details>
    <summary>{tried.title}<Shares plan={plan}/></summary>
    for color in plan.colors() {
      <p>
        <b>"{color.title()}, {plan.buses(color).with_noun("bus", "buses")}: "</b>
        {plan.lines[color].calls.map(stop => stop.title).join(", ")}
      </p>
    }
  </details>
}
