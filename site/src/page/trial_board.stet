// Starts a trial, and shows its results.
import ../rules/comparison
import ../rules/day { Outing }
import ./figures { better_or_worse }
import ./hotspots { HotspotList }
import ./load_chart { LoadChart }
import ./shares { Shares }
import ./trial_figures { ChangeTable, FigureTable }
import ./trials { Results, Tried }

pub view TrialBoard() {
  <div class="controls">
    <h2 id="board-title" tabindex="-1">"A day's trial"</h2>
    <label>
      "With"
      <select
        aria-label="Outing"
        disabled={trials.try_a_day.running}
        value={trials.chosen_outing}
        on.change={trials.choose_outing(value)}
      >
        for outing in Outing.all { <option value={outing.name}>{outing.title}</option> }
      </select>
    </label>
    <label>
      "against"
      <select
        aria-label="Against"
        disabled={trials.try_a_day.running}
        value={trials.chosen_entry?.name.title() else ""}
        on.change={trials.choose_entry(value)}
      >
        <option value="">"no other plan"</option>
        for title in trials.entries.map(it => it.name.title()) {
          <option value={title}>{title}</option>
        }
      </select>
    </label>

    // It's one button, so that it keeps the focus as the trial starts and ends.
    <button
      class="go"
      class.primary={not trials.try_a_day.running}
      on.click={if trials.try_a_day.running { trials.cancel() } else { trials.try_a_day() }}
    >
      if trials.try_a_day.running { "Cancel" } else { "Try a day" }
    </button>
    if trials.try_a_day.running {
      <progress aria-label="The trial's progress" value={trials.progress}></progress>
    }
    <p role="status">
      <span class.crowded={trials.is_overtaken}>{state()}</span>
      if trials.is_out_of_date {
        <span class="badge warning">"Out of date: the plan in force differs"</span>
      }
    </p>
  </div>
  if trials.results is some(results) {
    <div class="results" tabindex="0" role="region" aria-label="Results">
      <Heading results={results}/>
      <FigureTable results={results}/>
      if results.rival is not none { <ChangeTable changes={results.changes}/> }
      if trials.shown is some(shown) {
        <HotspotList findings={shown.findings}><Sides results={results}/></HotspotList>
        <LoadChart findings={shown.findings} plan_title={shown.name.title()}/>
      }
    </div>
  } else {
    <p class="about">
      "The forecast ignores full buses. A trial runs the plan in force for a whole day, in a separate town, and shows where riders were left behind. Every plan is offered the same trips."
    </p>
  }
}

fn state() -> Text {
  if trials.is_overtaken {
    return "Out of date: the plan has changed since this trial began."
  }

  if trials.try_a_day.running { return "Trying…" }
  if trials.setback.is_empty() and trials.results is not none { "Done." } else { trials.setback }
}

view Heading(results: Results) {
  against = results.rival.map(it => " against {it.name.in_a_sentence()}") else ""

  <header>
    <h3>"{results.tried.name.title()}{against}, with {results.outing.title}"</h3>
    <Lines tried={results.tried}/>
    if results.rival is some(rival) {
      <Lines tried={rival}/>
      <p class="verdict">{verdict(results.tried, rival)}</p>
    }
  </header>
}

fn verdict(tried: Tried, rival: Tried) -> Text {
  (some(ours), some(theirs)) =
    (tried.findings.figures.times, rival.findings.figures.times) else return ""
  if comparison.verdict(ours, theirs) == :too_close {
    return "Too close to tell: the averages are under {comparison.telling_seconds} seconds apart."
  }

  "{tried.name.title()} is {better_or_worse(ours.average() - theirs.average())} on the average journey."
}

view Sides(results: Results) {
  rival = results.rival else return

  <div class="segmented" role="group" aria-label="Whose places and charts">
    <button aria-pressed={not trials.shows_rival} on.click={trials.show_rival(false)}>
      {results.tried.name.title()}
    </button>
    <button aria-pressed={trials.shows_rival} on.click={trials.show_rival(true)}>
      {rival.name.title()}
    </button>
  </div>
}

// A plan may have no name, or have been deleted, so this says just what it was.
view Lines(tried: Tried) {
  plan = tried.findings.plan

  <details>
    <summary>{tried.name.title()}<Shares plan={plan}/></summary>
    for color in plan.colors() {
      <p>
        <b>"{color.title()}, {plan.buses(color).with_noun("bus", "buses")}: "</b>
        {plan.lines[color].calls.map(stop => stop.title).join(", ")}
      </p>
    }
  </details>
}
