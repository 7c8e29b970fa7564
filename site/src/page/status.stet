// The clock, its speed, and how the town is getting on.
import icons { Icon }
import ../rules/day
import ../rules/report { Report }
import ./figures { minutes }
import ./keys
import ./planner
import ./queue_chart { QueueChart }
import ./world { Speed }

pub view Status(report: Report) {
  <section class="status-panel" aria-label="The town now">
    <div class="clock">
      <hgroup>
        <h2>{day.clock_text(report.now)}</h2>
        <p>{day.period_at(report.now).headline()}</p>
      </hgroup>
      <div class="segmented" role="group" aria-label="Speed">
        for speed in Speed.all { <SpeedButton speed={speed}/> }
      </div>
    </div>
    <dl class="counts">
      <div><dt>"Riding"</dt><dd>{report.riding.with_commas()}</dd></div>
      <div><dt>"Walking"</dt><dd>{report.walking.with_commas()}</dd></div>
      <div><dt>"Waiting"</dt><dd>{report.waiting().with_commas()}</dd></div>
      <div
        class="left-behind"
        data-tip="Those of the waiting whom a full bus has passed. They keep their place."
      >
        <dt>"Left behind"</dt><dd>{report.left_behind().with_commas()}</dd>
      </div>
    </dl>
    <QueueChart
      today={report.today.readings}
      yesterday={report.yesterday.map(tally => tally.readings) else []}
    />
    <dl class="scores">
      <div data-tip="The average of the journeys that have ended since 07:00">
        <dt>"Journeys today"</dt>
        <dd>
          if report.yesterday?.average_seconds() is some(seconds) {
            <small>"yesterday {minutes(seconds)}"</small>
          }
          <b>{report.today.average_seconds().map(seconds => minutes(seconds)) else "–"}</b>
        </dd>
      </div>
      <div data-tip="The average journey that riders expect over a whole day. They assume that buses come at random, and always have room.">
        <dt>"Forecast for this plan"</dt>
        <dd>
          if planner.earlier_forecast is some(earlier) {
            change = planner.forecast.journey_seconds - earlier.journey_seconds
            <small class.better={change <= -0.5} class.worse={change >= 0.5}>
              "{figures.signed(change)} s"
            </small>
          }
          <b>{minutes(planner.forecast.journey_seconds)}</b>
        </dd>
      </div>
    </dl>
  </section>
}

view SpeedButton(speed: Speed) {
  <button
    aria-label={speed.label}
    data-tip={speed.label}
    data-tip-keys={keys.for_speed(speed)}
    aria-pressed={world.speed == speed}
    on.click={world.set_speed(speed)}
  >
    match speed {
      :paused => <Icon name={icons.pause}/>
      :normal => <Icon name={icons.play}/>
      :fast => <Icon name={icons.fast_forward}/>
      :fastest => <Icon name={icons.rabbit}/>
    }
  </button>
}
