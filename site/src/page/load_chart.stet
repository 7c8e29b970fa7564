// One line in one direction: how full its buses were as they left each call, hour by hour.
import ../rules/crowding { Count, Place }
import ../rules/day
import ../rules/plan { Plan }
import ../rules/services { Service }
import ../rules/trial { Findings }
import ./figures { hour_text, time_text }
import ./trials

pub fn service_title(service: Service, plan: Plan) -> Text {
  end = service.calls(plan).last() else return service.color.title()
  "{service.color.title()} toward {end.title}"
}

fn option_name(service: Service) -> Text {
  "{service.color.name}-{if service.is_outbound { "out" } else { "back" }}"
}

pub view LoadChart(findings: Findings, plan_title: Str) {
  all = services.all(findings.plan)

  // Until a line of this plan is chosen, it's the one with the worst place.
  service = all.first_where(it => it == trials.charted)
    else findings.hotspots.first()?.place.service
    else all[0]
  first_hour = trial.trips_start / day.hour
  hours = List.filled_by(findings.crowding.last_hour + 1 - first_hour, k => first_hour + k)

  <section class="chart" id="load-chart">
    <header>
      <h4>"{plan_title}: % of seats taken as buses leave"</h4>
      <select
        aria-label="Line and direction"
        value={option_name(service)}
        on.change={trials.chart(all.first_where(it => option_name(it) == value))}
      >
        for it in all key option_name(it) {
          <option value={option_name(it)}>{service_title(it, findings.plan)}</option>
        }
      </select>
    </header>
    <div
      class="hours"
      tabindex="0"
      role="group"
      aria-label="Seats taken on {service_title(service, findings.plan)}"
    >
      <table>
        <thead>
          <tr>
            <th scope="col">"From"</th>
            for hour in hours {
              <th scope="col" class.midnight={hour % 24 == 0} aria-label={hour_text(hour)}>
                {(hour % 24).zero_pad(2)}
              </th>
            }
          </tr>
        </thead>
        <tbody>
          for place in crowding.places_on(service, findings.plan) key place.stop {
            is_picked = place == trials.picked
            worst = findings.hotspots.first_where(it => is_picked and it.place == place)?.worst_hour
            <tr class.picked={is_picked}>
              <th scope="row">{place.stop.title}</th>
              for hour in hours {
                <Cell count={findings.crowding.at(place, hour)} is_worst={hour == worst}/>
              }
            </tr>
          }
        </tbody>
      </table>
    </div>
    <p>"0 is empty, and – is no bus. The trial ended at {time_text(findings.ended)}."</p>
  </section>
}

view Cell(count: Count, is_worst: Bool) {
  if count.percent() is some(percent) {
    <td class={shade(percent)} id={if is_worst { "worst-hour" } else { none }}>
      {percent}
    </td>
  } else {
    <td class="no-bus" aria-label="No bus">"–"</td>
  }
}

table shade(percent: Int) -> Literal {
  0       => "unused"
  1..=39  => "quiet"
  40..=69 => "busy"
  70..=94 => "tight"
  else    => "packed"
}
