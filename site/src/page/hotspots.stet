// The places where a trial left most riders behind, as a list and as marks on the map.
import ../map/paints
import ../rules/crowding { Hotspot, Place }
import ../rules/plan { Plan }
import ../rules/trial { Findings }
import ./figures { hour_text }
import ./load_chart { service_title }
import ./map_view
import ./trials

fn title(place: Place, plan: Plan) -> Text {
  "{service_title(place.service, plan)} at {place.stop.title}"
}

fn pick(place: Place) {
  trials.pick(place)
  Window.scroll_into_view("load-chart")
  Window.scroll_into_view("worst-hour")
}

pub view HotspotList(findings: Findings, children: view()) {
  <section class="places">
    <h4>"Where full buses left most riders"</h4>
    children()
    if findings.hotspots.is_empty() {
      <p>"Nobody was left behind."</p>
    } else {
      <ol>
        for rank, it in findings.hotspots key rank {
          <li style.--line={paints.css(it.place.service.color)}>
            <button
              class="plain"
              aria-pressed={trials.picked == it.place}
              on.click={pick(it.place)}
            >
              <span class="rank">{rank + 1}</span>
              <b>{title(it.place, findings.plan)}</b>
              <small>"{passes(it)}, worst from {hour_text(it.worst_hour)}"</small>
            </button>
          </li>
        }
      </ol>
      <p>"A pass is one rider left by one full bus."</p>
    }
  </section>
}

fn passes(it: Hotspot) -> Text {
  "{it.passes.with_commas()} {if it.passes == 1 { "pass" } else { "passes" }}"
}

// Places that share a stop have their marks side by side.
pub view HotspotMarks(findings: Findings) {
  for stop in Set.of(findings.hotspots.map(it => it.place.stop)) {
    at = map_view.camera.to_screen(stop.at())
    <div
      class="marks"
      class.stale={trials.is_out_of_date}
      style.left="{at.x}px"
      style.top="{at.y}px"
    >
      for rank, it in findings.hotspots key rank {
        if it.place.stop != stop { continue }
        <button
          class="plain rank"
          style.--line={paints.css(it.place.service.color)}
          aria-label="{rank + 1}: {title(it.place, findings.plan)}"
          aria-pressed={trials.picked == it.place}
          on.click={pick(it.place)}
        >
          {rank + 1}
        </button>
      }
    </div>
  }
}
