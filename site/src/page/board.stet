// The strip under the map, which explains whatever is selected.
import icons { Icon }
import ./focus
import ./kept_board { KeptBoard }
import ./line_board { LineBoard }
import ./neighborhood_board { NeighborhoodBoard }
import ./stop_board { StopBoard }
import ./trial_board { TrialBoard }

pub view Board() {
  <section class="board" class.tall={focus.current == :trial} aria-label="Selection">
    match focus.current {
      :nothing => <Welcome/>
      :neighborhood(from, to) => <NeighborhoodBoard from={from} to={to}/>
      :stop(at, to) => <StopBoard at={at} to={to}/>
      :line(draft) => if focus.drawing_color is some(color) {
        <LineBoard draft={draft} color={color}/>
      } else {
        <p>"There are nine lines now, which leaves no room for the one that you're drawing."</p>
      }
      :kept_plans => <KeptBoard/>
      :trial => <TrialBoard/>
    }
    if focus.current != :nothing {
      <button class="ghost icon close" aria-label="Put away" on.click={focus.select(:nothing)}>
        <Icon name={icons.x}/>
      </button>
    }
  </section>
}

view Welcome() {
  <div class="lead">
    <h2>"You plan the buses"</h2>
    <p>
      "Riders pick the lines worth boarding, and take whichever comes first with room. Those in "
      <b class="crowded">"red"</b>
      " have been left by a full bus."
    </p>
  </div>
  <ul class="hints">
    <li><b>"Click a neighborhood"</b>"to see its journeys fan out and rejoin."</li>
    <li><b>"Click a stop"</b>"to see when a slow bus now beats a fast bus later."</li>
    <li><b>"Move buses, or draw a line,"</b>"and watch the crowds shift on all the others."</li>
  </ul>
}
