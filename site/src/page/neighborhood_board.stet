// A neighborhood's destinations. Choosing one narrows the delta to the journeys that end there.
import ../rules/city { Neighborhood, Stop }
import ../rules/outlook
import ./figures { minutes }
import ./focus
import ./planner

pub view NeighborhoodBoard(from: Neighborhood, to: Neighborhood?) {
  <div class="lead">
    <h2>"From {from.title}"</h2>
    <p>
      "Each thread is a journey, in the color of the line that it rides. Dotted ones are walked."
    </p>
    <div class="stops">
      for stop in from.stops() {
        <button class="link" on.click={focus.tap_stop(stop)}>{stop.title}</button>
      }
    </div>
  </div>
  <div class="destinations" role="group" aria-label="Destination">
    <Destination from={from} to={none} is_chosen={to is none}/>
    for other in Neighborhood.all {
      <Destination from={from} to={other} is_chosen={to == other}/>
    }
  </div>
}

view Destination(from: Neighborhood, to: Neighborhood?, is_chosen: Bool) {
  ends: List<Stop> = to.map(it => it.stops()) else Stop.all
  trips = outlook.between(planner.guide, focus.period, from, ends) else return

  <button class="plain" aria-pressed={is_chosen} on.click={focus.select(:neighborhood(from, to))}>
    <b>{to?.title else "Everywhere"}</b>
    <small>"{(trips.share * 100.0).to_fixed(0)}% · {minutes(trips.seconds)}"</small>
  </button>
}
