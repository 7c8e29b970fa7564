// What the planner has selected, and the journeys that it reveals.
import shading { Vec2 }
import ../map/land
import ../rules/city { Neighborhood, Stop }
import ../rules/day
import ../rules/journeys { Journey }
import ./planner
import ./world

const thread_count = 360

// A neighborhood's journeys may be narrowed to those that end in one other.
pub type Focus = nothing | neighborhood(from: Neighborhood, to: Neighborhood?)

pub var current = Focus.nothing

pub live period = day.period_at(world.latest?.now else world.opening_time)

pub live revealed: List<Journey> = match @current {
  :neighborhood(from, to) => journeys.sample(
    planner.guide,
    @period,
    from.stops(),
    stops_of(to),
    thread_count,
  )
  :nothing => []
}

pub live neighborhoods: List<Neighborhood> = match @current {
  :neighborhood(from, some(to)) => [from, to]
  :neighborhood(from, none) => [from]
  else => []
}

// With no neighborhood, it's every stop.
pub fn stops_of(neighborhood: Neighborhood?) -> List<Stop> { neighborhood.map(it => it.stops()) else Stop.all }

pub fn select(chosen: Focus) { @current = chosen }

// Selecting the same neighborhood again lets it go.
pub fn toggle_neighborhood(chosen: Neighborhood) {
  is_selected = @current is :neighborhood(from, _) and from == chosen
  @current = if is_selected { :nothing } else { :neighborhood(chosen, none) }
}

pub fn tap(at: Vec2) {
  stop = city.nearest_stop(at)
  if (stop.at() - at).length() < 14 and land.from_shore(at) > 0 {
    toggle_neighborhood(stop.neighborhood)
  } else {
    @current = :nothing
  }
}
