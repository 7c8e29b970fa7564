// Where the buses at a stop stand, so that none hides another. They line up back along their
// streets, and then in further rows beside those.
import shading { Vec2, saturate }
import ../rules/bus { Bus }
import ./lanes { Lanes }
import ./strokes
import ./vehicles { Vehicle }

const row_length = 3
const nose_to_nose: F32 = 4.9
const side_to_side: F32 = 2.2

// A bus fits within `reach` of a line that runs `half_spine` each way from its middle.
const half_spine: F32 = 1.3
const reach: F32 = 1.05

data Berth { at: Vec2, heading: Vec2 }

// How far each bus has to be moved from its place `on_road`. One that's nearing its call is moved
// more and more, so that it drives into its berth.
pub fn shifts(buses: [Bus], on_road: [Vehicle], layout: Lanes) -> List<Vec2> {
  calling = List
    .filled_by(buses.size, id => id)
    .filter(id => buses[id].to == buses[id].target)
    .sorted_by(id => if buses[id].is_standing { buses[id].started } else { buses[id].until })
  var moved = List.filled(buses.size, Vec2.zero()), taken = List<Berth>()
  for id in calling {
    lane = vehicles.lane_of(buses[id], layout)
    berth = first_free(Berth { at: lane.end, heading: lane.heading() }, taken)
    taken.push(berth)

    shift = berth.at - lane.end
    moved[id] = shift * saturate(1 - (lane.end - on_road[id].at).length() / (shift.length() + 4))
  }

  moved
}

// The rows go to the right and the left by turns.
fn first_free(front: Berth, taken: [Berth]) -> Berth {
  var row = 0
  loop {
    aside = front.heading.perpendicular() * (F32(row) * side_to_side)
    for place in 0..row_length {
      berth = Berth { ..front, at: front.at + aside - front.heading * (F32(place) * nose_to_nose) }
      if not taken.any(other => berth.touches(other)) { return berth }
    }

    row = if row > 0 { -row } else { 1 - row }
  }
}

fn Berth.touches(self, other: Berth) -> Bool {
  (@at - other.at).length() < 2 * (half_spine + reach)
    and min(@from_ends_of(other), other.from_ends_of(self)) < 2 * reach
}

fn Berth.from_ends_of(self, other: Berth) -> F32 {
  (tail, nose) = (@at - @heading * half_spine, @at + @heading * half_spine)
  half = other.heading * half_spine
  min(strokes.distance(other.at - half, tail, nose), strokes.distance(other.at + half, tail, nose))
}
