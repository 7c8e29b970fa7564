// Where the lines run on the map. Lines that share a street lie side by side, each in its own lane.
import shading { Vec2 }
import ../rules/plan { Color, Plan }
import ../rules/streets { Street }

pub const lane_width: F32 = 0.78

// A lane is straight until it's this near a stop, and then bends into the next.
const junction: F32 = 2.8

// A straight piece of road, in the direction of travel.
pub data Lane { start: Vec2, end: Vec2 }

// The lane that's `aside` to the right of a street's middle, and stops `short` of each end.
pub fn Lane.new(street: Street, aside: F32, short: F32 = junction) -> Lane {
  ahead = (street.to.at() - street.from.at()).normalize_or_zero()
  right = ahead.perpendicular() * aside
  Lane {
    start: street.from.at() + ahead * short + right,
    end: street.to.at() - ahead * short + right,
  }
}

pub fn Lane.heading(self) -> Vec2 { (@end - @start).normalize_or_zero() }

// A point on the curve from the end of this lane to the start of the next, as `t` goes from 0 to 1.
pub fn Lane.bend(self, next: Lane, t: F32) -> Vec2 {
  reach = max((next.start - @end).length() * 0.38, 2.1)
  (a, b) = (@end + @heading() * reach, next.start - next.heading() * reach)
  (first, middle, last) = (@end.mix(a, t), a.mix(b, t), b.mix(next.start, t))
  first.mix(middle, t).mix(middle.mix(last, t), t)
}

// The direction of a street in which its lanes are counted. Counting from the same side of the map
// keeps lines from swapping places at every stop.
pub fn listed(street: Street) -> Street {
  across = street.to.at() - street.from.at()
  if across.x + across.y * 0.8 > 0 { street } else { street.reversed() }
}

// The lines on each street, from left to right. Each street is listed in both directions.
pub type Lanes { on_street: Map<Street, List<Color>> }

pub fn Lanes.new(plan: Plan) -> Lanes {
  var on_street = Map<Street, List<Color>>()
  for color in plan.colors() {
    for street in streets.along(streets.path_through(plan.lines[color].calls)) {
      if on_street.get(street)?.has(color) == true { continue }

      forward = listed(street)
      on_street.get_or_insert(forward, []).push(color)
      on_street.get_or_insert(forward.reversed(), []).insert(0, color)
    }
  }

  Lanes { on_street }
}

pub fn Lanes.count(self, street: Street) -> Int { @on_street.get(street)?.size else 0 }

// How far to the right of the street's middle this line runs. Where it has no lane, it's 0.
pub fn Lanes.aside(self, street: Street, color: Color) -> F32 {
  colors = @on_street.get(street) else return 0
  place = colors.find(color) else return 0
  (F32(place) - F32(colors.size - 1) / 2) * lane_width
}

pub fn Lanes.of(self, street: Street, color: Color) -> Lane { Lane(street, @aside(street, color)) }
