// The streets, the stops and the lines, as strokes.
import shading { Rgb, Vec2, rgb, white }
import ../rules/city { Stop }
import ../rules/plan { Calls, Color, Plan }
import ../rules/streets { Street }
import ./lanes { Lanes, lane_width }
import ./light { Light, lamplight }
import ./paints
import ./strokes { Stroke }

pub const asphalt = rgb(0.022, 0.027, 0.042)
pub const stop_radius: F32 = 2.1

const bend_steps = 8

// A street that has buses is as wide as its lanes need. The others fade into the town.
pub fn roads(layout: Lanes, light: Light) -> List<Stroke> {
  quiet = streets.all.map(street => along(street, 0.6, light.on(rgb(0.42, 0.39, 0.36))))
  curb = light.on(rgb(1, 0.96, 0.88)) + lamplight * (0.07 * light.night)
  quiet + surface(layout, 0.2, curb) + surface(layout, 0, asphalt)
}

fn surface(layout: Lanes, margin: F32, color: Rgb) -> List<Stroke> {
  served = streets.all.filter(street => layout.count(street) > 0)
  served.map(
    street => along(street, 0.3 + F32(layout.count(street)) * lane_width / 2 + margin, color)
  ) + Stop.all.map(stop => strokes.dot(stop.at(), stop_radius + margin, color.opaque()))
}

fn along(street: Street, radius: F32, color: Rgb) -> Stroke {
  Stroke { from: street.from.at(), to: street.to.at(), radius, color: color.opaque() }
}

pub fn pins(stops: [Stop], line: Color?) -> List<Stroke> {
  ring = line.map(color => paints.of(color)) else white
  stops.flat_map(stop => [
    strokes.dot(stop.at(), 1.9, asphalt.opaque()),
    strokes.dot(stop.at(), 1.5, ring.opaque()),
    strokes.dot(stop.at(), 0.7, asphalt.opaque()),
  ])
}

// A line's course, and where along it each of its calls is marked.
pub data Course { points: List<Vec2>, marks: List<Vec2> }

pub fn Course.new(layout: Lanes, color: Color, calls: Calls) -> Course {
  path = streets.along(streets.path_through(calls))
  start = lanes.Lane(path[0], layout.aside(path[0], color), short: 0.6).start
  var points: List<Vec2> = [start], marks: List<Vec2> = [start]
  for k in 1..path.size {
    (lane, next) = (layout.of(path[k - 1], color), layout.of(path[k], color))
    for step in 0..=bend_steps { points.push(lane.bend(next, F32(step) / bend_steps)) }
    if path[k].from == calls[marks.size] { marks.push(lane.bend(next, 0.5)) }
  }

  last = path[path.size - 1]
  end = lanes.Lane(last, layout.aside(last, color), short: 0.6).end
  Course { points: points + [end], marks: marks + [end] }
}

// Each line is painted at a `brightness` from 0 to 1, and has a bead wherever it calls.
pub fn lines(plan: Plan, layout: Lanes, brightness: fn(Color) -> F32) -> List<Stroke> {
  var painted = List<Stroke>(), beads = List<Stroke>()
  for color in plan.colors().sorted_by(color => brightness(color) > 0.5) {
    course = Course(layout, color, plan.lines[color].calls)
    paint = asphalt.mix(paints.of(color), brightness(color))
    painted.append(strokes.through(course.points, lane_width * 0.36, paint))
    for mark in course.marks {
      beads.push(strokes.dot(mark, 0.6, paint.opaque()))
      beads.push(strokes.dot(mark, 0.34, asphalt.mix(white, brightness(color)).opaque()))
    }
  }

  painted + beads
}
