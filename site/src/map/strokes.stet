// Round-ended strokes and dots, which most of the map is made of.
import gpu
import graphics as g
import shading { Quad, Rgb, Rgba, Vec2, saturate, vec2 }
import ./light { Light }

pub data Stroke { from: Vec2, to: Vec2, radius: F32, color: Rgba }

pub fn dot(at: Vec2, radius: F32, color: Rgba) -> Stroke {
  Stroke { from: at, to: at, radius, color }
}

pub fn through(points: [Vec2], radius: F32, color: Rgb) -> List<Stroke> {
  List.filled_by(points.size - 1, i => Stroke {
    from: points[i],
    to: points[i + 1],
    radius,
    color: color.opaque(),
  })
}

// How far from `from` to `to` the nearest point is, from 0 to 1.
pub fn share_along(at: Vec2, from: Vec2, to: Vec2) -> F32 {
  saturate((at - from).dot(to - from) / max((to - from).length_squared(), 1e-6))
}

pub fn distance(at: Vec2, from: Vec2, to: Vec2) -> F32 {
  (at - from.mix(to, share_along(at, from, to))).length()
}

// The distance to a rounded box around the origin, which is negative inside it.
pub fn outside_box(at: Vec2, half: Vec2, rounding: F32) -> F32 {
  corner = at.abs() - half + rounding
  corner.max(Vec2.zero()).length() + min(max(corner.x, corner.y), 0) - rounding
}

// The nudge gives a dot a direction.
pub fn quad_around(from: Vec2, to: Vec2, radius: F32) -> Quad {
  Quad.stroke(from, to + vec2(0.001, 0), radius)
}

pub fn draw(edit pass: g.RenderPass, strokes: gpu.Buffer<Stroke>, light: Light) {
  pass.draw_quads(
    strokes,
    :alpha,
    stroke => quad_around(stroke.from, stroke.to, stroke.radius + light.pixel),
    (pixel, stroke) => {
      outside = distance(pixel.position_2d(), stroke.from, stroke.to) - stroke.radius
      stroke.color.rgb().with_alpha(stroke.color.a * light.coverage(outside))
    },
  )
}
