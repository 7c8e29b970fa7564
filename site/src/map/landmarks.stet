// The stadium, the pier and the boats.
import gpu
import graphics as g
import shading { Quad, Rgba, Vec2, abs, fract, rgb, sign, sin, smoothstep, vec2, white }
import ./land
import ./light { Light, lamplight }
import ./strokes { Stroke, outside_box }

pub const stadium = vec2(88.5, 102.5)
const stands = vec2(6, 4.2)

pub fn are_near(at: Vec2) -> Bool { outside_box(at - stadium, stands, 3.4) < 1.4 }

pub fn draw(edit pass: g.RenderPass, light: Light) {
  strokes.draw(edit pass, gpu.Buffer.of(pier(light) + boats(light)), light)
  pass.draw_quads(
    gpu.Buffer.of([stadium]),
    :alpha,
    center => Quad.square(center, 8),
    (pixel, center) => stadium_at(pixel.position_2d() - center, light),
  )
}

fn stadium_at(at: Vec2, light: Light) -> Rgba {
  (outside, off_pitch) = (outside_box(at, stands, 3.4), outside_box(at, vec2(3.1, 1.9), 0))
  markings = min(min(abs(off_pitch), abs(at.length() - 0.7)), abs(at.x) + max(off_pitch, 0))
  pitch = (rgb(0.14, 0.42, 0.13) * (1 + sign(sin(at.x * 4)) * 0.1)).mix(
    white,
    light.coverage(markings - 0.04) * 0.8,
  )
  terraces = rgb(0.55, 0.2, 0.18) * (1 + sin(outside * 14) * 0.2)
  bowl = rgb(0.9, 0.88, 0.84)
    .mix(terraces, light.coverage(outside + 0.6))
    .mix(pitch, light.coverage(off_pitch - 0.45))
  floodlight = light.night * light.awake * (1 - light.veil) * smoothstep(0.3, -2.5, outside)
  shadow = light.coverage(outside_box(at - light.shadow, stands, 3.4)) * 0.4
  (bowl * (light.ambient + floodlight * 0.8) * light.coverage(outside)).with_alpha(
    max(light.coverage(outside), shadow)
  )
}

fn pier(light: Light) -> List<Stroke> {
  (root, head) = (vec2(39, 105), vec2(39.6, 111.5))
  planks = light.on(rgb(0.5, 0.33, 0.2)).opaque()
  bulb = light.on(white).mix(lamplight, light.night * (1 - light.veil)).opaque()
  [
    Stroke { from: root, to: head, radius: 0.55, color: planks },
    strokes.dot(head, 1.5, planks),
  ].list()
    + List.filled_by(
      10,
      k => strokes.dot(head + shading.direction(F32(k) * 0.628 + light.time * 0.3), 0.2, bulb),
    )
}

// Some boats drift down the river, and the rest cross the bay.
fn boats(light: Light) -> List<Stroke> {
  var hulls = List<Stroke>()
  for k in 0..7 {
    trip = fract(light.time * 0.004 + F32(k) * 0.29)
    (at, ahead) = (boat_place(k, trip), boat_place(k, trip + 0.001))
    along = (ahead - at).normalize_or_zero()
    cabin = light.on(rgb(0.7, 0.2, 0.12)).mix(lamplight, light.night * (1 - light.veil))
    hulls.push(Stroke {
      from: at - along * 3,
      to: at,
      radius: 0.3,
      color: light.on(white).with_alpha(0.25),
    })

    hulls.push(Stroke {
      from: at - along * 0.7,
      to: at + along * 0.7,
      radius: 0.48,
      color: light.on(white).opaque(),
    })

    hulls.push(Stroke { from: at - along * 0.5, to: at, radius: 0.25, color: cabin.opaque() })
  }

  hulls
}

fn boat_place(boat: Int, trip: F32) -> Vec2 {
  if boat >= 4 {
    return vec2(trip * 320 - 85, 117 - trip * 4 + F32(boat % 2) * 1.5)
  }

  bends = land.west_channel
  reach = (trip * F32(bends.size - 1)).to_int_clamped(0, bends.size - 2)
  bends[reach].xy().mix(bends[reach + 1].xy(), trip * F32(bends.size - 1) - F32(reach))
}
