// The ground and the water: a river that parts around Eel Island, and the sea to the south.
import gpu
import graphics as g
import shading {
  Camera2d, Rgb, Vec2, Vec3, abs, direction, exp, floor, fract, mix, noise, rgb, rgba, sin,
  smoothstep, transparent, vec2, vec3,
}
import ../rules/streets
import ./light { Light }
import ./strokes { Stroke }

// Each bend has its place, and the river's half width there.
pub const west_channel: [Vec3; _] = [
  vec3(66, -80, 3), vec3(82, -16, 3), vec3(76, 0, 3), vec3(74.5, 14, 3.2), vec3(77, 30, 3.4),
  vec3(76, 46, 3.6), vec3(78, 61, 4.4), vec3(73, 74, 2.8), vec3(67, 87, 2.8), vec3(65, 100, 3.4),
  vec3(62, 116, 7),
]

pub const east_channel: [Vec3; _] = [
  vec3(78, 61, 3.6), vec3(87, 65, 2.6), vec3(97, 72, 2.5), vec3(107, 82, 2.8), vec3(110, 95, 3.2),
  vec3(114, 112, 7),
]

fn from_reach(at: Vec2, start: Vec3, end: Vec3) -> F32 {
  along = strokes.share_along(at, start.xy(), end.xy())
  (at - start.xy().mix(end.xy(), along)).length() - mix(start.z, end.z, along)
}

// Like `min`, but it rounds the corner where two shores meet.
fn merge(a: F32, b: F32, rounding: F32) -> F32 {
  min(a, b) - max(rounding - abs(a - b), 0).powi(2) / (4 * rounding)
}

// The distance to the water's edge, which is negative in the water.
pub fn from_shore(at: Vec2) -> F32 {
  var west: F32 = 999, east: F32 = 999
  for k in 1..west_channel.size {
    west = min(west, from_reach(at, west_channel[k - 1], west_channel[k]))
  }

  for k in 1..east_channel.size {
    east = min(east, from_reach(at, east_channel[k - 1], east_channel[k]))
  }

  island = exp(-((at.x - 88) / 17).powi(2)) * 6
  sea = 106 + island - smoothstep(118, 175, at.x) * 28 + sin(at.x * 0.07) * 1.5 - at.y
  merge(merge(west, east, 2), sea, 7) + (noise(at * 0.13) - 0.5) * 2.2
}

// Distances that are slow to work out are drawn once, on a texture that covers this much of the
// map.
const surveyed = Camera2d { top_left: vec2(-105, -75), size: vec2(360, 240) }

// Red has the distance to the shore, and green the distance to the nearest street.
pub fn survey() -> g.Texture {
  ends = gpu.Buffer.of(streets.all.map(street => (street.from.at(), street.to.at())))
  sampler = g.Sampler { repeats: false, mipmaps: false }
  g.create_texture_by_drawing(720, 480, transparent, sampler: sampler, (edit pass) => {
    pass.camera = surveyed
    pass.fill(pixel => {
      at = pixel.position_2d()
      var from_street: F32 = 99
      for (from, to) in ends.items() {
        from_street = min(from_street, strokes.distance(at, from, to))
      }

      rgb(from_shore(at), from_street, 0)
    })
  })
}

pub fn draw(edit pass: g.RenderPass, distances: g.Texture, light: Light) {
  pass.fill(pixel => {
    at = pixel.position_2d()
    here = distances.sample((at - surveyed.top_left) / surveyed.size)
    light.on(ground(at, here.r, here.g, light))
      .mix(water(at, -here.r, light), light.coverage(here.r))
  })
}

fn ground(at: Vec2, inland: F32, from_street: F32, light: Light) -> Rgb {
  roughness = noise(at * 0.3) - 0.5
  lawn = rgb(0.46, 0.58, 0.3).mix(rgb(0.56, 0.64, 0.34), roughness + 0.5)
  paving = rgb(0.8, 0.73, 0.58)
  sand = rgb(0.9, 0.77, 0.48)
  lawn
    .mix(fields(at, light), light.coverage(10.5 - from_street - roughness * 3))
    .mix(paving, light.coverage(from_street + roughness * 1.5 - 5.6))
    .mix(sand, light.coverage(inland - 0.7 - smoothstep(92, 104, at.y) * 2.2))
}

// A patchwork of crops, with furrows and hedges.
fn fields(at: Vec2, light: Light) -> Rgb {
  turned = at.rotate(direction(0.35)) / vec2(11, 7)
  plot = vec2(turned.x + floor(turned.y) * 0.37, turned.y)
  kind = noise(plot.map(floor) * 7)
  crop = rgb(0.4, 0.54, 0.27).mix(rgb(0.7, 0.68, 0.34), kind) * (1 + sin(plot.y * 50) * 0.05 * kind)
  from_hedge = min((0.5 - abs(fract(plot.x) - 0.5)) * 11, (0.5 - abs(fract(plot.y) - 0.5)) * 7)
  crop.mix(rgb(0.26, 0.42, 0.22), light.coverage(from_hedge - 0.14) * 0.7)
}

fn water(at: Vec2, depth: F32, light: Light) -> Rgb {
  swell = noise(at * vec2(0.25, 0.6) + vec2(0.1, -0.35) * light.time)
  body = rgb(0.27, 0.62, 0.66).mix(rgb(0.09, 0.36, 0.55), smoothstep(0, 9, depth))
  surf =
    smoothstep(0.8, 1, sin(depth * 3.2 + light.time * 0.9 + swell * 3)) * smoothstep(3, 0.3, depth)
  glint = smoothstep(0.86, 0.96, swell) * smoothstep(1, 3, depth)

  // Water keeps some of the sky's blue when the land has turned gold or dark.
  sky = light.ambient.mix(rgb(0.8, 1, 1.2) * light.ambient.g, 0.6)
  (body + rgb(0.3, 0.25, 0.2) * (surf * 0.7 + glint * 0.35)) * sky
}
