// How buildings and trees look: sunlit roofs and long shadows by day, and lit windows at night.
import gpu
import graphics as g
import shading {
  Quad, Rgb, Rgba, Vec2, abs, exp, floor, fract, noise, rgb, sign, smoothstep, step, vec2, white,
}
import ../rules/city { Neighborhood }
import ./light { Light, lamplight }
import ./strokes { outside_box }

pub type Shape = gabled | flat | tree

// `along` is the direction of its long side, and `half` reaches from its middle to a corner. `luck`
// is a random number from 0 to 1, which keeps neighbors from looking alike.
pub data Building {
  shape: Shape,
  at: Vec2,
  along: Vec2,
  half: Vec2,
  height: F32,
  color: Rgb,
  luck: F32,
  neighborhood: Neighborhood,
}

pub fn draw(
  edit pass: g.RenderPass,
  buildings: gpu.Buffer<Building>,
  lit: [Neighborhood],
  light: Light,
) {
  (first, last) = (lit.first(), lit.last())
  pass.draw_quads(
    buildings,
    :alpha,
    building => Quad.square(building.at, building.half.length() + building.height * 1.2 + 0.6),
    (pixel, building) => building.surroundings(pixel.position_2d(), light),
  )
  pass.draw_quads(
    buildings,
    :alpha,
    building => Quad.square(building.at, building.half.length() + light.pixel),
    (pixel, building) => {
      is_lit = building.shape != :tree
        and (building.neighborhood == first or building.neighborhood == last)
      building.color_at(pixel.position_2d(), if is_lit { light.spotlit() } else { light })
    },
  )
}

fn Building.turned(self, offset: Vec2) -> Vec2 {
  vec2(offset.dot(@along), offset.dot(@along.perpendicular()))
}

fn Building.outside(self, at: Vec2) -> F32 {
  outside_box(@turned(at - @at), @half, if @shape == :tree { @half.x } else { 0.08 })
}

// Each building lights up at its own moment of the dusk.
fn Building.lamp(self, light: Light) -> F32 {
  if @shape == :tree { return 0 }
  smoothstep(0, 0.1, light.night * light.awake - fract(@luck * 37) * 1.1) * (1 - light.veil)
}

// Its shadow, or the light that spills from it.
fn Building.surroundings(self, at: Vec2, light: Light) -> Rgba {
  cast = light.shadow * @height
  swept = cast * strokes.share_along(at, @at, @at + cast)
  shade = light.coverage(min(@outside(at - swept), @outside(at - cast))) * (1 - light.night)
  spill = smoothstep(0.75, -0.3, @outside(at)).powi(2) * @lamp(light) * 0.07
  cover = shade * 0.42 + spill
  light.on(rgb(0.06, 0.07, 0.16)).mix(lamplight, spill / max(cover, 0.001)).with_alpha(cover)
}

fn Building.color_at(self, at: Vec2, light: Light) -> Rgba {
  (local, sun) = (@turned(at - @at), @turned(light.shadow * -1).normalize_or_zero())
  sunlit = match @shape {
    :gabled => 0.92 + (light.coverage(-local.y) * 2 - 1) * sun.y * 0.24
    :flat => 1.05 - light.coverage(@outside(at) + 0.22) * 0.17
    :tree => 1 + local.dot(sun) / @half.x * 0.45
  }

  roof = light.on(@color * sunlit) + lamplight * (@windows(local, light) * @lamp(light))
  roof.with_alpha(light.coverage(@outside(at)))
}

fn Building.windows(self, local: Vec2, light: Light) -> F32 {
  grid = local / 0.56
  pane = light.coverage(outside_box((grid.map(fract) - 0.5) * 0.56, vec2(0.13, 0.13), 0.03))
  is_lit = step(0.5, noise(grid.map(floor) * 5 + @luck * 90))
  pane * is_lit * step(outside_box((grid.map(floor) + 0.5) * 0.56, @half, 0), -0.15) * 0.7
}
