// Draws woven journeys as a glowing river, with drops that run from each source to each mouth.
import gpu
import graphics as g
import shading {
  Camera2d, Quad, Rgb, Rgba, abs, direction, exp, fract, rgb, smoothstep, transparent, white,
}
import ./braids { Strand }
import ./light { Light }

const thread_radius: F32 = 0.075

// The picture of the threads, and a blurred copy of it.
pub data Picture { threads: g.Texture, glow: g.Texture }

// The water has come `reached` units from its sources.
pub fn render(
  edit frame: g.Frame,
  view: Camera2d,
  strands: gpu.Buffer<Strand>,
  reached: F32,
  light: Light,
) -> Picture {
  threads = frame.render_to_texture(frame.width, frame.height, transparent, (edit pass) => {
    pass.camera = view

    // A thread that's thinner than a pixel is drawn wider and fainter, or it would break up.
    radius = max(thread_radius, light.pixel)
    pass.draw_quads(
      strands,
      :add,
      strand => {
        half = (strand.to - strand.from) / 2
        Quad {
          center: strand.from + half,
          across: half,
          down: half.normalize_or_zero().perpendicular() * radius,
        }
      },
      (pixel, strand) => {
        along = strand.along + (strand.to - strand.from).length() * pixel.uv.x
        profile = (1 - abs(pixel.uv.y * 2 - 1)) * thread_radius / radius
        flowing(strand, along, light.time)
          .with_alpha(profile * smoothstep(0, 12, reached * (0.8 + strand.phase * 0.4) - along))
      },
    )
  })

  glow = frame.render_to_texture(
    frame.width / 4 + 1,
    frame.height / 4 + 1,
    transparent,
    (edit pass) => pass.fill(pixel => {
      var sum = shading.black
      for k in 0..glow_samples {
        offset = direction(F32(k) * golden_angle) * (F32(k) / glow_samples * 3.2)
        sum += pixel.sample(threads, pixel.uv + offset / view.size).rgb()
      }

      sum / glow_samples
    }),
  )

  Picture { threads, glow }
}

const glow_samples = 32

// Turning by this much each time spreads samples evenly around a point.
const golden_angle: F32 = 2.4

fn flowing(strand: Strand, along: F32, time: F32) -> Rgb {
  ahead = fract((along - time * (7 + strand.phase * 3)) / 46 + strand.phase * 13)
  drop = ahead.powi(22) * smoothstep(1, 0.992, ahead)

  // A walk is dotted, so that it can't be taken for the White line.
  footsteps = if strand.color == braids.on_foot {
    smoothstep(0.6, 0.3, fract(along * 0.9))
  } else {
    1
  }

  (strand.color * 0.5 + strand.color.mix(white, 0.4) * (drop * 5)) * footsteps
}

pub fn draw(edit pass: g.RenderPass, picture: Picture, light: Light) {
  pass.fill_with_alpha(:screen, pixel => {
    water = pixel.sample(picture.threads, pixel.uv).rgb()
      + pixel.sample(picture.glow, pixel.uv).rgb() * 0.24

    // Deep channels approach full brightness without losing their line's hue.
    peak = max(max(water.r, water.g), max(water.b, 0.0001))
    (water * ((1 - exp(-peak * 1.3)) / peak * light.veil)).opaque()
  })
}
