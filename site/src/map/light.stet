// The light that everything on the map shares.
import shading { Rgb, Vec2, direction, rgb, smoothstep }

pub const lamplight = rgb(1, 0.56, 0.18)

// `night` runs from 0 to 1. So do `awake`, which is the share of the town that's up, and `veil`,
// which dims the city behind a delta. `shadow` is cast by something one unit tall. `pixel` is a
// pixel's width in map units, and `time` is in real seconds.
pub data Light {
  ambient: Rgb,
  night: F32,
  awake: F32,
  veil: F32,
  shadow: Vec2,
  pixel: F32,
  time: F32,
}

pub fn Light.new(hour: F32, veil: F32, pixel: F32, time: F32) -> Light {
  from_noon = (hour - 13).abs()
  night = smoothstep(6.3, 7.8, from_noon)
  ambient = rgb(1, 1, 1)
    .mix(rgb(1.06, 0.88, 0.68), smoothstep(4.2, 6.1, from_noon))
    .mix(rgb(0.27, 0.24, 0.46), smoothstep(5.9, 7, from_noon))
    .mix(rgb(0.016, 0.03, 0.095), smoothstep(6.7, 7.8, from_noon))
  awake = 1 - smoothstep(8.5, 11.5, from_noon) * 0.8
  shadow = direction((hour - 13) * 0.26 - 1.1) * (0.45 + smoothstep(2, 7, from_noon) * 0.75)
  Light {
    ambient: ambient.mix(rgb(0.011, 0.018, 0.06), veil),
    night,
    awake,
    veil,
    shadow,
    pixel,
    time,
  }
}

pub fn Light.on(self, color: Rgb) -> Rgb { color * @ambient }

// The light on a selected neighborhood, which the veil leaves in a warm glow.
pub fn Light.spotlit(self) -> Light {
  Light { ..self, ambient: @ambient + rgb(0.2, 0.15, 0.09) * @veil }
}

// How much of a pixel a shape covers, given the pixel's distance outside its edge.
pub fn Light.coverage(self, outside: F32) -> F32 { smoothstep(0.7, -0.7, outside / @pixel) }
