// The light that everything on the map shares.
import shading { Rgb, Vec2, direction, rgb, smoothstep }

pub const lamplight = rgb(1, 0.56, 0.18)

// `night` runs from 0 to 1, and so does `veil`, which dims the city behind a delta. `shadow` is
// cast by something one unit tall. `pixel` is a pixel's width in map units, and `time` is in real
// seconds.
pub data Light { ambient: Rgb, night: F32, veil: F32, shadow: Vec2, pixel: F32, time: F32 }

pub fn Light.new(hour: F32, veil: F32, pixel: F32, time: F32) -> Light {
  from_noon = (hour - 13).abs()
  night = smoothstep(6.3, 7.8, from_noon)
  ambient = rgb(1, 1, 1)
    .mix(rgb(1.04, 0.82, 0.6), smoothstep(4.2, 6.1, from_noon))
    .mix(rgb(0.36, 0.24, 0.34), smoothstep(5.9, 7, from_noon))
    .mix(rgb(0.035, 0.055, 0.13), smoothstep(6.7, 7.8, from_noon))
  shadow = direction((hour - 13) * 0.26 - 1.1) * (0.45 + smoothstep(2, 7, from_noon) * 0.75)
  Light { ambient: ambient.mix(rgb(0.016, 0.024, 0.05), veil), night, veil, shadow, pixel, time }
}

pub fn Light.on(self, color: Rgb) -> Rgb { color * @ambient }

// How much of a pixel a shape covers, given the pixel's distance outside its edge.
pub fn Light.coverage(self, outside: F32) -> F32 { smoothstep(0.7, -0.7, outside / @pixel) }
