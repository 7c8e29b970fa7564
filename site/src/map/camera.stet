// Which part of the map the canvas shows.
import shading { Camera2d, Vec2, vec2 }
import extra/gestures { Motion }

const city_center = vec2(75, 55)
const city_size = vec2(156, 116)
pub const max_zoom: F32 = 6

// `size` is the canvas's, in CSS pixels. At a `zoom` of 1, the whole city just fits.
pub data Camera { size: Vec2 = vec2(960, 600), center: Vec2 = city_center, zoom: F32 = 1 }

pub fn Camera.pixels_per_unit(self) -> F32 {
  min(@size.x / city_size.x, @size.y / city_size.y) * @zoom
}

pub fn Camera.to_screen(self, at: Vec2) -> Vec2 { (at - @center) * @pixels_per_unit() + @size / 2 }

pub fn Camera.to_map(self, x: F64, y: F64) -> Vec2 {
  (vec2(F32(x), F32(y)) - @size / 2) / @pixels_per_unit() + @center
}

pub fn Camera.view(self) -> Camera2d {
  Camera2d { top_left: @to_map(0.0, 0.0), size: @size / @pixels_per_unit() }
}

// What was under the gesture stays under it, as far as it can without losing the city.
pub fn Camera.follow(edit self, motion: Motion) {
  held = @to_map(motion.x - motion.dx, motion.y - motion.dy)
  @zoom = (@zoom * F32(motion.scale)).clamp(1, max_zoom)
  reach = city_size * (0.5 - 0.5 / (@zoom * @zoom))
  moved = @center + held - @to_map(motion.x, motion.y)
  @center = moved.max(city_center - reach).min(city_center + reach)
}
