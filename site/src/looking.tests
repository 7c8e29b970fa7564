// Helpers for the tests that look at the map's picture.
import shading { Vec2, vec2 }
import test_tabs { BrowserTab, TestColor, css, open_blank_tab, wait }
import ./map/berths
import ./map/camera { Camera }
import ./map/lanes { Lanes }
import ./map/paints
import ./map/vehicles { Vehicle }
import ./page/helpers { store_plan }
import ./rules/plan { Color, Plan }
import ./rules/town { Town }

// A page that's been drawn once, and that sees the whole city.
pub data Viewer { tab: BrowserTab, camera: Camera }

pub fn Viewer.new(plan: Plan? = none) -> Viewer {
  tab = open_blank_tab()
  tab.add_gpu()
  tab.resize(1400, 1060)
  tab.set_frame_rate(10)
  if plan is some(saved) { store_plan(tab, saved) }
  tab.visit("/")
  wait(250ms)
  tab.set_gpu_drawing(false)
  canvas = tab.bounding_box(css("canvas"))
  Viewer { tab, camera: Camera { size: vec2(F32(canvas.width), F32(canvas.height)) } }
}

// Drawing is slow in a test, so this only draws the last frames of the wait.
pub fn Viewer.look_after(self, time: Duration) {
  wait(time)
  @tab.set_gpu_drawing(true)
  wait(300ms)
  @tab.set_gpu_drawing(false)
}

pub fn Viewer.color_at(self, at: Vec2) -> TestColor {
  on_screen = @camera.to_screen(at)
  @tab.color_at(css("canvas"), F64(on_screen.x), F64(on_screen.y))
}

pub fn Viewer.point_at(self, at: Vec2) {
  on_screen = @camera.to_screen(at)
  @tab.point_at(css("canvas"), F64(on_screen.x), F64(on_screen.y))
}

pub fn Viewer.tap(self, at: Vec2) {
  @point_at(at)
  @tab.pointer_down()
  @tab.pointer_up()
}

pub fn is_near(seen: TestColor, hex: u32, slack: Int = 30) -> Bool {
  (r, g, b) = (Int(hex >> 16), Int((hex >> 8) & 255), Int(hex & 255))
  max((seen.r - r).abs(), max((seen.g - g).abs(), (seen.b - b).abs())) <= slack
}

pub fn Viewer.shows_line(self, color: Color, at: Vec2) -> Bool {
  is_near(@color_at(at), paints.hex(color))
}

// Where the map draws each bus, once those that are standing have moved to their berths.
pub fn berthed(town: Town) -> List<Vehicle> {
  layout = Lanes(town.guide.plan)
  on_road = vehicles.all(town, layout, F64(town.now), _ => 1)
  moved = berths.shifts(town.buses, on_road, layout)
  List.filled_by(on_road.size, id => Vehicle { ..on_road[id], at: on_road[id].at + moved[id] })
}
