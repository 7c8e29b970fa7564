// Keeps the town running, and draws it on each frame. The town goes on even while there's no GPU.
import browser
import gpu
import graphics
import shading { vec2 }
import ../map/camera { Camera }
import ../map/scene { Scene, Shot }
import ../rules/day
import ../rules/guide { Guide }
import ../rules/inherited
import ../rules/town { Town }

// The page opens in the evening rush, once the buses have had time to spread out.
pub const opening_time = 17 * day.hour + 900

// How many of the town's seconds pass in a real one.
const pace = 40.0

pub var has_gpu: Bool? = none
var screen: HTMLCanvasElement? = none

pub fn show_on(canvas: HTMLCanvasElement) { @screen = canvas }

// A browser may take its GPU away, as after a long sleep, and then have none for a while.
task find_gpu {
  loop {
    @has_gpu = await gpu.start()
    if @has_gpu == true {
      await gpu.lost()
      @has_gpu = none
    }

    await sleep(2s)
  }
}

task play {
  var town = Town(Guide(inherited.plan()), 1), now = F64(opening_time)
  var scene: Scene? = none
  town.run_until(opening_time)
  var last_frame = await Window.next_frame()
  loop {
    frame = await Window.next_frame()

    // A hidden tab gets no frames, so the gap is limited.
    seconds = min(frame - last_frame, 250.0) / 1000.0
    last_frame = frame
    now += seconds * pace
    town.run_until(now.to_int_clamped())
    draw(edit scene, town, now, seconds)
  }
}

fn draw(edit scene: Scene?, town: Town, now: F64, seconds: F64) {
  canvas = @screen else return
  if @has_gpu != true {
    scene = none
    return
  }

  if scene is none { scene = Scene() }
  graphics.resize_to_display(canvas)
  camera = Camera { size: vec2(F32(canvas.client_width), F32(canvas.client_height)) }
  if edit scene is some(shown) {
    shown.draw(canvas, town, Shot { camera, now, seconds: F32(seconds) })
  }
}
