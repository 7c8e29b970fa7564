// Draws the town, from the ground up.
import browser
import gpu
import graphics as g
import shading { black }
import ../rules/day
import ../rules/town { Town }
import ./blocks
import ./buildings { Building }
import ./camera { Camera }
import ./land
import ./landmarks
import ./lanes { Lanes }
import ./light { Light }
import ./network
import ./people { People }
import ./strokes
import ./vehicles

// What the page wants of one frame. `now` is the town's time, with the fraction of a step that has
// passed, and `seconds` is the real time since the last frame. `haste` is how much people hurry
// when the clock is fast.
pub data Shot { camera: Camera, now: F64, seconds: F32, haste: F32 }

// Everything that's kept on the GPU, or that eases from one frame to the next.
pub type Scene {
  distances: g.Texture,
  built: gpu.Buffer<Building>,
  crowd: People = People(),
  time: F32 = 0,
}

pub fn Scene.new() -> Scene {
  Scene { distances: land.survey(), built: gpu.Buffer.of(blocks.fill()) }
}

pub fn Scene.draw(edit self, canvas: HTMLCanvasElement, town: Town, shot: Shot) {
  @time += shot.seconds
  frame = g.Frame.new(canvas)
  hour = F32(shot.now % F64(day.day)) / day.hour
  light = Light(hour, 0, shot.camera.view().size.y / F32(frame.height), @time)
  layout = Lanes(town.guide.plan)
  painted = network.roads(layout, light) + network.lines(town.guide.plan, layout, _ => 1)
  buses = vehicles.all(town, layout, shot.now)
  @crowd.follow(town.crowd, buses.map(bus => bus.at), shot.now, shot.seconds * shot.haste)

  frame.render_to_screen(black, (edit pass) => {
    pass.camera = shot.camera.view()
    land.draw(edit pass, @distances, light)
    landmarks.draw(edit pass, light)
    buildings.draw(edit pass, @built, light)
    strokes.draw(edit pass, gpu.Buffer.of(painted + @crowd.dots(1)), light)
    vehicles.draw(edit pass, buses, light)
  })
}
