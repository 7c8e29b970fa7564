// Draws the town, from the ground up.
import browser
import gpu
import graphics as g
import shading { black }
import ../rules/day
import ../rules/town { Town }
import ./camera { Camera }
import ./land
import ./lanes { Lanes }
import ./light { Light }
import ./network
import ./strokes

// Everything that's kept on the GPU, or that eases from one frame to the next.
pub type Scene { distances: g.Texture, time: F32 = 0 }

pub fn Scene.new() -> Scene { Scene { distances: land.survey() } }

pub fn Scene.draw(self, canvas: HTMLCanvasElement, camera: Camera, town: Town) {
  frame = g.Frame.new(canvas)
  hour = F32(town.now % day.day) / day.hour
  light = Light(hour, 0, camera.view().size.y / F32(frame.height), @time)
  layout = Lanes(town.guide.plan)
  painted = network.roads(layout, light) + network.lines(town.guide.plan, layout, _ => 1)
  frame.render_to_screen(black, (edit pass) => {
    pass.camera = camera.view()
    land.draw(edit pass, @distances, light)
    strokes.draw(edit pass, gpu.Buffer.of(painted), light)
  })
}
