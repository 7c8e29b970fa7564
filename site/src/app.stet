// The page.
import browser
import gpu
import graphics
import shading { vec2 }
import ./map/camera { Camera }
import ./map/scene { Scene }
import ./rules/guide { Guide }
import ./rules/inherited
import ./rules/town { Town }

var screen: HTMLCanvasElement? = none
var has_gpu: Bool? = none

// A browser may take its GPU away, as after a long sleep, and then have none for a while.
task find_gpu {
  loop {
    @has_gpu = await gpu.start()
    if @has_gpu == true {
      await gpu.lost()
      @has_gpu = none
    }

    await sleep(2s)
  }
}

task play {
  run while @has_gpu == true and @screen is some(canvas)

  (town, scene) = (Town(Guide(inherited.plan()), 1), Scene())
  loop {
    _ = await Window.next_frame()
    graphics.resize_to_display(canvas)
    scene.draw(
      canvas,
      Camera { size: vec2(F32(canvas.client_width), F32(canvas.client_height)) },
      town,
    )
  }
}

view Page() {
  <main>
    <canvas
      role="img"
      aria-label="A map of the city and its bus lines"
      on.mount={@screen = element}
    ></canvas>
    if @has_gpu == false { <p>"This page needs WebGPU."</p> }
  </main>
}
