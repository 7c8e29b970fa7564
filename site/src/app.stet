// The page.
import browser
import ./page/world

view Page() {
  <main>
    <canvas
      role="img"
      aria-label="A map of the city and its bus lines"
      on.mount={world.show_on(element)}
    ></canvas>
    if world.has_gpu == false { <p>"This page needs WebGPU."</p> }
  </main>
}
