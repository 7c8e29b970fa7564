// The map's canvas, which can be dragged and zoomed.
import browser
import shading { vec2 }
import extra/gestures { Motion }
import extra/zoomable/buttons
import ../map/camera { Camera, max_zoom }
import ../rules/city { Stop }
import ../rules/draft { Drag }
import ./focus
import ./labels { Labels }
import ./world

pub var screen: HTMLCanvasElement? = none
pub var camera = Camera {}
pub var hovered: Stop? = none
var pointers = gestures.Pointers.new()

// A drag that begins on a stop while a line is being drawn traces the line.
var drag: Drag? = none

// Keeps the camera the size of the canvas.
pub fn measure() {
  canvas = @screen else return
  size = vec2(F32(max(canvas.client_width, 1)), F32(max(canvas.client_height, 1)))
  if size != @camera.size { @camera.size = size }
}

// A stop is at least 14 pixels in radius to the pointer, however small it's drawn.
fn stop_under(event: PointerEvent) -> Stop? {
  at = @camera.to_map(event.x, event.y)
  nearest = city.nearest_stop(at)
  if (nearest.at() - at).length() < max(3.2, 14 / @camera.pixels_per_unit()) {
    nearest
  } else {
    none
  }
}

fn press(event: PointerEvent) {
  if event.button != 0 { return }
  @pointers.press(event)
  may_trace = focus.is_drawing and @pointers.count() == 1
  @drag = if may_trace { stop_under(event).map(stop => Drag(stop)) } else { none }
}

fn move(event: PointerEvent) {
  @hovered = stop_under(event)
  motion = @pointers.move(event) else return
  var traced = @drag else return @camera.follow(motion)
  if @hovered is some(to) and to != traced.at {
    focus.trace(edit traced, to)
    @drag = traced
  }
}

fn lift(event: PointerEvent) {
  if not @pointers.lift(event) { return }
  if stop_under(event) is some(stop) {
    focus.tap_stop(stop)
  } else {
    focus.tap_ground(@camera.to_map(event.x, event.y))
  }
}

fn zoom_by(scale: F64) {
  @camera.follow(Motion { x: F64(@camera.size.x) / 2.0, y: F64(@camera.size.y) / 2.0, scale })
}

pub view Map() {
  <div class="map">
    <canvas
      role="img"
      aria-label="A map of the city, with its bus lines, buses and queues"
      tabindex="0"
      class.over-stop={@hovered is not none}
      on.mount={@screen = element}
      on.pointerdown={press(event)}
      on.pointermove={move(event)}
      on.pointerleave={@hovered = none}
      on.pointerup={lift(event)}
      on.pointercancel={@pointers.cancel(event)}
      on.wheel.prevent={@camera.follow(gestures.wheel(event, always_zooms: true))}
      on.keydown={
        if gestures.key(event, F64(@camera.size.x), F64(@camera.size.y)) is some(motion) {
          @camera.follow(motion)
        }
      }
    ></canvas>
    <Labels/>
    if world.has_gpu == false { <p class="alert">"The map needs a browser with WebGPU."</p> }
    <buttons.Buttons
      can_zoom_in={@camera.zoom < max_zoom}
      can_zoom_out={@camera.zoom > 1}
      on.zoom={zoom_by(value)}
    />
  </div>
}
