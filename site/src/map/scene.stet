// Draws the town, from the ground up.
import browser
import gpu
import graphics as g
import shading { Vec2, black, exp, mix }
import ../rules/city { Neighborhood, Stop }
import ../rules/day
import ../rules/journeys { Journey }
import ../rules/plan { Color, Plan, fleet_size }
import ../rules/town { Town }
import ./berths
import ./blocks
import ./braids { Strand }
import ./buildings { Building }
import ./camera { Camera }
import ./delta
import ./land
import ./landmarks
import ./lanes { Lanes }
import ./light { Light }
import ./network
import ./people { People }
import ./strokes
import ./vehicles { Vehicle }

// What the page wants of one frame. `now` is the town's time, with the fraction of a step that has
// passed, and `seconds` is the real time since the last frame. `haste` is how much people hurry
// when the clock is fast. `plan` has the lines to draw, which may be only a proposal. The
// `featured` line, the `lit` neighborhoods and the `pinned` stops stand out.
pub data Shot {
  camera: Camera,
  now: F64,
  seconds: F32,
  haste: F32,
  plan: Plan,
  featured: Color?,
  lit: List<Neighborhood>,
  pinned: List<Stop>,
}

// Everything that's kept on the GPU, or that eases from one frame to the next. A delta's strands
// stay after it's put away, so that it can fade.
pub type Scene {
  distances: g.Texture,
  built: gpu.Buffer<Building>,
  crowd: People = People(),
  bus_shifts: List<Vec2> = List.filled(fleet_size, Vec2.zero()),
  strands: gpu.Buffer<Strand>,
  has_delta: Bool = false,
  flooded: F32 = 0,
  veil: F32 = 0,
  time: F32 = 0,
}

// How many map units a new delta spreads in a second.
const flood_speed: F32 = 75

pub fn Scene.new() -> Scene {
  Scene {
    distances: land.survey(),
    built: gpu.Buffer.of(blocks.fill()),
    strands: gpu.Buffer.of(List<Strand>()),
  }
}

// With no journeys, the delta fades away. If it `floods`, it spreads afresh from its sources.
pub fn Scene.show_delta(edit self, journeys: [Journey], floods: Bool) {
  @has_delta = not journeys.is_empty()
  if not @has_delta { return }
  @strands = gpu.Buffer.of(braids.weave(journeys))
  if floods { @flooded = 0 }
}

pub fn Scene.draw(edit self, canvas: HTMLCanvasElement, town: Town, shot: Shot) {
  @ease(shot.seconds)
  layout = Lanes(shot.plan)
  buses = @place_buses(town, layout, shot)
  @crowd.follow(town.crowd, buses.map(bus => bus.at), shot.now, shot.seconds * shot.haste)

  var frame = g.Frame.new(canvas)
  view = shot.camera.view()
  hour = F32(shot.now % F64(day.day)) / day.hour
  light = Light(hour, @veil, view.size.y / F32(frame.height), @time)
  painted = network.roads(layout, light)
    + network.lines(shot.plan, layout, color => @prominence(color, shot))
    + @crowd.dots(mix(1, 0.15, @veil))
  pins = network.pins(shot.pinned, shot.featured)
  var river: delta.Picture? = none
  if @veil > 0.002 {
    river = delta.render(edit frame, view, @strands, @flooded, light)
  }

  frame.render_to_screen(black, (edit pass) => {
    pass.camera = view
    land.draw(edit pass, @distances, light)
    landmarks.draw(edit pass, light)
    buildings.draw(edit pass, @built, shot.lit, light)
    strokes.draw(edit pass, gpu.Buffer.of(painted), light)
    vehicles.draw(edit pass, buses, light)
    if river is some(picture) { delta.draw(edit pass, picture, light) }
    strokes.draw(edit pass, gpu.Buffer.of(pins), light)
  })
}

// A bus's berth changes in an instant when the one ahead leaves, and the bus rolls after it.
fn Scene.place_buses(edit self, town: Town, layout: Lanes, shot: Shot) -> List<Vehicle> {
  var buses = vehicles.all(town, layout, shot.now, color => @prominence(color, shot))
  for id, shift in berths.shifts(town.buses, buses, layout) {
    @bus_shifts[id] = shift.mix(@bus_shifts[id], exp(-7 * shot.seconds * shot.haste))
    buses[id].at += @bus_shifts[id]
  }

  buses
}

fn Scene.ease(edit self, seconds: F32) {
  @time += seconds
  @flooded += seconds * flood_speed
  @veil = mix(if @has_delta { 1 } else { 0 }, @veil, exp(-7 * seconds))
}

// How strongly a line and its buses show, from 0 to 1.
fn Scene.prominence(self, color: Color, shot: Shot) -> F32 {
  mix(if shot.featured is none or shot.featured == color { 1 } else { 0.45 }, 0.07, @veil)
}
