// The buses, seen from above with their roofs off, so that you can count the riders.
import gpu
import graphics as g
import shading { Quad, Rgb, Rgba, Vec2, abs, floor, fract, mix, rgb, smoothstep, step, vec2, white }
import ../rules/bus { Bus }
import ../rules/plan { Color }
import ../rules/streets { Street }
import ../rules/town { Town }
import ./lanes { Lane, Lanes }
import ./light { Light, lamplight }
import ./network { asphalt }
import ./paints
import ./people
import ./strokes { outside_box }

const half_size = vec2(2.1, 0.9)

// Buses keep to the right of their line, so that two can pass.
const keep_right: F32 = 0.75

pub data Vehicle {
  at: Vec2,
  heading: Vec2,
  paint: Rgb,
  riders: F32,
  opacity: F32,
  is_standing: Bool,
}

// `now` is the town's time, with the fraction of a step that has passed since.
pub fn all(town: Town, layout: Lanes, now: F64, opacity: fn(Color) -> F32) -> List<Vehicle> {
  List.filled_by(town.buses.size, id => {
    bus = town.buses[id]
    progress = F32(bus.progress(now))
    eased = mix(progress, smoothstep(0, 1, progress), 0.7)
    (behind, at) = (place(bus, layout, eased - 0.02), place(bus, layout, eased))
    Vehicle {
      at,
      heading: (at - behind).normalize() else vec2(1, 0),
      paint: rgb(0.3, 0.3, 0.3)
        .mix(paints.of(bus.service.color), if bus.is_in_service { 1 } else { 0.3 }),
      riders: F32(town.crowd.aboard[id].size),
      opacity: opacity(bus.service.color),
      is_standing: bus.is_standing,
    }
  })
}

// A bus first bends across the junction that it's leaving, and then runs straight.
fn place(bus: Bus, layout: Lanes, progress: F32) -> Vec2 {
  before = lane_for(bus, Street { from: bus.came_from, to: bus.from }, layout)
  lane = lane_of(bus, layout)
  bend_share = 5 / (5 + (lane.end - lane.start).length())
  if progress < bend_share { return before.bend(lane, progress / bend_share) }
  lane.start.mix(lane.end, (progress - bend_share) / (1 - bend_share))
}

// The lane that a bus is driving along, or standing at the end of.
pub fn lane_of(bus: Bus, layout: Lanes) -> Lane {
  lane_for(bus, Street { from: bus.from, to: bus.to }, layout)
}

fn lane_for(bus: Bus, street: Street, layout: Lanes) -> Lane {
  Lane(street, layout.aside(street, bus.service.color) + keep_right)
}

// A bus that's driving by doesn't hide one that's standing.
pub fn draw(edit pass: g.RenderPass, vehicles: [Vehicle], light: Light) {
  on_gpu = gpu.Buffer.of(vehicles.sorted_by(vehicle => vehicle.is_standing))
  pass.draw_quads(
    on_gpu,
    :add,
    vehicle => vehicle.beam_quad(),
    (pixel, vehicle) => {
      spread = abs(pixel.uv.y * 2 - 1) / (0.3 + pixel.uv.x * 0.7)
      beam = smoothstep(1, 0.4, spread) * (1 - pixel.uv.x).powi(2)
      lamplight.mix(white, 0.35).with_alpha(beam * light.night * vehicle.opacity * 0.5)
    },
  )
  pass.draw_quads(
    on_gpu,
    :alpha,
    vehicle => vehicle.quad(),
    (pixel, vehicle) => vehicle.color_at(pixel.position_2d(), light),
  )
}

fn Vehicle.quad(self) -> Quad {
  Quad {
    center: @at,
    across: @heading * (half_size.x + 0.6),
    down: @heading.perpendicular() * (half_size.y + 0.6),
  }
}

fn Vehicle.beam_quad(self) -> Quad {
  Quad {
    center: @at + @heading * (half_size.x + 2.6),
    across: @heading * 2.8,
    down: @heading.perpendicular() * 1.9,
  }
}

fn Vehicle.color_at(self, at: Vec2, light: Light) -> Rgba {
  local = vec2((at - @at).dot(@heading), (at - @at).dot(@heading.perpendicular()))
  outside = outside_box(local, half_size, 0.55)
  windshield = light.coverage(outside_box(local - vec2(1.72, 0), vec2(0.12, 0.55), 0.1))
  body = @paint.mix(asphalt, windshield * 0.8)
  cabin = local - vec2(-0.17, 0)
  inside =
    body.mix(@seating(cabin, light), light.coverage(outside_box(cabin, vec2(1.55, 0.48), 0.15)))

  asphalt.mix(inside, light.coverage(outside)).with_alpha(light.coverage(outside - 0.24) * @opacity)
}

// The seats fill from the back, three abreast. From afar they blend into a gauge.
fn Vehicle.seating(self, cabin: Vec2, light: Light) -> Rgb {
  grid = cabin / vec2(0.31, 0.32) + vec2(5, 1.5)
  is_taken = step(floor(grid.x) * 3 + floor(grid.y) + 0.5, @riders)
  head = light.coverage(((grid.map(fract) - 0.5).length() - 0.42) * 0.31)
  asphalt.mix(people.patient, is_taken * mix(head, 1, smoothstep(0.05, 0.12, light.pixel)))
}
