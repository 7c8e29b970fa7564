// A figure for each traveler. The rules move people in an instant, and their figures hurry after.
import shading { Rgb, Vec2, direction, exp, mix, random, rgb }
import ../rules/city { Stop }
import ../rules/crowd { Crowd, Rider, Walker }
import ../rules/streets { Street }
import ./forecourts
import ./lanes { Lane }
import ./network { asphalt }
import ./strokes { Stroke }

pub const patient = rgb(1, 0.93, 0.78)
pub const left_behind = rgb(1, 0.035, 0.1)

const radius: F32 = 0.31

// `size` grows to 1 as someone comes out of a door or a bus, and shrinks to 0 as they go in.
data Figure { at: Vec2, size: F32, color: Rgb, destination: Stop }

// Figures are kept by their riders' ids. Those who have arrived stay until they're indoors.
pub type People { traveling: Map<Int, Figure> = Map(), arrived: List<(Int, Figure)> = [] }

pub fn People.new() -> People { People {} }

// `buses` has each bus's place, and `seconds` is how long the figures have had to move.
pub fn People.follow(edit self, crowd: Crowd, buses: [Vec2], now: F64, seconds: F32) {
  share = 1 - exp(-7 * seconds)
  var before = replace(edit @traveling, Map())
  for stop in Stop.all {
    places = forecourts.at(stop).places(crowd.queue(stop).size)
    for k, rider in crowd.queue(stop) {
      @traveling[rider.id] = take_figure(edit before, rider, stop.at()).toward(places[k], 1, share)
    }
  }

  for bus, riders in crowd.aboard {
    for rider in riders {
      figure = take_figure(edit before, rider, buses[bus]).toward(buses[bus], 0, share)
      @traveling[rider.id] = if figure.size < 0.1 {
        Figure { ..figure, at: buses[bus] }
      } else {
        figure
      }
    }
  }

  for walker in crowd.walkers {
    place = on_sidewalk(walker, now)
    @traveling[walker.rider.id] =
      take_figure(edit before, walker.rider, place).toward(place, 0.8, share)
  }

  for id, figure in before {
    @arrived.push((id, Figure { ..figure, size: 1, color: patient }))
  }

  for edit (id, figure) in @arrived {
    figure = figure.toward(doorway(id, figure.destination.at()), 0, share * 0.3)
  }

  @arrived.retain(((_, figure)) => figure.size > 0.2)
}

// Someone who has no figure yet comes out of a door nearby.
fn take_figure(edit figures: Map<Int, Figure>, rider: Rider, near: Vec2) -> Figure {
  color = if rider.was_left_behind { left_behind } else { patient }
  figure = figures.swap_remove(rider.id) else return Figure {
    at: doorway(rider.id, near),
    size: 0,
    color,
    destination: rider.destination,
  }

  Figure { ..figure, color }
}

fn Figure.toward(self, place: Vec2, size: F32, share: F32) -> Figure {
  Figure { ..self, at: @at.mix(place, share), size: mix(@size, size, share * 0.6) }
}

fn doorway(id: Int, near: Vec2) -> Vec2 { near + direction(F32(id % 1000)) * (4 + random(id) * 4) }

// People who set off together stroll at their own paces, so that they don't hide each other.
fn on_sidewalk(walker: Walker, now: F64) -> Vec2 {
  id = walker.rider.id
  sidewalk = Lane(Street { from: walker.from, to: walker.to }, 1.1 + random(id) * 0.5, short: 2)
  progress = F32((now - F64(walker.started)) / F64(walker.ends - walker.started)).clamp(0, 1)
  sidewalk.start.mix(sidewalk.end, progress + progress * (1 - progress) * (random(id + 7) - 0.5))
}

// Each figure has a dark rim, so that it shows against any ground at any hour.
pub fn People.dots(self, opacity: F32) -> List<Stroke> {
  var rims = List<Stroke>(), heads = List<Stroke>()
  for figure in @traveling.values() + @arrived.map(((_, figure)) => figure) {
    if figure.size < 0.1 { continue }
    rims.push(strokes.dot(figure.at, (radius + 0.22) * figure.size, asphalt.with_alpha(opacity)))
    heads.push(strokes.dot(figure.at, radius * figure.size, figure.color.with_alpha(opacity)))
  }

  rims + heads
}
