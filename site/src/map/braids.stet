// Lays journeys out as threads. Those that share a street lie side by side, so they gather into
// channels whose widths show how many go that way, and that part and rejoin as a river's do.
import shading { Rgb, Vec2, direction, noise, random, rgb, vec2 }
import ../rules/journeys { Journey, Step }
import ../rules/streets { Street }
import ./lanes { Lane }
import ./paints

pub const on_foot = rgb(0.3, 0.35, 0.45)

// The dry ground between two lines' channels in one street.
const sandbar: F32 = 0.95

// Threads bend much more gently than the lines do.
const junction: F32 = 5.5

// A short piece of one thread. `along` is how far it is from the thread's source, and `phase` is
// the same for the whole thread.
pub data Strand { from: Vec2, to: Vec2, color: Rgb, along: F32, phase: F32 }

pub fn weave(journeys: [Journey]) -> List<Strand> {
  var strands = List<Strand>()
  for number, asides in arrange(journeys) {
    points = course(journeys[number], asides, number)
    var along: F32 = 0
    for k in 1..points.size {
      (from, to) = (meander(points[k - 1].0, number), meander(points[k].0, number))
      strands.push(Strand { from, to, color: points[k].1, along, phase: random(number) })
      along += (to - from).length()
    }
  }

  strands
}

// One journey's use of a street. `side` is 1 if it goes the way that the street is listed, or
// else -1.
data Passage { journey: Int, step: Int, side: F32, channel: Int, leaning: F32 }

// For each step of each journey, how far to the right of the street's middle its thread lies.
fn arrange(journeys: [Journey]) -> List<List<F32>> {
  var by_street = Map<Street, List<Passage>>()
  for number, journey in journeys {
    for index, step in journey.steps {
      street = lanes.listed(step.street)
      side: F32 = if street == step.street { 1 } else { -1 }
      channel = step.line.map(color => Int(color)) else -1
      by_street.get_or_insert(street, []).push(Passage {
        journey: number,
        step: index,
        side,
        channel,
        leaning: leaning(journey, index) * side,
      })
    }
  }

  var asides = journeys.map(journey => List.filled(journey.steps.size, F32(0)))
  for _, passages in by_street {
    in_order =
      passages.sorted_by(passage => (passage.channel, (passage.leaning * 1000).to_int_clamped()))
    for k, aside in spread(in_order) {
      asides[in_order[k].journey][in_order[k].step] = aside * in_order[k].side
    }
  }

  asides
}

// Threads cross each other less if those that will turn right, or have come from there, keep right.
fn leaning(journey: Journey, index: Int) -> F32 {
  street = journey.steps[index].street
  right = Lane(street, 0).heading().perpendicular()
  var total: F32 = 0
  for other, step in journey.steps {
    end = if other < index { step.street.from } else { step.street.to }
    total += (end.at() - street.from.at()).dot(right) * F32(0.5).powi((other - index).abs())
  }

  total
}

// A busy street's threads lie closer together, or it would swamp the map.
fn spread(passages: [Passage]) -> List<F32> {
  gap = 0.15 / F32(passages.size).pow(0.3)
  var places = List<F32>(), width: F32 = 0
  for k in 0..passages.size {
    if k > 0 {
      width += if passages[k].channel == passages[k - 1].channel { gap } else { sandbar }
    }

    places.push(width)
  }

  places.map(place => place - width / 2)
}

fn color_of(step: Step) -> Rgb { step.line.map(color => paints.of(color)) else on_foot }

// A thread rises near its first stop, and fans out past its last.
fn course(journey: Journey, asides: [F32], number: Int) -> List<(Vec2, Rgb)> {
  var legs = List.filled_by(
    asides.size,
    k => (Lane(journey.steps[k].street, asides[k], short: junction), color_of(journey.steps[k])),
  )
  (first, last) = (legs[0], legs[legs.size - 1])
  legs.insert(0, (tip(journey.from.at(), first.0.heading(), -2.5, number), first.1))
  legs.push((tip(journey.to.at(), last.0.heading(), 5, number), last.1))

  var points = List<(Vec2, Rgb)>()
  for k in 1..legs.size {
    ((lane, color), (next, next_color)) = (legs[k - 1], legs[k])
    for step in 0..=10 {
      t = F32(step) / 10
      points.push((lane.bend(next, t), color.mix(next_color, t)))
    }

    if k < legs.size - 1 {
      for step in 1..4 {
        points.push((next.start.mix(next.end, F32(step) / 4), next_color))
      }
    }
  }

  points
}

// A lane of almost no length, up to `reach` beyond a stop and turned a little to one side.
fn tip(stop: Vec2, heading: Vec2, reach: F32, number: Int) -> Lane {
  turned = heading.rotate(direction((random(number + 500) - 0.5) * 2.2))
  start = stop + turned * (reach * (0.35 + random(number + 900) * 0.65))
  Lane { start, end: start + turned * 0.01 }
}

// All of the threads wind together, and each also wavers a little by itself.
fn meander(at: Vec2, number: Int) -> Vec2 {
  at + drift(at * 0.085) * 3.2 + drift(at * 0.13 + random(number) * 50) * 0.55
}

fn drift(at: Vec2) -> Vec2 { vec2(noise(at), noise(at + 17.3)) - 0.5 }
