// The roofs and trees that fill the blocks between the streets. They're only scenery.
import random { Rng }
import shading { Rgb, Vec2, rgb, vec2 }
import ../rules/city { Purpose, Stop }
import ../rules/streets { Street }
import ./buildings { Building, Shape }
import ./forecourts
import ./land
import ./landmarks
import ./strokes

data Style { shape: Shape, half: Vec2, height: F32, colors: (Rgb, Rgb) }

fn style(purpose: Purpose) -> Style {
  (shape, half, height, colors) = match purpose {
    :homes => (Shape.gabled, vec2(0.85, 0.62), 0.45, (rgb(0.72, 0.36, 0.23), rgb(0.8, 0.56, 0.38)))
    :offices => (Shape.flat, vec2(1.25, 1.05), 1.5, (rgb(0.36, 0.48, 0.58), rgb(0.7, 0.76, 0.8)))
    :shops => (Shape.gabled, vec2(0.8, 0.85), 0.7, (rgb(0.58, 0.24, 0.17), rgb(0.78, 0.5, 0.22)))
    :college => (Shape.gabled, vec2(1.7, 0.7), 0.7, (rgb(0.3, 0.52, 0.45), rgb(0.5, 0.52, 0.55)))
    :docks => (Shape.gabled, vec2(1.9, 1), 0.6, (rgb(0.38, 0.42, 0.48), rgb(0.6, 0.46, 0.38)))
    :beach => (Shape.flat, vec2(0.8, 0.7), 0.45, (rgb(0.95, 0.62, 0.55), rgb(0.6, 0.85, 0.88)))
    :stadium => (Shape.gabled, vec2(0.85, 0.62), 0.45, (rgb(0.42, 0.4, 0.5), rgb(0.7, 0.6, 0.5)))
  }

  Style { shape, half, height: F32(height), colors }
}

pub fn fill() -> List<Building> {
  var rng = random.new(7), built = List<Building>()
  for setback in [F32(3), 5.1] {
    for street in streets.all {
      add_row(edit built, edit rng, street, setback)
      add_row(edit built, edit rng, street.reversed(), setback)
    }
  }

  for _ in 0..3600 { add_tree(edit built, edit rng) }
  built
}

// A row of buildings along the right side of a street.
fn add_row(edit built: List<Building>, edit rng: Rng, street: Street, setback: F32) {
  span = street.to.at() - street.from.at()
  along = span.normalize_or_zero()
  var reached: F32 = 0
  while reached < span.length() {
    frontage = street.from.at() + along * reached + along.perpendicular() * setback
    neighborhood = city.nearest_stop(frontage).neighborhood
    look = style(neighborhood.purpose)
    (size, luck) = rng.float32_pair()
    half = look.half * vec2(0.8 + size * 0.4, 0.85 + luck * 0.25)
    at = frontage + along * half.x
    if not is_vacant(built, at, (half.x + half.y) / 2) {
      reached += 0.6
      continue
    }

    color = look.colors.0.mix(look.colors.1, luck)
    height = look.height * (0.6 + size * 0.8)
    built.push(Building { shape: look.shape, at, along, half, height, color, luck, neighborhood })
    reached += half.x * 2 + 0.3
  }
}

// Trees grow in the gaps in town, and in copses outside it.
fn add_tree(edit built: List<Building>, edit rng: Rng) {
  (x, y) = rng.float32_pair()
  (size, luck) = rng.float32_pair()
  at = vec2(x * 210 - 30, y * 130 - 18)
  nearest = city.nearest_stop(at)
  radius = 0.55 + size * 0.5
  is_wooded = (nearest.at() - at).length() < 14 or shading.noise(at * 0.09) > 0.66
  if not (is_wooded and is_vacant(built, at, radius * 0.7)) { return }

  built.push(Building {
    shape: :tree,
    at,
    along: vec2(1, 0),
    half: vec2(radius, radius),
    height: 0.55,
    color: rgb(0.17, 0.36, 0.18).mix(rgb(0.36, 0.5, 0.17), luck),
    luck,
    neighborhood: nearest.neighborhood,
  })
}

fn is_vacant(built: [Building], at: Vec2, radius: F32) -> Bool {
  land.from_shore(at) > radius + 1.4
    and not landmarks.are_near(at)
    and Stop.all.all(stop => (forecourts.at(stop).toward(4.4) - at).length() > radius + 2.4)
    and streets.all.all(
      street => strokes.distance(at, street.from.at(), street.to.at()) > radius + 1.4
    )
    and built.all(
      other => (other.at - at).length() > radius + (other.half.x + other.half.y) / 2 + 0.1
    )
}
