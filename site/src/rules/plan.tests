import ./inherited
import ./samples { Edit }

fn shares(plan: Plan) -> List<Int> { plan.colors().map(color => plan.buses(color)) }

expect shares(inherited.plan()) == [9, 7, 9, 10, 9, 8, 8]
expect Plan.of(Map()) is none
expect Calls.of([:pier]) is none
expect Calls.of([:pier, :lido, :pier]) is none

test "a new line takes a bus for each call from the largest lines" {
  var plan = inherited.plan()
  plan.draw(:pink, [:dunes, :pier, :lido])
  expect plan.buses(:pink) == 3 and plan.buses(:green) < 10
  expect plan.buses(:orange) == 7
}

test "redrawing a line keeps its buses" {
  var plan = inherited.plan()
  plan.draw(:red, [:dunes, :pier])
  expect plan.lines[:red].calls == [:dunes, :pier]
  expect shares(plan) == shares(inherited.plan())
}

test "a closed line's buses are dealt out to the rest" {
  var plan = inherited.plan()
  plan.close(:orange)
  expect shares(plan) == [11, 10, 11, 10, 9, 9]
}

test "the last line stays open" {
  var plan = inherited.plan()
  for color in Color.all { plan.close(color) }
  expect plan.colors() == [:violet] and plan.buses(:violet) == 60
}

test "every color can be drawn, however the fleet is divided" (moves: List<(Color, Color)>) {
  var plan = inherited.plan()
  for (from, to) in moves {
    for _ in 0..20 { plan.move_bus(from, to) }
  }

  while plan.spare_color() is some(color) { plan.draw(color, [:pier, :heath]) }
  expect shares(plan).size == 9 and shares(plan).sum() == 60
}

test "a change to the plan leaves the other lines' calls as they were" (
  earlier: List<Edit>,
  change: Edit,
) {
  before = samples.edited(earlier)
  after = samples.edited(earlier + [change])
  for color in Color.all {
    if change is :draw(changed, _) | :close(changed) and changed == color { continue }
    expect after.lines.get(color)?.calls == before.lines.get(color)?.calls
  }
}

fn all_but(free: [Color]) -> List<Color> { Color.all.filter(color => not free.has(color)) }

const long_way: Calls = [:dunes, :pier, :lido, :market, :mint, :heath, :quarry, :ferry]

test "a new line gets its share from the unlocked lines, or all that they can spare" {
  var plan = inherited.plan()
  plan.draw(:pink, long_way, locked: all_but([:green, :pink]))
  expect shares(plan) == [9, 7, 9, 3, 9, 8, 8, 7]
  plan.draw(:white, long_way, locked: all_but([:green, :white]))
  expect shares(plan) == [9, 7, 9, 1, 9, 8, 8, 7, 2]
}

test "a line isn't opened if no unlocked line can spare a bus, or closed if none can take one" {
  before = samples.edited([:move(:orange, :red, 6)])
  var plan = copy before
  expect not plan.draw(:pink, long_way, locked: all_but([:orange, :pink]))
  expect not plan.draw(:pink, long_way, locked: all_but([:pink]))
  plan.close(:orange, locked: all_but([:orange]))
  expect plan == before
}

// The lines after one is opened, which is listed last. This follows the README, a bus at a time.
fn model_opening(plan: Plan, opened: Color, calls: Calls, locked: [Color]) -> Map<Color, Line> {
  var lines = copy plan.lines, share = 0
  for _ in 0..min(calls.size, 60 / (lines.size + 1)) {
    var donor: Color? = none, most = 1
    for color in Color.all {
      if not locked.has(color) and lines.get(color) is some(line) and line.buses > most {
        (donor, most) = (color, line.buses)
      }
    }

    giver = donor else break
    lines[giver].buses -= 1
    share += 1
  }

  if share > 0 { lines[opened] = Line { calls, buses: share } }
  lines
}

// The lines after one is closed. Its buses go round the others in the order of the rainbow, from
// the second, and the first of them gets the last bus.
fn model_closing(plan: Plan, closed: Color, locked: [Color]) -> Map<Color, Line> {
  var lines = copy plan.lines
  heirs = Color.all.filter(color => color != closed and lines.has(color) and not locked.has(color))
  if heirs.is_empty() { return lines }
  var next = 1
  for buses_left in reverse 1..=plan.lines[closed].buses {
    if next == heirs.size or buses_left == 1 { next = 0 }
    lines[heirs[next]].buses += 1
    next += 1
  }

  _ = lines.swap_remove(closed)
  lines
}

// The plans are compared as they'd be saved, so that even the order of their lines counts.
fn check_against_model(before: Plan, calls: Calls, locked: [Color]) {
  for color in Color.all {
    var after = copy before
    expected = if before.lines.has(color) {
      after.close(color, locked: locked)
      model_closing(before, color, locked)
    } else {
      after.draw(color, calls, locked: locked)
      model_opening(before, color, calls, locked)
    }

    expect json.encode(after) == json.encode(Plan.of(expected))
  }
}

type CallCount = Int where 2 <= it <= 39

test "opening and closing a line match a plain model, whichever lines are locked" (
  earlier: List<Edit>,
  picked: List<Color>,
  length: CallCount,
) {
  first_stops = Calls.of(Stop.all.filter(stop => Int(stop) < length)) else panic("they differ")
  for start in [inherited.plan(), samples.beach_shuttle(), samples.bottleneck()] {
    var before = copy start
    for change in earlier { samples.apply(edit before, change) }
    for locked in [List<Color>(), picked, all_but(picked)] {
      for calls in [first_stops, long_way] { check_against_model(before, calls, locked) }
    }
  }
}
