import ./inherited
import ./samples { Edit }

fn shares(plan: Plan) -> List<Int> { plan.colors().map(color => plan.buses(color)) }

expect shares(inherited.plan()) == [9, 7, 9, 10, 9, 8, 8]
expect Plan.of(Map()) is none
expect Calls.of([:pier]) is none
expect Calls.of([:pier, :lido, :pier]) is none

test "a new line takes a bus for each call from the largest lines" {
  var plan = inherited.plan()
  plan.draw(:pink, [:dunes, :pier, :lido])
  expect plan.buses(:pink) == 3 and plan.buses(:green) < 10
  expect plan.buses(:orange) == 7
}

test "redrawing a line keeps its buses" {
  var plan = inherited.plan()
  plan.draw(:red, [:dunes, :pier])
  expect plan.lines[:red].calls == [:dunes, :pier]
  expect shares(plan) == shares(inherited.plan())
}

test "a closed line's buses are dealt out to the rest" {
  var plan = inherited.plan()
  plan.close(:orange)
  expect shares(plan) == [11, 10, 11, 10, 9, 9]
}

test "the last line stays open" {
  var plan = inherited.plan()
  for color in Color.all { plan.close(color) }
  expect plan.colors() == [:violet] and plan.buses(:violet) == 60
}

test "every color can be drawn, however the fleet is divided" (moves: List<(Color, Color)>) {
  var plan = inherited.plan()
  for (from, to) in moves {
    for _ in 0..20 { plan.move_bus(from, to) }
  }

  while plan.spare_color() is some(color) { plan.draw(color, [:pier, :heath]) }
  expect shares(plan).size == 9 and shares(plan).sum() == 60
}

test "a change to the plan leaves the other lines' calls as they were" (
  earlier: List<Edit>,
  change: Edit,
) {
  before = samples.edited(earlier)
  after = samples.edited(earlier + [change])
  for color in Color.all {
    if change is :draw(changed, _) | :close(changed) and changed == color { continue }
    expect after.lines.get(color)?.calls == before.lines.get(color)?.calls
  }
}

fn all_but(free: [Color]) -> List<Color> { Color.all.filter(color => not free.has(color)) }

const long_way: Calls = [:dunes, :pier, :lido, :market, :mint, :heath, :quarry, :ferry]

test "a new line gets its share from the unlocked lines, or all that they can spare" {
  var plan = inherited.plan()
  plan.draw(:pink, long_way, locked: all_but([:green, :pink]))
  expect shares(plan) == [9, 7, 9, 3, 9, 8, 8, 7]
  plan.draw(:white, long_way, locked: all_but([:green, :white]))
  expect shares(plan) == [9, 7, 9, 1, 9, 8, 8, 7, 2]
}

test "a line isn't opened if no unlocked line can spare a bus, or closed if none can take one" {
  before = samples.edited([:move(:orange, :red, 6)])
  var plan = copy before
  expect not plan.draw(:pink, long_way, locked: all_but([:orange, :pink]))
  expect not plan.draw(:pink, long_way, locked: all_but([:pink]))
  plan.close(:orange, locked: all_but([:orange]))
  expect plan == before
}

// The buses of each color, after a line is opened. This follows the README, a bus at a time.
fn model_opening(plan: Plan, opened: Color, call_count: Int, locked: [Color]) -> List<Int> {
  var buses = Color.all.map(color => plan.buses(color))
  for _ in 0..min(call_count, 60 / (plan.lines.size + 1)) {
    var donor: Color? = none, most = 1
    for color in Color.all {
      if color != opened and not locked.has(color) and buses[Int(color)] > most {
        (donor, most) = (color, buses[Int(color)])
      }
    }

    giver = donor else break
    buses[Int(giver)] -= 1
    buses[Int(opened)] += 1
  }

  buses
}

// The same, after one is closed. Its buses go round the others in the order of the rainbow, from
// the second, and the first of them gets the last bus.
fn model_closing(plan: Plan, closed: Color, locked: [Color]) -> List<Int> {
  var buses = Color.all.map(color => plan.buses(color))
  heirs =
    Color.all.filter(color => color != closed and plan.lines.has(color) and not locked.has(color))
  if heirs.is_empty() { return buses }
  var next = 1
  while buses[Int(closed)] > 0 {
    if next == heirs.size or buses[Int(closed)] == 1 { next = 0 }
    buses[Int(heirs[next])] += 1
    buses[Int(closed)] -= 1
    next += 1
  }

  buses
}

test "opening and closing a line match a plain model, whichever lines are locked" (
  earlier: List<Edit>,
  picked: List<Color>,
) {
  before = samples.edited(earlier)
  for locked in [picked, all_but(picked)] {
    for color in Color.all {
      var after = copy before
      expected = if before.lines.has(color) {
        after.close(color, locked: locked)
        model_closing(before, color, locked)
      } else {
        after.draw(color, long_way, locked: locked)
        model_opening(before, color, long_way.size, locked)
      }

      expect Color.all.map(other => after.buses(other)) == expected
    }
  }
}

// Opening and closing a line, just as they were before there were locks.
fn Plan.open_as_before(edit self, color: Color, calls: Calls) {
  donor = @largest_line()
  @lines[donor].buses -= 1
  @lines[color] = Line { calls, buses: 1 }
  for _ in 1..min(calls.size, fleet_size / @lines.size) { @move_bus(@largest_line(), color) }
}

fn Plan.close_as_before(edit self, color: Color) {
  others = @colors().filter(other => other != color)
  if others.is_empty() { return }
  for turn in 1..@buses(color) { @move_bus(color, others[turn % others.size]) }
  if @lines.swap_remove(color) is some(closed) { @lines[others[0]].buses += closed.buses }
}

fn Plan.largest_line(self) -> Color {
  @colors().max_by(color => @buses(color)) else panic("the fleet is on some line")
}

test "with no line locked, a line is opened or closed as it was before there were locks" (
  earlier: List<Edit>,
  length: u8,
) {
  calls =
    Calls.of(Stop.all.filter(stop => Int(stop) < 2 + Int(length) % 38)) else panic("they differ")
  for start in [inherited.plan(), samples.beach_shuttle(), samples.bottleneck()] {
    var before = copy start
    for change in earlier { samples.apply(edit before, change) }
    for color in Color.all {
      var now = copy before, then = copy before
      if before.lines.has(color) {
        now.close(color)
        then.close_as_before(color)
      } else {
        now.draw(color, calls)
        then.open_as_before(color, calls)
      }

      expect json.encode(now) == json.encode(then)
    }
  }
}
