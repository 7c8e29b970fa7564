import ./inherited
import ./samples { Edit }

fn shares(plan: Plan) -> List<Int> { plan.colors().map(color => plan.buses(color)) }

expect shares(inherited.plan()) == [9, 7, 9, 10, 9, 8, 8]
expect Plan.of(Map()) is none
expect Calls.of([:pier]) is none
expect Calls.of([:pier, :lido, :pier]) is none

test "a new line takes a bus for each call from the largest lines" {
  var plan = inherited.plan()
  plan.draw(:pink, [:dunes, :pier, :lido])
  expect plan.buses(:pink) == 3 and plan.buses(:green) < 10
  expect plan.buses(:orange) == 7
}

test "redrawing a line keeps its buses" {
  var plan = inherited.plan()
  plan.draw(:red, [:dunes, :pier])
  expect plan.lines[:red].calls == [:dunes, :pier]
  expect shares(plan) == shares(inherited.plan())
}

test "a closed line's buses are dealt out to the rest" {
  var plan = inherited.plan()
  plan.close(:orange)
  expect shares(plan) == [11, 10, 11, 10, 9, 9]
}

test "the last line stays open" {
  var plan = inherited.plan()
  for color in Color.all { plan.close(color) }
  expect plan.colors() == [:violet] and plan.buses(:violet) == 60
}

test "every color can be drawn, however the fleet is divided" (moves: List<(Color, Color)>) {
  var plan = inherited.plan()
  for (from, to) in moves {
    for _ in 0..20 { plan.move_bus(from, to) }
  }

  while plan.spare_color() is some(color) { plan.draw(color, [:pier, :heath]) }
  expect shares(plan).size == 9 and shares(plan).sum() == 60
}

test "a change to the plan leaves the other lines' calls as they were" (
  earlier: List<Edit>,
  change: Edit,
) {
  before = samples.edited(earlier)
  after = samples.edited(earlier + [change])
  for color in Color.all {
    if change is :draw(changed, _) | :close(changed) and changed == color { continue }
    expect after.lines.get(color)?.calls == before.lines.get(color)?.calls
  }
}
