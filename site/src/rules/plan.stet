// The planner's lines, and how the fleet is divided among them. Other modules can only change a
// Plan through these methods, so its rules hold whatever they do.
import json { Json }
import ./city { Stop }

part proofs/plan

pub const fleet_size = 60

// A line is known by its color.
pub type Color = red | orange | yellow | green | teal | blue | violet | pink | white

pub fn Color.title(self) -> Text { @name[..1].upper_ascii() + @name[1..] }

// The stops where a line calls, from one end to the other. It takes the shortest way between them,
// so a line that leaves some out is an express.
pub type Calls = List<Stop>
  where it.size >= 2 and Stop.all.all(stop => it.count(s => s == stop) <= 1)

pub type BusCount = Int where it >= 1

pub data Line { calls: Calls, buses: BusCount }

// The buses on all lines add up to the fleet.
pub type Plan { pub readonly lines: Map<Color, Line> }
  claim @lines.values().sum(line => line.buses) == fleet_size

Color is Json
Line is Json
pub Plan is Json

// It's none unless these lines use the whole fleet.
pub fn Plan.of(take lines: Map<Color, Line>) -> Plan? {
  claim (result is none) == ((old lines).values().sum(line => line.buses) != fleet_size)
  claim if result is some(plan) { plan.lines == old lines }

  if lines.values().sum(line => line.buses) != fleet_size { return none }
  Plan { lines }
}

// The lines' colors, always in the order of the rainbow.
pub fn Plan.colors(self) -> List<Color> {
  claim every color: Color { result.has(color) == @lines.has(color) }
  claim every later in 0..result.size {
    every earlier in 0..later { Int(result[earlier]) < Int(result[later]) }
  }

  Color.all.filter(color => @lines.has(color))
}

pub fn Plan.spare_color(self) -> Color? { Color.all.first_where(color => not @lines.has(color)) }

pub fn Plan.buses(self, color: Color) -> Int {
  claim if @lines.get(color) is some(line) { result == line.buses } else { result == 0 }

  @lines.get(color)?.buses else 0
}

// It's none if there's no such line, so a line that keeps its calls is neither opened nor closed.
spec fn calls_of(plan: Plan, color: Color) -> Calls? { plan.lines.get(color)?.calls }

spec fn others_keep_their_calls(before: Plan, after: Plan, changed: Color) -> Bool {
  every color: Color {
    color == changed or calls_of(after, color) == calls_of(before, color)
  }
}

// Every locked line that's there before and after has the same number of buses.
spec fn locks_hold(before: Plan, after: Plan, locked: [Color]) -> Bool {
  every color: Color {
    if locked.has(color) and before.lines.has(color) and after.lines.has(color) {
      after.buses(color) == before.buses(color)
    }
  }
}

// A line never gives up its last bus, and a locked one neither gives nor takes any.
pub fn Plan.move_bus(edit self, from: Color, to: Color, locked: [Color] = []) -> ignorable Bool {
  spec is_allowed = not locked.has(from) and not locked.has(to)
  claim result == (is_allowed and from != to and old @buses(from) > 1 and (old @lines).has(to))
  claim if result {
    @buses(from) == old @buses(from) - 1 and @buses(to) == old @buses(to) + 1
  }

  claim if not result { identical(self, old self) }
  claim every color: Color {
    color == from or color == to or @buses(color) == old @buses(color)
  }

  claim every color: Color { calls_of(self, color) == calls_of(old self, color) }
  claim locks_hold(old self, self, locked)

  if locked.has(from) or locked.has(to) { return false }
  if from == to or @buses(from) <= 1 or not @lines.has(to) { return false }
  @lines[from].buses -= 1
  @lines[to].buses += 1
  true
}

// Changes where a line calls. If there's no line of that color, it opens one with a share of the
// fleet, taken a bus at a time from whichever unlocked line has most. It returns false if they
// can't spare even one.
pub fn Plan.draw(edit self, color: Color, calls: Calls, locked: [Color] = []) -> ignorable Bool {
  spec can_spare = any other: Color { not locked.has(other) and (old self).buses(other) > 1 }
  claim result == ((old @lines).has(color) or can_spare)
  claim if locked.is_empty() { result }
  claim if result { calls_of(self, color) == calls } else { identical(self, old self) }
  claim others_keep_their_calls(old self, self, color)
  claim locks_hold(old self, self, locked)

  // Redrawing a line moves no bus, and opening one only moves buses to it.
  claim every other: Color {
    if (old @lines).has(color) {
      @buses(other) == old @buses(other)
    } else {
      other == color or @buses(other) <= old @buses(other)
    }
  }

  if @lines.has(color) {
    @lines[color].calls = calls
    return true
  }

  proof some_line_can_spare_a_bus(self)
  donors = @unlocked_others(color, locked)
  if not donors.any(other => @buses(other) > 1) { return false }
  donor = @largest_of(donors)
  @lines[donor].buses -= 1
  @lines[color] = Line { calls, buses: 1 }
  for _ in 1..min(calls.size, fleet_size / @lines.size) {
    invariant every other: Color {
      other == color or not locked.has(other) or @buses(other) == old @buses(other)
    }

    @move_bus(@largest_of(donors), color)
  }

  true
}

// Deals a line's buses out to the unlocked others. It stays open if there are none.
pub fn Plan.close(edit self, color: Color, locked: [Color] = []) {
  spec has_others = any other: Color {
    other != color and (old @lines).has(other) and not locked.has(other)
  }

  claim if has_others { not @lines.has(color) }
  claim if not has_others or not (old @lines).has(color) { identical(self, old self) }
  claim others_keep_their_calls(old self, self, color)
  claim every other: Color { other == color or @buses(other) >= old @buses(other) }
  claim locks_hold(old self, self, locked)

  others = @unlocked_others(color, locked)
  if others.is_empty() or not @lines.has(color) { return }

  for turn in 1..@buses(color) {
    invariant every other: Color {
      other == color or not locked.has(other) or @buses(other) == old @buses(other)
    }

    @move_bus(color, others[turn % others.size])
  }

  if @lines.swap_remove(color) is some(closed) { @lines[others[0]].buses += closed.buses }
}

// The lines that may give this one buses, or take its own.
pub fn Plan.unlocked_others(self, color: Color, locked: [Color]) -> List<Color> {
  @colors().filter(other => other != color and not locked.has(other))
}

fn Plan.largest_of(self, colors: [Color]) -> Color {
  colors.max_by(color => @buses(color)) else panic("some line has a bus to spare")
}
