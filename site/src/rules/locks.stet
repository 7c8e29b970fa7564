// The lines that the planner has locked. They aren't part of the plan, and are never saved.
import ./plan { Color, Plan }

// Each lock remembers its line's number of buses, since the plan can be replaced from outside.
pub type Locks { pub readonly buses: Map<Color, Int> }

pub fn Locks.new() -> Locks { Locks { buses: Map() } }

pub fn Locks.colors(self) -> List<Color> {
  claim every color: Color { result.has(color) == @buses.has(color) }

  Color.all.filter(color => @buses.has(color))
}

// Every locked line is in the plan, with the buses that it had when it was locked.
pub fn Locks.hold_in(self, plan: Plan) -> Bool {
  @buses.all((color, count) => plan.lines.get(color)?.buses == count)
}

pub fn Locks.toggle(edit self, plan: Plan, color: Color) {
  claim @buses.has(color) == (plan.lines.has(color) and not (old @buses).has(color))
  claim every other: Color {
    other == color or @buses.get(other) == (old @buses).get(other)
  }

  claim if (old self).hold_in(plan) { @hold_in(plan) }

  if @buses.swap_remove(color) is none and plan.lines.has(color) {
    @buses[color] = plan.buses(color)
  }
}

// Clears just the locks that a new plan breaks, and returns their lines.
pub fn Locks.yield_to(edit self, plan: Plan) -> List<Color> {
  claim @hold_in(plan)
  claim every color: Color {
    result.has(color)
      == ((old @buses).get(color) is some(count) and plan.lines.get(color)?.buses != count)
  }

  claim every color: Color {
    if result.has(color) {
      not @buses.has(color)
    } else {
      @buses.get(color) == (old @buses).get(color)
    }
  }

  broken = @colors().filter(color => plan.lines.get(color)?.buses != @buses[color])
  @buses.retain((color, _) => not broken.has(color))
  broken
}
