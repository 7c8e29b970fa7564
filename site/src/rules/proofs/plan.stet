// Lemmas about the lines' calls, and about adding up their shares of the fleet.
part of plan

// There are more buses than colors.
proof fn some_line_can_spare_a_bus(plan: Plan) {
  claim any color: Color { plan.buses(color) > 1 }

  shares_make_the_fleet(plan)
}

pub proof fn shares_make_the_fleet(plan: Plan) {
  claim Color.all.sum(color => plan.buses(color)) == fleet_size

  shares_add_up(plan.lines, plan.lines.size)
  sum_same(
    Color.all,
    color => share_among(plan.lines, plan.lines.size, color),
    color => plan.buses(color),
  )
}

// A color's share, counting only the first few lines.
spec fn share_among(lines: Map<Color, Line>, count: Int, color: Color) -> Int {
  lines.entry_list()[..count].sum(entry => if entry.key == color { entry.value.buses } else { 0 })
}

proof fn shares_add_up(lines: Map<Color, Line>, count: Int) {
  require 0 <= count <= lines.size
  claim Color.all.sum(color => share_among(lines, count, color))
    == lines.values()[..count].sum(line => line.buses)
  claim every color: Color {
    share_among(lines, count, color)
      == if lines.keys()[..count].has(color) { lines[color].buses } else { 0 }
  }

  if count > 0 { shares_add_up(lines, count - 1) }
}

pub proof fn no_call_repeats(calls: Calls) {
  claim every at in 0..calls.size { not calls[..at].has(calls[at]) }

  prove every at in 0..calls.size { not calls[..at].has(calls[at]) } by {
    count_join(calls[..at], calls[at..], stop => stop == calls[at])
    count_range(calls[..at], stop => stop == calls[at])
    count_range(calls[at..], stop => stop == calls[at])
    prove calls[at..][0] == calls[at]
    prove calls.count(stop => stop == calls[at]) <= 1
  }
}
