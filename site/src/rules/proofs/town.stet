// Lemmas about counting the buses on each line.
part of town

// The plan and the map have the same number of buses, so if no line is short, none has too many.
proof fn none_is_spare(buses: [Bus], plan: Plan) {
  require buses.size == fleet_size
  require every color: Color { bus.count_on(buses, color) >= plan.buses(color) }
  claim every color: Color { bus.count_on(buses, color) == plan.buses(color) }

  counts_add_up(buses)
  shares_add_up(plan.lines, plan.lines.size)

  // Both totals are the fleet, which leaves no surplus for any line.
  sum_same(
    Color.all,
    color => share_among(plan.lines, plan.lines.size, color),
    color => plan.buses(color),
  )
  surplus_shows_in_the_total(Color.all, buses, plan)
}

proof fn surplus_shows_in_the_total(colors: [Color], buses: [Bus], plan: Plan) {
  require every color: Color { bus.count_on(buses, color) >= plan.buses(color) }

  spec surplus =
    colors.sum(color => bus.count_on(buses, color)) - colors.sum(color => plan.buses(color))
  claim surplus >= 0
  claim every color in colors { bus.count_on(buses, color) - plan.buses(color) <= surplus }

  if colors.size > 0 {
    surplus_shows_in_the_total(colors[..colors.size - 1], buses, plan)
  }
}

proof fn counts_add_up(buses: [Bus]) {
  claim Color.all.sum(color => bus.count_on(buses, color)) == buses.size

  if buses.size > 0 { counts_add_up(buses[..buses.size - 1]) }
}

// A color's share, counting only the first few lines.
spec fn share_among(lines: Map<Color, Line>, count: Int, color: Color) -> Int {
  lines.entry_list()[..count].sum(entry => if entry.key == color { entry.value.buses } else { 0 })
}

proof fn shares_add_up(lines: Map<Color, Line>, count: Int) {
  require 0 <= count <= lines.size
  claim Color.all.sum(color => share_among(lines, count, color))
    == lines.values()[..count].sum(line => line.buses)
  claim every color: Color {
    share_among(lines, count, color)
      == if lines.keys()[..count].has(color) { lines[color].buses } else { 0 }
  }

  if count > 0 { shares_add_up(lines, count - 1) }
}
