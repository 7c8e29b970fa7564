// Lemmas about counting the buses on each line.
part of town

// The plan and the map have the same number of buses, so if no line is short, none has too many.
proof fn none_is_spare(buses: [Bus], plan: Plan) {
  require buses.size == fleet_size
  require every color: Color { bus.count_on(buses, color) >= plan.buses(color) }
  claim every color: Color { bus.count_on(buses, color) == plan.buses(color) }

  counts_add_up(buses)
  shares_make_the_fleet(plan)

  // Both totals are the fleet, which leaves no surplus for any line.
  surplus_shows_in_the_total(Color.all, buses, plan)
}

proof fn surplus_shows_in_the_total(colors: [Color], buses: [Bus], plan: Plan) {
  require every color: Color { bus.count_on(buses, color) >= plan.buses(color) }

  spec surplus =
    colors.sum(color => bus.count_on(buses, color)) - colors.sum(color => plan.buses(color))
  claim surplus >= 0
  claim every color in colors { bus.count_on(buses, color) - plan.buses(color) <= surplus }

  if colors.size > 0 {
    surplus_shows_in_the_total(colors[..colors.size - 1], buses, plan)
  }
}

proof fn counts_add_up(buses: [Bus]) {
  claim Color.all.sum(color => bus.count_on(buses, color)) == buses.size

  if buses.size > 0 { counts_add_up(buses[..buses.size - 1]) }
}
