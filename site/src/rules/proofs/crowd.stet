// Lemmas about counting riders.
part of crowd

proof fn numbered_from(riders: [Rider], first: Int) {
  require every k, rider in riders { rider.turn == first + k }
  claim every turn: Int {
    holding(riders, turn) == if first <= turn < first + riders.size { 1 } else { 0 }
  }

  if riders.size > 0 { numbered_from(riders[..riders.size - 1], first) }
}

proof fn same_trips(these: [Rider], those: [Rider]) {
  require these.size == those.size
    and every k in 0..these.size { these[k].trip() == those[k].trip() }
  claim every trip: Trip { riders_on(these, trip) == riders_on(those, trip) }

  if these.size > 0 { same_trips(these[..these.size - 1], those[..these.size - 1]) }
}
