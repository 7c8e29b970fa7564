// Lemmas about counting riders.
part of crowd

proof fn numbered_from(riders: [Rider], first: Int) {
  require every k, rider in riders { rider.turn == first + k }
  claim every turn: Int {
    holding(riders, turn) == if first <= turn < first + riders.size { 1 } else { 0 }
  }

  if riders.size > 0 { numbered_from(riders[..riders.size - 1], first) }
}

proof fn same_riders(these: [Rider], those: [Rider]) {
  require these.size == those.size
    and every k in 0..these.size { these[k].identity() == those[k].identity() }
  claim every who: Identity { copies_in(these, who) == copies_in(those, who) }

  if these.size > 0 {
    same_riders(these[..these.size - 1], those[..these.size - 1])
  }
}
