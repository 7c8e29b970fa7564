import ./inherited

fn tapped(stops: [Stop]) -> Draft {
  var draft = Draft(inherited.plan(), :pink)
  for stop in stops { draft.toggle(stop) }
  draft
}

test "taps extend the nearer end, fill in a stop that's passed, and take one out" {
  expect tapped([:market, :exchange, :mint]).calls == [:market, :exchange, :mint]
  expect tapped([:market, :exchange, :cathedral]).calls == [:cathedral, :market, :exchange]
  expect tapped([:market, :exchange, :bridgefoot]).calls == [:market, :bridgefoot, :exchange]
  expect tapped([:market, :exchange, :mint, :exchange]).calls == [:market, :mint]
}

test "a drag round a block keeps its order" {
  var draft = tapped([])
  round: List<Stop> = [:college_gate, :cathedral, :market, :boathouse]
  for hop in streets.along(round) { draft.trace(hop.from, hop.to) }
  expect draft.calls == round
}

test "any draft of two calls or more can run" (strokes: List<(Stop, Stop?)>) {
  var draft = tapped([])
  for (stop, dragged_to) in strokes {
    if dragged_to is some(to) { draft.trace(stop, to) } else { draft.toggle(stop) }
  }

  expect draft.applied_to(inherited.plan())?.lines.has(:pink)
    == (if draft.calls.size >= 2 { some(true) } else { none })
  if draft.applied_to(inherited.plan()) is some(plan) {
    expect plan.lines[:pink].calls == draft.calls
  }
}
