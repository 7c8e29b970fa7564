import ./inherited

fn tapped(stops: [Stop]) -> Draft {
  var draft = Draft(inherited.plan(), :pink)
  for stop in stops { draft.toggle(stop) }
  draft
}

fn drag(edit draft: Draft, stops: [Stop]) {
  for hop in streets.along(stops) { draft.trace(hop.from, hop.to) }
}

fn redrawn(color: Color, taps: [Stop]) -> Draft {
  var draft = Draft(inherited.plan(), color)
  for stop in taps { draft.toggle(stop) }
  draft
}

test "taps extend the nearer end, fill in a stop that's passed, and take one out" {
  expect tapped([:market, :exchange, :mint]).calls == [:market, :exchange, :mint]
  expect tapped([:market, :exchange, :cathedral]).calls == [:cathedral, :market, :exchange]
  expect tapped([:market, :exchange, :bridgefoot]).calls == [:market, :bridgefoot, :exchange]
  expect tapped([:market, :exchange, :mint, :exchange]).calls == [:market, :mint]
}

test "a drag round a block keeps its order" {
  var draft = tapped([])
  round: List<Stop> = [:college_gate, :cathedral, :market, :boathouse]
  drag(edit draft, round)
  expect draft.calls == round
}

test "Red is sent over Eel Island by a drag, or by three taps" {
  wanted: List<Stop> = [
    :beehives, :orchard_green, :cider_press, :cathedral, :market, :fish_stairs, :eel_point,
    :customs_house, :mint, :gasworks,
  ]
  var draft = redrawn(:red, [:bridgefoot, :exchange])
  drag(edit draft, [:market, :fish_stairs, :eel_point, :customs_house, :mint])
  expect draft.calls == wanted
  expect redrawn(:red, [:bridgefoot, :exchange, :fish_stairs, :eel_point, :customs_house]).calls
    == wanted
}

test "a drag to an end puts its stops before that end, though they'd be nearer beyond it" {
  var draft = redrawn(:red, [])
  drag(edit draft, [:orchard_green, :pavilion, :dunes, :beehives])
  expect draft.calls[..5] == [:beehives, :dunes, :pavilion, :orchard_green, :cider_press]
}

test "each of the first plan's calls goes back to its place when it's dropped and added again" {
  lines = inherited.plan().lines
  expect lines.values().sum(line => line.calls.size) == 63
  for color, line in lines {
    for stop in line.calls { expect redrawn(color, [stop, stop]).calls == line.calls }
  }
}

test "any draft of two calls or more can run" (strokes: List<(Stop, Stop?)>) {
  var draft = tapped([])
  for (stop, dragged_to) in strokes {
    if dragged_to is some(to) { draft.trace(stop, to) } else { draft.toggle(stop) }
  }

  expect draft.applied_to(inherited.plan())?.lines.has(:pink)
    == (if draft.calls.size >= 2 { some(true) } else { none })
  if draft.applied_to(inherited.plan()) is some(plan) {
    expect plan.lines[:pink].calls == draft.calls
  }
}
