import ./inherited

fn tapped(stops: [Stop]) -> Draft {
  var draft = Draft.blank()
  for stop in stops { draft.toggle(stop) }
  draft
}

fn drag(edit draft: Draft, stops: [Stop]) {
  var under_way = Drag(stops[0])
  for stop in stops[1..] { draft.trace(edit under_way, stop) }
}

fn redrawn(color: Color, taps: [Stop]) -> Draft {
  var draft = Draft.redrawing(inherited.plan(), color)
  for stop in taps { draft.toggle(stop) }
  draft
}

test "taps extend an end, fill in a stop that's passed, and take one out" {
  expect tapped([:market, :exchange, :mint]).calls == [:market, :exchange, :mint]
  expect tapped([:market, :exchange, :cathedral]).calls == [:cathedral, :market, :exchange]
  expect tapped([:market, :exchange, :bridgefoot]).calls == [:market, :bridgefoot, :exchange]
  expect tapped([:market, :exchange, :mint, :exchange]).calls == [:market, :mint]
}

test "a drag round a block keeps its order" {
  var draft = Draft.blank()
  round: List<Stop> = [:college_gate, :cathedral, :market, :boathouse]
  drag(edit draft, round)
  expect draft.calls == round
}

test "Red is sent over Eel Island by a drag, or by three taps" {
  wanted: List<Stop> = [
    :beehives, :orchard_green, :cider_press, :cathedral, :market, :fish_stairs, :eel_point,
    :customs_house, :mint, :gasworks,
  ]
  var draft = redrawn(:red, [:bridgefoot, :exchange])
  drag(edit draft, [:market, :fish_stairs, :eel_point, :customs_house, :mint])
  expect draft.calls == wanted
  expect redrawn(:red, [:bridgefoot, :exchange, :fish_stairs, :eel_point, :customs_house]).calls
    == wanted
}

test "a drag to an end puts its stops before that end, though they'd be nearer beyond it" {
  var draft = redrawn(:red, [])
  drag(edit draft, [:orchard_green, :pavilion, :dunes, :beehives])
  expect draft.calls[..5] == [:beehives, :dunes, :pavilion, :orchard_green, :cider_press]
}

test "a drag may run along the line first, waver, and go on past an end" {
  var draft = redrawn(:red, [])
  drag(edit draft, [
    :cathedral, :cider_press, :orchard_green, :pavilion, :orchard_green, :pavilion, :dunes,
    :pavilion, :dunes, :beehives, :pear_lane,
  ])
  expect draft.calls[..5] == [:pear_lane, :beehives, :dunes, :pavilion, :orchard_green]

  draft = redrawn(:red, [])
  drag(edit draft, [:gasworks, :mint, :customs_house, :exchange])
  expect draft.calls[6..] == [:exchange, :customs_house, :mint, :gasworks]
}

test "one drag may make a detour between each of two pairs of calls" {
  var draft = redrawn(:red, [])
  dragged: List<Stop> = [
    :cider_press, :highfield, :college_gate, :cathedral, :clock_tower, :fish_stairs, :market,
  ]
  drag(edit draft, dragged)
  expect draft.calls
    == [Stop.beehives, :orchard_green] + dragged + [Stop.bridgefoot, :exchange, :mint, :gasworks]
}

test "a drag from a middle call that comes to no neighbor adds its stops as taps would" (
  through: List<Stop>,
) {
  var draft = redrawn(:red, [])
  added = distinct(through).filter(stop => not draft.calls.has(stop))
  drag(edit draft, [Stop.orchard_green] + added + [Stop.mint])
  expect draft.calls == redrawn(:red, added).calls
}

test "a drag from an end that crosses its own line goes on from the nearer end" {
  var draft = Draft.blank()
  drag(edit draft, [:pear_lane, :cider_press, :cathedral, :market, :cathedral, :college_gate])
  expect draft.calls == [:pear_lane, :cider_press, :cathedral, :market, :college_gate]
}

// By way of Cathedral, it's just as far from Clock Tower to Cider Press.
test "a drag from an end makes a stop a call where the line passes it" {
  var draft = Draft { ..Draft.blank(), calls: [:market, :clock_tower, :cider_press] }
  drag(edit draft, [:cider_press, :heath, :cathedral])
  expect draft.calls == [:market, :clock_tower, :cider_press, :cathedral, :heath]
}

test "each of the first plan's calls goes back to its place when it's dropped and added again" {
  lines = inherited.plan().lines
  expect lines.values().sum(line => line.calls.size) == 63
  for color, line in lines {
    for stop in line.calls { expect redrawn(color, [stop, stop]).calls == line.calls }
  }
}

fn distinct(stops: [Stop]) -> List<Stop> { Set.of(stops).keys() }

// It measures the run a street at a time.
fn length(calls: [Stop]) -> Int {
  streets.along(streets.path_through(calls)).sum(street => streets.meters(street.from, street.to))
}

test "a tapped stop goes where the run is shortest, after the earliest call if places tie" (
  stops: List<Stop>,
) {
  calls = distinct(stops)
  for stop in Stop.all.filter(stop => not calls.has(stop)) {
    var draft = Draft { ..Draft.blank(), calls }
    draft.toggle(stop)
    var best = [stop] + calls
    for place in reverse 1..=calls.size {
      other = calls[..place] + [stop] + calls[place..]
      if length(other) <= length(best) { best = other }
    }

    expect draft.calls == best
  }
}

test "any drag from a middle call to its neighbor puts the new stops between them, in order" (
  stops: List<Stop>,
  through: List<Stop>,
) {
  calls = distinct(stops)
  detour = distinct(through).filter(stop => not calls.has(stop))
  for k in 1..calls.size - 1 {
    var onward = Draft { ..Draft.blank(), calls }, backward = Draft { ..Draft.blank(), calls }
    drag(edit onward, [calls[k]] + detour + [calls[k + 1]])
    drag(edit backward, [calls[k]] + detour + [calls[k - 1]])
    expect onward.calls == calls[..k + 1] + detour + calls[k + 1..]
    expect backward.calls == calls[..k] + detour.reversed() + calls[k..]
  }
}

test "any drag from an end carries that end along, even back to its neighbor" (
  stops: List<Stop>,
  through: List<Stop>,
) {
  calls = distinct([Stop.market, Stop.mint] + stops)
  var onward = copy calls, backward = copy calls
  for stop in through {
    if not streets.path_through(onward).has(stop) { onward.push(stop) }
    if not streets.path_through(backward).has(stop) { backward.insert(0, stop) }
  }

  var draft = Draft { ..Draft.blank(), calls }
  drag(edit draft, onward[calls.size - 1..] + [calls[calls.size - 2]])
  expect draft.calls == onward
  draft.calls = calls
  drag(edit draft, backward[..backward.size - calls.size + 1].reversed() + [calls[1]])
  expect draft.calls == backward
}

test "any draft of two calls or more can run" (strokes: List<(Stop, List<Stop>)>) {
  var draft = Draft.blank()
  for (stop, onward) in strokes {
    if onward.is_empty() { draft.toggle(stop) } else { drag(edit draft, [stop] + onward) }
  }

  expect draft.applied_to(inherited.plan())?.lines.has(:pink)
    == (if draft.calls.size >= 2 { some(true) } else { none })
  if draft.applied_to(inherited.plan()) is some(plan) {
    expect plan.lines[:pink].calls == draft.calls
  }
}
