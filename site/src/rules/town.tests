import ./crowd { Rider }
import ./draft { Draft }
import ./inherited
import ./plan { Plan }
import ./samples { Edit }
import ./watching { Watch, ids }

fn town_at(plan: Plan, hour: Int) -> Town {
  var town = Town(Guide(plan), 1)
  town.run_until(hour * day.hour)
  town
}

test "riders keep their order, board only their own lines, and take the first with room" {
  var watch = Watch(town_at(inherited.plan(), 17))
  watch.run(600)
  expect watch.town.crowd.queues.any(queue => queue.any(rider => rider.was_left_behind))
}

// After each change, a few steps go by, or none, as when the clock is paused.
fn watch_changes(changes: [(Edit, u8)], is_rush_hour: Bool) -> Town {
  var plan = inherited.plan(), town = Town(Guide(plan), 2)
  town.run_until(town.now + (if is_rush_hour { 6600 } else { 600 }))
  var watch = Watch(town)
  for (change, steps) in changes {
    samples.apply(edit plan, change)
    watch.adopt(plan)
    watch.run(Int(steps) % 41)
  }

  watch.run(20)
  watch.town
}

test "the buses follow the plan, whatever the planner does meanwhile" (
  changes: List<(Edit, u8)>,
  is_rush_hour: Bool,
) {
  set_time_limit(2m)
  var town = watch_changes(changes[..min(changes.size, 6)], is_rush_hour)
  town.run_until(town.now + day.hour)
  expect town.buses.all(it => it.is_in_service)
}

test "riders who are put off a bus just after their own has gone aren't left behind" {
  _ = watch_changes(
    [(:draw(:violet, []), 2), (:draw(:violet, [:northgate, :cider_press]), 0)],
    true,
  )
}

// Any line is closed, turned round, cut short or run down, while the queues are at their longest.
test "riders keep their places through changes of plan in the rush hour" {
  var plan = inherited.plan(), watch = Watch(town_at(plan, 18))
  for color in plan.colors() {
    calls = copy plan.lines[color].calls
    other = plan.colors().first_where(it => it != color) else panic("there are seven lines")
    for change in [
      Edit.move(color, other, 4),
      :draw(color, calls.reversed()),
      :draw(color, calls[2..]),
      :close(color),
    ] {
      watch.adopt(samples.edited([change]))
      watch.run(4)
      watch.adopt(plan)
      watch.run(40)
    }
  }
}

// A kept plan can differ from the one in force in every line at once.
test "the buses follow a wholly different plan, and come back" (changes: List<Edit>, steps: u8) {
  set_time_limit(2m)
  var watch = Watch(town_at(inherited.plan(), 17))
  for plan in [samples.edited(changes), samples.bottleneck(), inherited.plan()] {
    watch.adopt(plan)
    watch.run(Int(steps) % 41)
  }
}

// Lines of random stops have little in common with the first plan's, so these are tapped out from
// them. Each change may also turn the line round.
test "buses go on with their runs, whichever stops are added and dropped" (
  line: u8,
  changes: List<(List<u8>, Bool, u8)>,
) {
  set_time_limit(2m)
  var plan = inherited.plan(), watch = Watch(town_at(plan, 17))
  color = plan.colors()[Int(line) % plan.lines.size]
  route = streets.path_through(plan.lines[color].calls)
  for (taps, is_turned, steps) in changes[..min(changes.size, 6)] {
    var draft = Draft.redrawing(plan, color)
    for tap in taps[..min(taps.size, 4)] { draft.toggle(route[Int(tap) % route.size]) }
    if is_turned { draft.calls.reverse() }
    plan = draft.applied_to(plan) else plan
    watch.adopt(plan)
    watch.run(Int(steps) % 41)
  }

  watch.run(80)
}

// Each change cuts the line in two, may turn either piece round, and joins them the other way. It
// also sends the line a bus, which is still on its way at the next change.
test "buses keep the order of their next two calls, however a line is rearranged" (
  line: u8,
  changes: List<(u8, Bool, Bool, u8)>,
) {
  set_time_limit(2m)
  var plan = inherited.plan(), watch = Watch(town_at(plan, 17))
  color = plan.colors()[Int(line) % plan.lines.size]
  for (cut, turns_front, turns_back, steps) in changes[..min(changes.size, 6)] {
    calls = plan.lines[color].calls
    var front = calls[..Int(cut) % calls.size].list(), back = calls[Int(cut) % calls.size..].list()
    if turns_front { front.reverse() }
    if turns_back { back.reverse() }
    samples.apply(edit plan, :draw(color, back + front))
    plan.move_bus(if color == :green { :red } else { :green }, color)
    watch.adopt(plan)
    watch.run(Int(steps) % 21)
  }

  watch.run(20)
}

test "two lines with the same calls share riders by their buses" {
  calls: List<Stop> = [:cider_press, :market, :exchange, :larkrise]
  var town = town_at(samples.plan_of([(:red, 45, calls), (:blue, 15, calls)]), 17)
  var red = 0, all = 0
  for _ in 0..120 {
    town.run_until(town.now + 60)
    for id, it in town.buses {
      all += town.crowd.aboard[id].size
      if it.service.color == :red { red += town.crowd.aboard[id].size }
    }
  }

  expect 70 <= red * 100 / all <= 85
}

fn riders_on_red(plan: Plan) -> Int {
  var town = town_at(plan, 17), total = 0
  for _ in 0..60 {
    town.run_until(town.now + 60)
    for id, it in town.buses {
      if it.service.color == :red { total += town.crowd.aboard[id].size }
    }
  }

  total
}

test "adding buses to the express thins the crowd on the local, which has as many as before" {
  expect riders_on_red(samples.corridor(20, 30)) < riders_on_red(samples.corridor(20, 2)) * 9 / 10
}

test "by dawn, everyone who set out in the evening has got there" {
  town = town_at(inherited.plan(), 24 + 6)
  travelers = town.crowd.queues.flat_map(it => it)
    + town.crowd.aboard.flat_map(it => it)
    + town.crowd.walkers.map(it => it.rider)
  expect travelers.all(rider => town.now - rider.set_out < 2 * day.hour)
  expect town.today.arrivals + travelers.size == 3 * 2600 + 4 * 1500 + 7 * 250
}

test "a reading counts the queues as they are at its time" {
  var town = town_at(inherited.plan(), 17)
  for _ in 0..12 {
    town.run_until(town.now + 300)
    waiting = town.crowd.queues.flat_map(it => it)
    left_behind = waiting.count(rider => rider.was_left_behind)
    expect town.today.readings.last()
      == Reading { time: town.now, waiting: waiting.size, left_behind }
  }

  expect town.today.readings.size == 24
}

test "the tally starts afresh each morning" {
  town = town_at(inherited.plan(), 24 + 7)
  expect town.today.arrivals < 30 and (town.yesterday?.arrivals else 0) > 15_000
}

test "buses that leave a line don't keep their turns at its ends" {
  var town = Town(Guide(samples.corridor(56, 2)), 1)
  town.run_until(town.now + 60)
  town.adopt(Guide(samples.corridor(2, 2)))
  start = Service { color: :red, is_outbound: true }
  expect town.book_departure(start, earliest: town.now) == town.now
}

// Runs the first plan until a Red has just pulled in at a stop. Returns the town, the queue that
// the bus found there, and those of them whom it took.
fn after_red_pulls_in(stop: Stop, time: Int) -> (Town, List<Rider>, List<Rider>) {
  var town = Town(Guide(inherited.plan()), 1)
  town.run_until(time - step_seconds)
  queue = copy town.crowd.queue(stop)
  town.step()
  id = town.buses.find_where(
    it => it.to == stop and it.started == time and it.service.color == :red
  ) else panic("a Red pulls in then")
  taken = town.crowd.aboard[id].filter(rider => ids(queue).has(rider.id))
  (town, queue, taken)
}

const half_past_five = 17 * day.hour + 1800

test "riders left by a full bus get their places back if the next is withdrawn or redrawn" {
  (before, queue, taken) = after_red_pulls_in(:market, half_past_five + 249)
  expect taken.count(rider => rider.was_left_behind) == 15

  // The redrawn line still calls here, but turns back, which is no use to them.
  for change in [Edit.close(:red), :draw(:red, [:market, :bridgefoot, :exchange, :mint])] {
    var town = copy before
    town.adopt(Guide(samples.edited([change])))
    town.step()
    waiting = town.crowd.queue(:market)
    expect waiting.starts_with(queue.filter(rider => ids(waiting).has(rider.id)))
    expect taken.any(rider => rider.was_left_behind and waiting.has(rider))
  }
}

test "when Red is closed, its newest riders go back to their places and the rest join behind" {
  (before, queue, taken) = after_red_pulls_in(:bridgefoot, half_past_five - 9)
  expect ids(taken) == [3829, 3847]

  var town = copy before
  town.run_until(half_past_five)
  town.adopt(Guide(samples.edited([:close(:red)])))
  town.step()
  waiting = ids(town.crowd.queue(:bridgefoot))
  still_here = ids(queue).filter(id => waiting.has(id))
  expect waiting.starts_with(still_here) and ids(taken).all(id => still_here.has(id))

  // A full bus had left these four at Mint, which gives them no place in this queue.
  expect [3274, 3286, 3322, 3328].all(id => waiting[still_here.size..].has(id))
}

// Redraws a line at half past five, and runs on until the bus of that line that was then driving
// down this street has pulled in somewhere. Returns the town and the bus, and its riders before.
fn after_redrawing(color: Color, calls: [Stop], from: Stop, to: Stop) -> (Town, Int, List<Rider>) {
  var town = Town(Guide(inherited.plan()), 1)
  town.run_until(half_past_five)
  id = town.buses.find_where(
    it => it.service.color == color and it.from == from and it.to == to and not it.is_standing
  ) else panic("a bus is on that street then")
  riders = copy town.crowd.aboard[id]
  town.adopt(Guide(samples.edited([:draw(color, copy calls)])))
  while not town.buses[id].is_standing { town.step() }
  (town, id, riders)
}

fn first_calls(color: Color) -> List<Stop> { inherited.plan().lines[color].calls }

fn going_to(riders: [Rider], stop: Stop) -> List<Int> {
  ids(riders.filter(rider => rider.destination == stop))
}

fn have_arrived(town: Town, riders: [Int]) -> Bool {
  on_the_way = watching.travelers(town.crowd)
  not riders.any(id => on_the_way.has(id))
}

test "a bus whose next call is dropped carries its riders on to the one after" {
  calls = first_calls(:orange).filter(stop => stop != :cider_press)
  (town, id, riders) = after_redrawing(:orange, calls, from: :market, to: :cathedral)
  expect riders.size == 30 and not going_to(riders, :pear_lane).is_empty()
  expect town.buses[id].to == :pear_lane and have_arrived(town, going_to(riders, :pear_lane))
}

test "a bus that's driving into a stop as it's dropped still sets down those who are going there" {
  calls = first_calls(:teal).filter(stop => stop != :larkrise)
  (town, id, riders) = after_redrawing(:teal, calls, from: :exchange, to: :larkrise)
  expect town.buses[id].to == :skylark and going_to(riders, :larkrise).size == 5
  expect have_arrived(town, going_to(riders, :larkrise))
}

test "a bus stops at a call that's been added just ahead of it" {
  var calls = first_calls(:orange)
  calls.insert(2, :cathedral)
  (town, id, _) = after_redrawing(:orange, calls, from: :market, to: :cathedral)
  expect town.buses[id].to == :cathedral
}

test "a line that's drawn again from its other end carries its riders on as before" {
  (town, id, riders) =
    after_redrawing(:red, first_calls(:red).reversed(), from: :market, to: :cathedral)
  homeward = going_to(riders, :beehives)
  expect not homeward.is_empty()
  expect homeward.all(rider => ids(town.crowd.aboard[id]).has(rider))
}

// Opens a ring, waits for one of its buses to be on this street, and redraws it from its second
// call. Returns that bus's next three calls.
fn round_the_ring(from: Stop, to: Stop) -> List<Stop> {
  ring = samples.edited([:draw(:pink, [:cathedral, :market, :fish_stairs, :clock_tower])])
  var town = town_at(ring, 17)
  loop {
    town.step()
    id = town.buses.find_where(
      it => it.service.color == :pink and it.from == from and it.to == to and not it.is_standing
    ) else continue
    var draft = Draft.redrawing(ring, :pink)
    for _ in 0..2 { draft.toggle(:cathedral) }
    expect draft.calls == [:market, :fish_stairs, :clock_tower, :cathedral]
    town.adopt(Guide(draft.applied_to(ring) else panic("it has four calls")))
    return List.filled_by(3, _ => {
      while town.buses[id].is_standing { town.step() }
      while not town.buses[id].is_standing { town.step() }
      town.buses[id].to
    })
  }
}

test "a ring that's redrawn from its next call turns no bus back" {
  expect round_the_ring(:clock_tower, :fish_stairs) == [:fish_stairs, :market, :fish_stairs]
  expect round_the_ring(:market, :fish_stairs) == [:fish_stairs, :clock_tower, :cathedral]
  expect round_the_ring(:fish_stairs, :clock_tower) == [:clock_tower, :cathedral, :clock_tower]
}

test "a town that's given its trips starts just those, and says which had nobody to make them" {
  var town = Town(Guide(inherited.plan()), 1, now: 14 * day.hour)
  for _ in 0..100 { town.step_with([]) }
  expect town.now == 14 * day.hour + 300 and town.crowd.indoors.sum() == 17_200

  // Dunes has 300 people.
  town.step_with(
    List.filled(301, Trip { from: :dunes, to: :heath }) + [Trip { from: :mint, to: :pier }]
  )
  expect town.news.set_out[299..] == [some(299), none, some(300)]
}
