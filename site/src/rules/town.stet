// The town in motion: people set out, and the buses carry them as the guide advises.
import random { Rng }
import ./bus { Bus }
import ./city { Stop }
import ./crowd { BusId, Crowd, Rider, seats }
import ./day { Trip }
import ./guide { Advice, Guide }
import ./plan { Color, Plan, fleet_size, shares_make_the_fleet }
import ./services { Service }
import ./streets

part proofs/town

pub const step_seconds = 3

const bus_ids: List<BusId> = List.filled_by(fleet_size, id => id)

// How many were waiting at one time, and how many of those a full bus had left.
pub data Reading { time: Int, waiting: Int, left_behind: Int }

const seconds_between_readings = 300

// The journeys that have ended since the morning, and the readings that have been taken.
pub data Tally { arrivals: Int = 0, journey_seconds: Int = 0, readings: List<Reading> = [] }

pub fn Tally.average_seconds(self) -> F64? {
  if @arrivals == 0 { none } else { F64(@journey_seconds) / F64(@arrivals) }
}

// A bus leaves one of its calls with this many `riders`. `passed` has the ids of those of its set
// whom it leaves there because it's full.
pub data Departure { service: Service, stop: Stop, riders: Size, passed: List<Int> }

// What happened in one step. `set_out` has a rider's id for each trip that was offered, or none if
// nobody was indoors to make it.
pub data News {
  set_out: List<Int?> = [],
  arrived: List<Rider> = [],
  departures: List<Departure> = [],
}

pub type Town {
  pub readonly now: Int,
  pub readonly guide: Guide,
  pub readonly crowd: Crowd = Crowd(),
  pub readonly buses: List<Bus>,
  pub readonly today: Tally = Tally {},
  pub readonly yesterday: Tally? = none,
  pub readonly news: News = News {},
  last_departures: Map<Service, Int> = Map(),
  trips_due: Int = 0,
  rng: Rng,
} where buses.size == fleet_size
  // The buses on the map are divided among the lines just as the plan says.
  claim every color: Color { bus.count_on(@buses, color) == @guide.plan.buses(color) }

// It begins with every bus at one end of its line or the other.
pub fn Town.new(take guide: Guide, seed: Int, now: Int = 16 * day.hour) -> Town {
  var buses = List<Bus>()
  colors = guide.plan.colors()
  for done, color in colors {
    invariant every it: Color {
      bus.count_on(buses, it) == if colors[..done].has(it) { guide.plan.buses(it) } else { 0 }
    }

    prove not colors[..done].has(color)
    buses.append(buses_for(color, guide.plan, now))
  }

  Town { now, guide, buses, rng: random.new(seed) }
}

fn buses_for(color: Color, plan: Plan, now: Int) -> List<Bus> {
  claim every it: Color {
    bus.count_on(result, it) == if it == color { plan.buses(color) } else { 0 }
  }

  List.filled_by(plan.buses(color), k => Bus(Service { color, is_outbound: k % 2 == 0 }, plan, now))
}

pub fn Town.run_until(edit self, time: Int) {
  claim never uses Crowd.board except [Town.take_on]

  while @now + step_seconds <= time { @step() }
}

fn Town.step(edit self) {
  @step_with(day.period_at(@now).draw_trips(step_seconds, edit @trips_due, edit @rng))
}

// Takes a step in which these trips begin, and no others.
pub fn Town.step_with(edit self, trips: [Trip]) {
  claim never uses Crowd.board except [Town.take_on]

  @now += step_seconds
  @news = News {}
  if day.since_daybreak(@now) == 0 { @yesterday = replace(edit @today, Tally {}) }
  for trip in trips { @start(trip) }
  @end_walks()
  for id in 0..fleet_size {
    if @now < @buses[id].until { continue }
    if @buses[id].is_standing { @pull_out(id) } else { @reach_stop(id) }
  }

  if @now % seconds_between_readings == 0 { @take_reading() }
}

fn Town.take_reading(edit self) {
  @today.readings.push(Reading {
    time: @now,
    waiting: @crowd.queues.sum(queue => queue.size),
    left_behind: @crowd.queues.sum(queue => queue.count(rider => rider.was_left_behind)),
  })
}

// ## People

fn Town.start(edit self, trip: Trip) {
  @news.set_out.push(@crowd.set_out(trip.from, trip.to, @now))
  @sort_out(trip.from)
}

fn Town.end_walks(edit self) {
  reached = @crowd.walkers.filter(walker => walker.ends <= @now).map(walker => walker.to)
  @crowd.end_walks(@now)
  for stop in reached { @sort_out(stop) }
}

// Sends on whoever in this queue has no reason to wait. They may have arrived, or would rather
// walk, or a bus of theirs may be standing here, in which case they take the one that came first.
fn Town.sort_out(edit self, stop: Stop) {
  claim identical(self, Town { ..old self, crowd: @crowd, today: @today, news: @news })
  claim every id: BusId {
    if @stands_at(id, stop) {
      @leaves_nobody(id)
    } else {
      @crowd.aboard[id] == (old @crowd).aboard[id]
    }
  }

  for rider in @crowd.go_indoors(stop) {
    @today.arrivals += 1
    @today.journey_seconds += @now - rider.set_out
    @news.arrived.push(rider)
  }

  for next in streets.neighbors(stop) {
    walking = @destinations(stop, advice => advice.walk_to == next)
    @crowd.walk(stop, next, walking, @now, streets.walking_seconds(stop, next))
  }

  @fill_standing_buses(stop)
}

fn Town.fill_standing_buses(edit self, stop: Stop) {
  claim identical(self, Town { ..old self, crowd: @crowd })
  claim every id: BusId {
    if @stands_at(id, stop) {
      @leaves_nobody(id)
    } else {
      @crowd.aboard[id] == (old @crowd).aboard[id]
    }
  }

  // Whichever comes first: a rider passes over an earlier bus of their set only if it's full.
  claim every id: BusId { @was_first_with_room(id, old @crowd, stop) }

  standing = bus_ids
    .filter(id => @buses[id].is_standing and @buses[id].to == stop)
    .sorted_by(id => @buses[id].started)

  // The list has every bus that's here, so any that came before one of them is earlier in it.
  prove every id: BusId { @stands_at(id, stop) == standing.has(id) }
  for done, id in standing {
    invariant identical(self, Town { ..old self, crowd: @crowd })
    invariant every other in standing[..done] { @leaves_nobody(other) }
    invariant every other: BusId {
      standing[..done].has(other) or @crowd.aboard[other] == (old @crowd).aboard[other]
    }

    invariant every other: BusId { @was_first_with_room(other, old @crowd, stop) }

    // The buses from here on came no earlier than this one.
    prove every other in standing[done..] { @buses[other].started >= @buses[id].started }
    prove every other: BusId {
      if @stands_at(other, stop) and @buses[other].started < @buses[id].started {
        standing[..done].has(other) and @leaves_nobody(other)
      }
    }

    spec before = self
    @take_on(id)
    prove every other: BusId {
      if before.is_full(other) { @is_full(other) }
    }

    prove @was_first_with_room(id, old @crowd, stop)
  }
}

// This is the only way onto a bus.
fn Town.take_on(edit self, id: BusId) {
  spec stop = (old @buses)[id].to
  claim identical(self, Town { ..old self, crowd: @crowd })
  claim @crowd.aboard[id].starts_with((old @crowd).aboard[id])
  claim every rider in @crowd.aboard[id] {
    (old @crowd).aboard[id].has(rider)
      or (@suits(id, rider) and (old @crowd).queue(stop).has(rider))
  }

  claim @leaves_nobody(id)
  claim every rider in @crowd.queue(stop) { (old @crowd).queue(stop).has(rider) }
  claim every other: BusId {
    other == id or @crowd.aboard[other] == (old @crowd).aboard[other]
  }

  @crowd.board(@buses[id].to, id, @served_by(id))
}

// The destinations for which the advice at this stop passes a test.
fn Town.destinations(self, stop: Stop, passes: fn(Advice) -> Bool) -> Set<Stop> {
  Set.of(Stop.all.filter(destination => passes(@guide.advice(stop, destination))))
}

// ## Buses

fn Town.reach_stop(edit self, id: BusId) {
  proved require not @buses[id].is_standing

  // A bus that's been moved lets everyone off at the next stop, and drives on empty.
  claim @buses[id].is_in_service or @crowd.aboard[id].is_empty()

  if not @buses[id].is_in_service {
    @let_off(id, staying: Set())
  } else if @buses[id].is_diverted and @buses[id].to != @buses[id].target {
    @let_off(id, staying: @carried_past(id))
  }

  if @buses[id].to == @buses[id].target { @pull_in(id) } else { @drive_on(id) }
}

fn Town.pull_in(edit self, id: BusId) {
  proved require not @buses[id].is_standing

  spec before = old self
  claim @buses[id].is_in_service and @stands_at(id, before.buses[id].to) and @leaves_nobody(id)

  // Those who do best to stay aboard do, unless the line ends here, and nobody else is carried on.
  claim if before.buses[id].call_after(@guide.plan) is not none {
    every rider in before.crowd.aboard[id] {
      if before.keeps(id, rider) {
        @crowd.aboard[id].has(Rider { ..rider, was_left_behind: false })
      }
    }
  }

  claim every rider in @crowd.aboard[id] { @keeps(id, rider) }

  @buses[id].is_in_service = true
  var departure = @now + services.dwell_seconds
  (service, stop) = (@buses[id].service, @buses[id].to)
  if @buses[id].call_after(@guide.plan) is none {
    @let_off(id, staying: Set())
    @buses[id].service = service.reversed()
    departure += services.layover_seconds
  } else {
    @let_off(id, staying: @kept_by(id))
    prove every rider in before.crowd.aboard[id] {
      if before.keeps(id, rider) {
        @crowd.aboard[id].has(Rider { ..rider, was_left_behind: false })
      }
    }
  }

  prove every rider in @crowd.aboard[id] { @keeps(id, rider) }

  if @buses[id].service.calls(@guide.plan)[0] == stop {
    departure = @book_departure(@buses[id].service, departure)
  }

  @buses[id].stand(@now, departure)
  @take_on(id)
}

// Buses that have caught each other up are spread out again at the start of a run.
fn Town.book_departure(edit self, service: Service, earliest: Int) -> Int {
  claim result >= earliest and @last_departures.get(service) == result

  // A bus leaves most of a headway behind the one before, and is held no longer than that takes.
  claim if (old @last_departures).get(service) is some(last) {
    least = services.headway_seconds(@guide.plan.lines[service.color]) * 4 / 5
    result - last >= least and (result == earliest or result - last == least)
  }

  gap = services.headway_seconds(@guide.plan.lines[service.color]) * 4 / 5
  departure = max(earliest, (@last_departures.get(service) else 0) + gap)
  @last_departures[service] = departure
  departure
}

fn Town.pull_out(edit self, id: BusId) {
  @news.departures.push(@departure(id))
  @crowd.mark_left_behind(@buses[id].to, @served_by(id))
  @buses[id].target =
    @buses[id].call_after(@guide.plan) else panic("it turned round as it pulled in")
  @drive_on(id)
}

fn Town.departure(self, id: BusId) -> Departure {
  // A pass is one rider left by one full bus of their set.
  spec waiting = @crowd.queue(@buses[id].to)
  claim result.passed
    == if @is_full(id) {
      waiting.filter(rider => @suits(id, rider)).map(rider => rider.id)
    } else {
      []
    }

  (service, stop, riders) = (@buses[id].service, @buses[id].to, @crowd.aboard[id].size)
  if riders < seats { return Departure { service, stop, riders, passed: [] } }
  left = @crowd.queue(stop).filter(rider => @guide.advice(stop, rider.destination).boards(service))
  Departure { service, stop, riders, passed: left.map(rider => rider.id) }
}

fn Town.drive_on(edit self, id: BusId) { @buses[id].drive_on(@now, traffic: @rng.between(85, 115)) }

fn Town.let_off(edit self, id: BusId, staying: Set<Stop>) {
  claim identical(self, Town { ..old self, crowd: @crowd, today: @today, news: @news })
  claim if not @buses[id].is_standing {
    @crowd.aboard[id]
      == (old @crowd).aboard[id]
        .filter(rider => staying.has(rider.destination))
        .map(rider => Rider { ..rider, was_left_behind: false })
  }

  @crowd.alight(@buses[id].to, id, staying)
  @sort_out(@buses[id].to)
}

// The destinations whose set of lines, at the stop where this bus stands, has its service.
fn Town.served_by(self, id: BusId) -> Set<Stop> {
  claim every destination: Stop {
    result.has(destination) == @guide.advice(@buses[id].to, destination).boards(@buses[id].service)
  }

  @destinations(@buses[id].to, advice => advice.boards(@buses[id].service))
}

// The destinations for which it's best to stay on this bus, at the stop that it has reached.
fn Town.kept_by(self, id: BusId) -> Set<Stop> {
  claim every destination: Stop {
    result.has(destination)
      == @guide.advice(@buses[id].to, destination).stays_on(@buses[id].service)
  }

  @destinations(@buses[id].to, advice => advice.stays_on(@buses[id].service))
}

// The destinations for which it's best to stay on this bus, at a stop where it doesn't call.
fn Town.carried_past(self, id: BusId) -> Set<Stop> {
  it = @buses[id]
  Set.of(Stop.all.filter(destination => {
    staying = streets.driving_seconds(it.to, it.target)
      + @guide.advice(it.target, destination).seconds_aboard(it.service)
    staying <= @guide.advice(it.to, destination).seconds
  }))
}

// ## A new plan

// Riders learn of a new plan at once. The buses that change lines are the emptiest ones, and they
// have to drive there.
pub fn Town.adopt(edit self, take guide: Guide) {
  claim never uses Crowd.board except [Town.take_on]
  claim identical(@guide, old guide)

  before = replace(edit @guide, guide)
  were_standing = bus_ids.filter(id => @buses[id].is_standing)
  colors = @guide.plan.colors()
  for done, color in colors {
    invariant every staffed in colors[..done] {
      bus.count_on(@buses, staffed) >= @guide.plan.buses(staffed)
    }

    if before.plan.lines.get(color)?.calls != @guide.plan.lines[color].calls {
      reroute(edit @buses, color, before.plan, @guide.plan, @now)
    }

    staff(edit @buses, color, @guide.plan, @crowd, @now)
  }

  proof none_is_spare(@buses, @guide.plan)

  // A line that has changed is spaced out afresh, since buses that have left it may have had turns.
  @last_departures.retain(
    (service, _) => @guide.plan.lines.get(service.color) == before.plan.lines.get(service.color)
  )

  // If a bus isn't leaving as it was going to, those who've just boarded it get their places back,
  // before any other bus takes riders from behind them.
  for id in were_standing {
    if not @buses[id].is_standing { @crowd.step_back(@buses[id].to, id) }
  }

  for stop in Stop.all { @sort_out(stop) }
}

// Brings a line up to its share, from the lines that have more than theirs.
fn staff(edit buses: List<Bus>, color: Color, plan: Plan, crowd: Crowd, now: Int) {
  require buses.size == fleet_size
  claim buses.size == fleet_size
  claim bus.count_on(buses, color) >= plan.buses(color)
  claim every other: Color {
    bus.count_on(buses, other) >= min(bus.count_on(old buses, other), plan.buses(other))
  }

  while bus.count_on(buses, color) < plan.buses(color) {
    id = emptiest_spare_bus(buses, plan, crowd)
    buses[id].join(Service { color, is_outbound: id % 2 == 0 }, plan, now)
  }
}

fn emptiest_spare_bus(buses: [Bus], plan: Plan, crowd: Crowd) -> BusId {
  require buses.size == fleet_size
  claim is_spare(buses[result], buses, plan)
  claim every id: BusId {
    if is_spare(buses[id], buses, plan) { crowd.aboard[result].size <= crowd.aboard[id].size }
  }

  overstaffed = Color.all.filter(color => bus.count_on(buses, color) > plan.buses(color))
  spare = bus_ids.filter(id => overstaffed.has(buses[id].service.color))
  spare.min_by(id => crowd.aboard[id].size) else panic("if one line is short, another has too many")
}

fn reroute(edit buses: List<Bus>, color: Color, before: Plan, plan: Plan, now: Int) {
  claim buses.size == (old buses).size
  claim every other: Color { bus.count_on(buses, other) == bus.count_on(old buses, other) }

  for edit it in buses {
    if it.service.color == color { it.reroute(before, plan, now) }
  }
}

// ## The words that the claims use

spec fn Town.stands_at(self, id: BusId, stop: Stop) -> Bool {
  @buses[id].is_standing and @buses[id].to == stop
}

// Whether this bus is in a rider's set, at the stop where it is.
spec fn Town.suits(self, id: BusId, rider: Rider) -> Bool {
  @guide.advice(@buses[id].to, rider.destination).boards(@buses[id].service)
}

// Whether a rider who's on this bus does best to stay on it, at the stop where it is.
spec fn Town.keeps(self, id: BusId, rider: Rider) -> Bool {
  @guide.advice(@buses[id].to, rider.destination).stays_on(@buses[id].service)
}

spec fn Town.is_full(self, id: BusId) -> Bool { @crowd.aboard[id].size == seats }

spec fn Town.leaves_nobody(self, id: BusId) -> Bool {
  @is_full(id) or every rider in @crowd.queue(@buses[id].to) { not @suits(id, rider) }
}

// For everyone who has boarded this bus since `before`, it's the first of their set that had room.
spec fn Town.was_first_with_room(self, id: BusId, before: Crowd, stop: Stop) -> Bool {
  every rider in @crowd.aboard[id] {
    before.aboard[id].has(rider)
      or (@suits(id, rider) and every other: BusId {
        if @stands_at(other, stop)
            and @buses[other].started < @buses[id].started
            and @suits(other, rider) {
          @is_full(other)
        }
      })
  }
}

spec fn is_spare(it: Bus, buses: [Bus], plan: Plan) -> Bool {
  bus.count_on(buses, it.service.color) > plan.buses(it.service.color)
}
