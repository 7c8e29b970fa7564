// Where everybody is. Other modules can only move people through these methods, so the rules here
// hold whatever the buses and the planner do.
import ./city { Stop, stop_count }
import ./plan { fleet_size }

pub const population = 17_200
pub const seats = 30

pub type BusId = Int where 0 <= it < fleet_size

// Each journey has an `id` of its own. Times are in seconds, on the town's clock. `turn` is like a
// numbered ticket, which a rider takes each time they join a queue.
pub data Rider {
  id: Int,
  destination: Stop,
  set_out: Int,
  turn: Int = 0,
  was_left_behind: Bool = false,
}

// Being left behind counts only at the stop where it happened.
fn Rider.moved_on(self) -> Rider { Rider { ..self, was_left_behind: false } }

pub data Walker { rider: Rider, from: Stop, to: Stop, started: Int, ends: Int }

// `indoors` counts the people near each stop who aren't traveling. A queue's head comes first.
// `carried_in` counts the riders whom each bus brought to its latest stop, and who stayed on.
pub type Crowd {
  pub readonly indoors: List<Size>,
  pub readonly queues: List<List<Rider>> = List.filled(stop_count, []),
  pub readonly aboard: List<List<Rider>> = List.filled(fleet_size, []),
  pub readonly walkers: List<Walker> = [],
  carried_in: List<Size> = List.filled(fleet_size, 0),
  journeys: Int = 0,
  next_turn: Int = 0,
}
  where indoors.size == stop_count
    and queues.size == stop_count
    and aboard.size == fleet_size
    and carried_in.size == fleet_size
  // Nobody appears or vanishes.
  claim @indoors.sum() + headcount(@queues) + headcount(@aboard) + @walkers.size == population
  claim every riders in @aboard { riders.size <= seats }
  claim every walker in @walkers { not walker.rider.was_left_behind }
  claim every bus: BusId { @carried_in[bus] <= @aboard[bus].size }
  // Every queue is in the order in which its riders joined it, and the next turn is after them all.
  claim every queue in @queues { is_in_turn(queue) }
  claim every queue in @queues { are_ahead_of(queue, @next_turn) }
  claim every riders in @aboard { are_ahead_of(riders, @next_turn) }

spec fn is_in_turn(queue: [Rider]) -> Bool {
  every later in 0..queue.size {
    every earlier in 0..later { queue[earlier].turn <= queue[later].turn }
  }
}

spec fn are_ahead_of(riders: [Rider], turn: Int) -> Bool {
  every rider in riders { rider.turn < turn }
}

spec fn headcount(groups: [List<Rider>]) -> Int { groups.sum(riders => riders.size) }

// Everyone starts indoors.
pub fn Crowd.new() -> Crowd {
  indoors: List<Size> =
    Stop.all.map(stop => stop.neighborhood.people / stop.neighborhood.stops().size)
  if indoors.sum() != population { panic("the neighborhoods add up to the population") }
  Crowd { indoors }
}

pub fn Crowd.queue(self, stop: Stop) -> [Rider] { @queues[Int(stop)] }

// Nobody in any queue has moved, so whoever has joined one is at its back.
spec fn only_joined(before: Crowd, after: Crowd) -> Bool {
  every stop: Stop { after.queue(stop).starts_with(before.queue(stop)) }
}

spec fn others_unchanged(before: Crowd, after: Crowd, changed: Stop) -> Bool {
  every stop: Stop { stop == changed or after.queue(stop) == before.queue(stop) }
}

fn join(edit queue: List<Rider>, edit next_turn: Int, riders: [Rider]) {
  queue.append(List.filled_by(riders.size, k => Rider { ..riders[k], turn: next_turn + k }))
  next_turn += riders.size
}

pub fn Crowd.set_out(edit self, from: Stop, destination: Stop, now: Int) {
  claim only_joined(old self, self)

  if @indoors[Int(from)] == 0 { return }
  @indoors[Int(from)] -= 1
  join(edit @queues[Int(from)], edit @next_turn, [
    Rider { id: @journeys, destination, set_out: now },
  ])
  @journeys += 1
}

// A bus takes the riders who are going to any of these destinations, from the head of the queue,
// until it's full. Returns how far down the old queue it got.
pub fn Crowd.board(edit self, stop: Stop, bus: BusId, destinations: Set<Stop>) -> ignorable Size {
  spec before = old @queue(stop)
  spec boarding = before[..result].filter(rider => destinations.has(rider.destination))
  spec declining = before[..result].filter(rider => not destinations.has(rider.destination))
  claim result <= before.size
  claim @aboard[bus] == (old @aboard)[bus] + boarding

  // Riders left by a full bus keep their place.
  claim @queue(stop) == declining + before[result..]
  claim others_unchanged(old self, self, stop)

  // A bus with room never leaves anyone who wants it.
  claim @aboard[bus].size == seats
    or every rider in @queue(stop) { not destinations.has(rider.destination) }

  queue = @queues[Int(stop)]
  edit riders = @aboard[bus]
  spec seated = riders
  var staying = List<Rider>(), reached = 0
  while reached < queue.size and riders.size < seats {
    invariant 0 <= reached <= queue.size and riders.size <= seats
    invariant riders == seated + queue[..reached].filter(it => destinations.has(it.destination))
    invariant staying == queue[..reached].filter(it => not destinations.has(it.destination))
    invariant riders.size + staying.size == seated.size + reached

    rider = queue[reached]
    if destinations.has(rider.destination) { riders.push(rider) } else { staying.push(rider) }
    reached += 1
  }

  @queues[Int(stop)] = staying + queue[reached..]
  reached
}

// Those who have boarded a bus at this stop get off again, and go back to the places that they had.
pub fn Crowd.step_back(edit self, stop: Stop, bus: BusId) {
  spec boarded = (old @aboard)[bus][(old @carried_in)[bus]..]
  claim @aboard[bus] + boarded == (old @aboard)[bus]
  claim is_permutation(@queue(stop), old @queue(stop) + boarded)
  claim others_unchanged(old self, self, stop)

  @queues[Int(stop)].extend(@aboard[bus][@carried_in[bus]..])
  @queues[Int(stop)].sort_by(rider => rider.turn)
  @aboard[bus].truncate(@carried_in[bus])
}

// Marks whoever is still waiting for any of these destinations.
pub fn Crowd.mark_left_behind(edit self, stop: Stop, destinations: Set<Stop>) {
  claim @queue(stop).map(rider => rider.id) == (old @queue(stop)).map(rider => rider.id)
  claim others_unchanged(old self, self, stop)

  @queues[Int(stop)] = @queue(stop).map(rider => Rider {
    ..rider,
    was_left_behind: rider.was_left_behind or destinations.has(rider.destination),
  })
}

// Everyone gets off, except those who are going to one of the destinations in `staying`.
pub fn Crowd.alight(edit self, stop: Stop, bus: BusId, staying: Set<Stop>) {
  claim only_joined(old self, self)

  var kept = List<Rider>(), leaving = List<Rider>()
  for seat, rider in @aboard[bus] {
    invariant kept.size + leaving.size == seat

    if staying.has(rider.destination) {
      kept.push(rider.moved_on())
    } else {
      leaving.push(rider.moved_on())
    }
  }

  @carried_in[bus] = kept.size
  @aboard[bus] = kept
  join(edit @queues[Int(stop)], edit @next_turn, leaving)
}

// Those who have reached their destination go indoors, and are returned.
pub fn Crowd.go_indoors(edit self, stop: Stop) -> List<Rider> {
  claim @queue(stop) == (old @queue(stop)).filter(rider => rider.destination != stop)
  claim others_unchanged(old self, self, stop)

  arrived = @queue(stop).filter(rider => rider.destination == stop)
  @queues[Int(stop)].retain(rider => rider.destination != stop)
  @indoors[Int(stop)] += arrived.size
  arrived
}

// Those who are going to any of these destinations leave the queue, and walk to another stop.
pub fn Crowd.walk(
  edit self,
  from: Stop,
  to: Stop,
  destinations: Set<Stop>,
  now: Int,
  seconds: Int,
) {
  claim @queue(from) == (old @queue(from)).filter(rider => not destinations.has(rider.destination))
  claim others_unchanged(old self, self, from)

  leaving = @queue(from).filter(rider => destinations.has(rider.destination))
  @queues[Int(from)].retain(rider => not destinations.has(rider.destination))
  @walkers.append(leaving.map(rider => Walker {
    rider: rider.moved_on(),
    from,
    to,
    started: now,
    ends: now + seconds,
  }))
}

// Walkers who have reached their next stop join its queue.
pub fn Crowd.end_walks(edit self, now: Int) {
  claim only_joined(old self, self)

  while @walkers.find_where(walker => walker.ends <= now) is some(index) {
    walker = @walkers.swap_remove(index)
    join(edit @queues[Int(walker.to)], edit @next_turn, [walker.rider])
  }
}
