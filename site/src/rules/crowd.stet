// Where everybody is. Other modules can only move people through these methods, so the rules here
// hold whatever the buses and the planner do.
import ./city { Stop, stop_count }
import ./plan { fleet_size }

part proofs/crowd

pub const population = 17_200
pub const seats = 30

pub type BusId = Int where 0 <= it < fleet_size

// Each journey has an `id` of its own. Times are in seconds, on the town's clock. `turn` is like a
// numbered ticket, which a rider takes each time they join a queue.
pub data Rider {
  id: Int,
  destination: Stop,
  set_out: Int,
  turn: Int = 0,
  was_left_behind: Bool = false,
}

// Being left behind counts only at the stop where it happened.
fn Rider.moved_on(self) -> Rider { Rider { ..self, was_left_behind: false } }

pub data Walker { rider: Rider, from: Stop, to: Stop, started: Int, ends: Int }

// `indoors` counts the people near each stop who aren't traveling. A queue's head comes first.
// `carried_in` counts the riders whom each bus brought to its latest stop, and who stayed on.
pub type Crowd {
  pub readonly indoors: List<Size>,
  pub readonly queues: List<List<Rider>> = List.filled(stop_count, []),
  pub readonly aboard: List<List<Rider>> = List.filled(fleet_size, []),
  pub readonly walkers: List<Walker> = [],
  carried_in: List<Size> = List.filled(fleet_size, 0),
  journeys: Int = 0,
  next_turn: Int = 0,
}
  where indoors.size == stop_count
    and queues.size == stop_count
    and aboard.size == fleet_size
    and carried_in.size == fleet_size
  // Nobody appears or vanishes.
  claim @indoors.sum() + headcount(@queues) + headcount(@aboard) + @walkers.size == population
  claim every riders in @aboard { riders.size <= seats }
  claim every walker in @walkers { not walker.rider.was_left_behind }
  claim every bus: BusId { @carried_in[bus] <= @aboard[bus].size }
  // Every queue is in the order in which its riders joined it, and the next turn is after them all.
  claim every queue in @queues { is_in_turn(queue) }
  claim every queue in @queues { are_ahead_of(queue, @next_turn) }
  claim every riders in @aboard { are_ahead_of(riders, @next_turn) }
  // No two people who could be in a queue have the same turn, so it settles their order.
  claim every turn: Int {
    holders(@queues, turn) + holders(@aboard, turn) <= if turn < @next_turn { 1 } else { 0 }
  }
  // Between setting out and going indoors, nobody is lost, copied or sent somewhere else.
  claim every method except [set_out, go_indoors] {
    @indoors == old @indoors and every who: Identity {
      copies_traveling(self, who) == copies_traveling(old self, who)
    }
  }
  claim every method except [board, step_back, alight] { @aboard == old @aboard }
  claim every method except [set_out] { @journeys == old @journeys }
  claim every method except [alight] { @carried_in == old @carried_in }
  claim every method except [walk, end_walks] { @walkers == old @walkers }

// What stays the same about a rider, from door to door.
data Identity { id: Int, destination: Stop, set_out: Int }

spec fn Rider.identity(self) -> Identity {
  Identity { id: @id, destination: @destination, set_out: @set_out }
}

spec fn copies_in(riders: [Rider], who: Identity) -> Int {
  riders.count(rider => rider.identity() == who)
}

spec fn copies_traveling(crowd: Crowd, who: Identity) -> Int {
  crowd.queues.sum(riders => copies_in(riders, who))
    + crowd.aboard.sum(riders => copies_in(riders, who))
    + crowd.walkers.count(walker => walker.rider.identity() == who)
}

spec fn is_in_turn(queue: [Rider]) -> Bool {
  every later in 0..queue.size {
    every earlier in 0..later { queue[earlier].turn <= queue[later].turn }
  }
}

spec fn are_ahead_of(riders: [Rider], turn: Int) -> Bool {
  every rider in riders { rider.turn < turn }
}

spec fn holding(riders: [Rider], turn: Int) -> Int { riders.count(rider => rider.turn == turn) }

spec fn holders(groups: [List<Rider>], turn: Int) -> Int {
  groups.sum(riders => holding(riders, turn))
}

spec fn headcount(groups: [List<Rider>]) -> Int { groups.sum(riders => riders.size) }

// Everyone starts indoors.
pub fn Crowd.new() -> Crowd {
  indoors: List<Size> =
    Stop.all.map(stop => stop.neighborhood.people / stop.neighborhood.stops().size)
  if indoors.sum() != population { panic("the neighborhoods add up to the population") }
  Crowd { indoors }
}

pub fn Crowd.queue(self, stop: Stop) -> [Rider] { @queues[Int(stop)] }

// Nobody in any queue has moved, so whoever has joined one is at its back.
spec fn only_joined(before: Crowd, after: Crowd) -> Bool {
  every stop: Stop { after.queue(stop).starts_with(before.queue(stop)) }
}

spec fn others_unchanged(before: Crowd, after: Crowd, changed: Stop) -> Bool {
  every stop: Stop { stop == changed or after.queue(stop) == before.queue(stop) }
}

spec fn other_buses_unchanged(before: Crowd, after: Crowd, changed: BusId) -> Bool {
  every bus: BusId { bus == changed or after.aboard[bus] == before.aboard[bus] }
}

spec fn others_stay_indoors(before: Crowd, after: Crowd, changed: Stop) -> Bool {
  every stop: Stop {
    stop == changed or after.indoors[Int(stop)] == before.indoors[Int(stop)]
  }
}

// These riders are now at the back of the queue, in this order, and no bus there has left them yet.
spec fn have_joined(before: [Rider], after: [Rider], riders: [Rider]) -> Bool {
  after.starts_with(before)
    and after.size == before.size + riders.size
    and every k, rider in riders {
      after[before.size + k].identity() == rider.identity()
        and not after[before.size + k].was_left_behind
    }
}

fn join(edit queue: List<Rider>, edit next_turn: Int, riders: [Rider]) {
  claim have_joined(old queue, queue, riders)
  claim if is_in_turn(old queue) and are_ahead_of(old queue, old next_turn) {
    is_in_turn(queue) and are_ahead_of(queue, next_turn)
  }

  claim every who: Identity {
    copies_in(queue, who) == copies_in(old queue, who) + copies_in(riders, who)
  }

  claim every turn: Int {
    holding(queue, turn)
      == holding(old queue, turn) + if old next_turn <= turn < next_turn { 1 } else { 0 }
  }

  newcomers =
    List.filled_by(riders.size, k => Rider { ..riders[k].moved_on(), turn: next_turn + k })
  proof numbered_from(newcomers, next_turn)
  queue.extend(newcomers)
  next_turn += riders.size
}

// Returns the new rider's id, or none if nobody is indoors there.
pub fn Crowd.set_out(edit self, from: Stop, destination: Stop, now: Int) -> ignorable Int? {
  spec newcomer = Rider { id: old @journeys, destination, set_out: now }
  claim if (old @indoors)[Int(from)] == 0 {
    identical(self, old self) and result is none
  } else {
    have_joined(old @queue(from), @queue(from), [newcomer])
      and @journeys == old @journeys + 1
      and result == newcomer.id
  }

  claim only_joined(old self, self)
  claim others_unchanged(old self, self, from)
  claim others_stay_indoors(old self, self, from)

  if @indoors[Int(from)] == 0 { return none }
  @indoors[Int(from)] -= 1
  join(edit @queues[Int(from)], edit @next_turn, [
    Rider { id: @journeys, destination, set_out: now },
  ])
  @journeys += 1
  @journeys - 1
}

// A bus takes the riders who are going to any of these destinations, from the head of the queue,
// until it's full. Returns how far down the old queue it got.
pub fn Crowd.board(edit self, stop: Stop, bus: BusId, destinations: Set<Stop>) -> ignorable Size {
  spec before = old @queue(stop)
  spec boarding = before[..result].filter(rider => destinations.has(rider.destination))
  spec declining = before[..result].filter(rider => not destinations.has(rider.destination))
  claim result <= before.size
  claim @aboard[bus] == (old @aboard)[bus] + boarding
  claim other_buses_unchanged(old self, self, bus)

  // Riders left by a full bus keep their place.
  claim @queue(stop) == declining + before[result..]
  claim others_unchanged(old self, self, stop)

  // A bus with room never leaves anyone who wants it.
  claim @aboard[bus].size == seats
    or every rider in @queue(stop) { not destinations.has(rider.destination) }

  queue = @queues[Int(stop)]
  edit riders = @aboard[bus]
  spec seated = riders
  var staying = List<Rider>(), reached = 0
  while reached < queue.size and riders.size < seats {
    invariant 0 <= reached <= queue.size and riders.size <= seats
    invariant riders == seated + queue[..reached].filter(it => destinations.has(it.destination))
    invariant staying == queue[..reached].filter(it => not destinations.has(it.destination))
    invariant riders.size + staying.size == seated.size + reached

    rider = queue[reached]
    if destinations.has(rider.destination) { riders.push(rider) } else { staying.push(rider) }
    reached += 1
  }

  // Everyone who was in the queue is now in just one of the two places.
  prove every who: Identity {
    copies_in(riders, who) + copies_in(staying + queue[reached..], who)
      == copies_in(seated, who) + copies_in(queue, who)
  }

  @queues[Int(stop)] = staying + queue[reached..]
  reached
}

// Those who have boarded a bus at this stop get off again, and go back to the places that they had.
pub fn Crowd.step_back(edit self, stop: Stop, bus: BusId) {
  spec boarded = (old @aboard)[bus][(old @carried_in)[bus]..]
  claim @aboard[bus] + boarded == (old @aboard)[bus]
  claim other_buses_unchanged(old self, self, bus)
  claim is_permutation(@queue(stop), old @queue(stop) + boarded)
  claim others_unchanged(old self, self, stop)

  @queues[Int(stop)].extend(@aboard[bus][@carried_in[bus]..])
  @queues[Int(stop)].sort_by(rider => rider.turn)
  @aboard[bus].truncate(@carried_in[bus])
}

// Marks whoever is still waiting for any of these destinations.
pub fn Crowd.mark_left_behind(edit self, stop: Stop, destinations: Set<Stop>) {
  claim @queue(stop).map(rider => rider.id) == (old @queue(stop)).map(rider => rider.id)
  claim every place, rider in old @queue(stop) {
    @queue(stop)[place]
      == if destinations.has(rider.destination) {
        Rider { ..rider, was_left_behind: true }
      } else {
        rider
      }
  }

  claim others_unchanged(old self, self, stop)

  @queues[Int(stop)] = @queue(stop).map(rider => Rider {
    ..rider,
    was_left_behind: rider.was_left_behind or destinations.has(rider.destination),
  })
}

// Everyone gets off, except those who are going to one of the destinations in `staying`.
pub fn Crowd.alight(edit self, stop: Stop, bus: BusId, staying: Set<Stop>) {
  spec before = (old @aboard)[bus]
  spec getting_off = before.filter(rider => not staying.has(rider.destination))
  claim @aboard[bus] == before
    .filter(rider => staying.has(rider.destination))
    .map(rider => Rider { ..rider, was_left_behind: false })
  claim @carried_in[bus] == @aboard[bus].size
  claim every other: BusId {
    other == bus or @carried_in[other] == (old @carried_in)[other]
  }

  claim other_buses_unchanged(old self, self, bus)
  claim have_joined(old @queue(stop), @queue(stop), getting_off)
  claim only_joined(old self, self)
  claim others_unchanged(old self, self, stop)

  kept = @aboard[bus].filter(rider => staying.has(rider.destination))
  leaving = @aboard[bus].filter(rider => not staying.has(rider.destination))
  @carried_in[bus] = kept.size
  @aboard[bus] = kept.map(rider => rider.moved_on())
  join(edit @queues[Int(stop)], edit @next_turn, leaving)
  proof same_riders(@aboard[bus], kept)
}

// Those who have reached their destination go indoors, and are returned.
pub fn Crowd.go_indoors(edit self, stop: Stop) -> List<Rider> {
  claim result == (old @queue(stop)).filter(rider => rider.destination == stop)
  claim others_stay_indoors(old self, self, stop)
  claim @queue(stop) == (old @queue(stop)).filter(rider => rider.destination != stop)
  claim others_unchanged(old self, self, stop)

  arrived = @queue(stop).filter(rider => rider.destination == stop)
  @queues[Int(stop)].retain(rider => rider.destination != stop)
  @indoors[Int(stop)] += arrived.size
  arrived
}

// Those who are going to any of these destinations leave the queue, and walk to another stop.
pub fn Crowd.walk(
  edit self,
  from: Stop,
  to: Stop,
  destinations: Set<Stop>,
  now: Int,
  seconds: Int,
) {
  claim @queue(from) == (old @queue(from)).filter(rider => not destinations.has(rider.destination))
  claim others_unchanged(old self, self, from)
  claim @walkers
    == old @walkers
      + (old @queue(from))
        .filter(rider => destinations.has(rider.destination))
        .map(rider => Walker {
          rider: Rider { ..rider, was_left_behind: false },
          from,
          to,
          started: now,
          ends: now + seconds,
        })

  leaving = @queue(from).filter(rider => destinations.has(rider.destination))
  @queues[Int(from)].retain(rider => not destinations.has(rider.destination))
  @walkers.append(leaving.map(rider => Walker {
    rider: rider.moved_on(),
    from,
    to,
    started: now,
    ends: now + seconds,
  }))

  prove every who: Identity {
    @walkers.count(walker => walker.rider.identity() == who)
      == (old @walkers).count(walker => walker.rider.identity() == who) + copies_in(leaving, who)
  }

  prove every who: Identity {
    copies_in(@queue(from), who) + copies_in(leaving, who) == copies_in(old @queue(from), who)
  }
}

// Walkers who have reached their next stop join its queue.
pub fn Crowd.end_walks(edit self, now: Int) {
  claim only_joined(old self, self)
  claim every it: Walker {
    @walkers.count_of(it) == if it.ends <= now { 0 } else { (old @walkers).count_of(it) }
  }

  claim every stop: Stop {
    every who: Identity {
      copies_in(@queue(stop), who) == expected_at(old self, stop, who, now)
    }
  }

  while @walkers.find_where(walker => walker.ends <= now) is some(index) {
    invariant every who: Identity {
      copies_traveling(self, who) == copies_traveling(old self, who)
    }

    invariant every it: Walker {
      it.ends <= now or @walkers.count_of(it) == (old @walkers).count_of(it)
    }

    invariant every stop: Stop {
      every who: Identity {
        expected_at(self, stop, who, now) == expected_at(old self, stop, who, now)
      }
    }

    walker = @walkers.swap_remove(index)
    join(edit @queues[Int(walker.to)], edit @next_turn, [walker.rider])
  }
}

// How many copies of this rider are in a stop's queue, or have walked there by now.
spec fn expected_at(crowd: Crowd, stop: Stop, who: Identity, now: Int) -> Int {
  copies_in(crowd.queue(stop), who)
    + crowd.walkers.count(it => it.ends <= now and it.to == stop and it.rider.identity() == who)
}
