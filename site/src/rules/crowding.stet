// Where and when a trial's buses were full, and whom they left.
import ./city { Stop }
import ./crowd { seats }
import ./day
import ./plan { Plan }
import ./services { Service }
import ./town { Departure }

const most_hotspots = 5

pub data Place { service: Service, stop: Stop }

// The places that buses leave from, along the run. None leaves its last call in that direction.
pub fn places_on(service: Service, plan: Plan) -> List<Place> {
  calls = service.calls(plan)
  calls[..max(calls.size - 1, 0)].map(stop => Place { service, stop })
}

// The buses that left a place in one hour, their riders, and the passes that they made.
pub data Count { buses: Int = 0, riders: Int = 0, passes: Int = 0 }

// The share of seats taken, which is none if no bus left. It's only 0 if every bus was empty, and
// only 100 if every one was full.
pub fn Count.percent(self) -> Int? {
  claim (result is none) == (@buses <= 0)
  claim if @buses > 0 and 0 <= @riders <= @buses * seats {
    (result == 0) == (@riders == 0) and (result == 100) == (@riders == @buses * seats)
  }

  offered = @buses * seats
  if offered <= 0 { return none }
  nearest = (@riders * 200 + offered) / (offered * 2)
  if 0 < @riders < offered { nearest.clamp(1, 99) } else { nearest }
}

// Hours are counted from the first midnight, so the same hour of another day is a different one.
// `left_behind` has the ids of the riders who've been passed.
pub type Crowding {
  counts: Map<(Place, Int), Count> = Map(),
  pub readonly left_behind: Set<Int> = Set(),
  pub readonly last_hour: Size = 0,
}

pub fn Crowding.new() -> Crowding { Crowding {} }

pub fn Crowding.at(self, place: Place, hour: Int) -> Count {
  @counts.get((place, hour)) else Count {}
}

pub fn Crowding.record(edit self, departure: Departure, time: Size) {
  spec here = Place { service: departure.service, stop: departure.stop }
  claim every at: Place {
    every hour: Int {
      before = (old self).at(at, hour)
      @at(at, hour)
        == if at == here and hour == time / day.hour {
          Count {
            buses: before.buses + 1,
            riders: before.riders + departure.riders,
            passes: before.passes + departure.passed.size,
          }
        } else {
          before
        }
    }
  }

  // A journey is left behind once, however often it's passed.
  claim every id: Int {
    @left_behind.has(id) == ((old @left_behind).has(id) or departure.passed.has(id))
  }

  (place, hour) = (Place { service: departure.service, stop: departure.stop }, time / day.hour)
  edit count = @counts.get_or_insert((place, hour), Count {})
  count.buses += 1
  count.riders += departure.riders
  count.passes += departure.passed.size
  for id in departure.passed { @left_behind.add(id) }
  @last_hour = max(@last_hour, hour)
}

pub data Hotspot { place: Place, passes: Int, worst_hour: Int }

fn Crowding.hotspot(self, place: Place) -> Hotspot {
  claim every hour in 0..=@last_hour {
    worst = @at(place, result.worst_hour).passes
    if hour < result.worst_hour {
      @at(place, hour).passes < worst
    } else {
      @at(place, hour).passes <= worst
    }
  }

  var passes = 0, worst_hour = 0
  for hour in 0..=@last_hour {
    passes += @at(place, hour).passes
    if @at(place, hour).passes > @at(place, worst_hour).passes { worst_hour = hour }
  }

  Hotspot { place, passes, worst_hour }
}

// The places with most passes. The sort is stable, so ties stay in the order of the lines and runs.
pub fn Crowding.hotspots(self, plan: Plan) -> List<Hotspot> {
  places = services.all(plan).flat_map(service => places_on(service, plan))
  worst_of(places.map(place => @hotspot(place)))
}

fn worst_of(all: [Hotspot]) -> List<Hotspot> {
  claim result.size == min(all.count(it => it.passes > 0), 5)
  claim every it in result { all.has(it) and it.passes > 0 }
  claim every k in 1..result.size { result[k - 1].passes >= result[k].passes }

  // No place is left off the list for one that had fewer passes.
  claim every it in all {
    result.has(it) or every listed in result { listed.passes >= it.passes }
  }

  ranked = all.filter(it => it.passes > 0).sorted_by(it => -it.passes)
  ranked[..min(ranked.size, most_hotspots)]
}
