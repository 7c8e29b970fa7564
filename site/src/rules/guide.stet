// What riders know: for each stop and destination, which lines to take, or whether to walk.
//
// A line's onward time depends on the choices at the stops further along, so each destination's
// advice is worked out again and again, until no stop's time improves. The result is Spiess and
// Florian's optimal strategy.
import ./choice { Choice, Offer, is_worth_boarding }
import ./city { Stop, stop_count }
import ./plan { Plan }
import ./services { Service }
import ./streets

// `seconds` is the expected time to the destination. `walk_to` is set if walking to a neighboring
// stop is quicker than waiting here.
pub type Advice {
  pub readonly choice: Choice,
  pub readonly walk_to: Stop?,
  pub readonly seconds: Int,
}
  claim if @walk_to is none { @choice.takes(@seconds) } else { @choice.takes_longer_than(@seconds) }

pub fn Advice.boards(self, service: Service) -> Bool {
  spec is_in_the_set = any offer in @choice.offers {
    offer.service == service and is_worth_boarding(offer, @choice.offers)
  }

  claim result == (is_in_the_set and @walk_to is none)

  // Nobody boards a bus that they'd get off if they were already on it.
  claim if result { @stays_on(service) }

  @walk_to is none and @choice.set().any(offer => offer.service == service)
}

// Someone who's already aboard has no wait, so they stay unless getting off is quicker.
pub fn Advice.stays_on(self, service: Service) -> Bool {
  spec rides = @choice.offers.filter(offer => offer.service == service)
  claim result == any ride in rides { ride.onward <= @seconds }

  // Nobody is carried on who would save as much as a second by getting off to wait here.
  claim if result {
    any ride in rides { @choice.takes_longer_than(ride.onward - 1) }
  }

  @choice.offers.any(offer => offer.service == service and offer.onward <= @seconds)
}

// The expected time for someone who comes in on this service, and stays on if that's best.
pub fn Advice.seconds_aboard(self, service: Service) -> Int {
  ride = @choice.offers.first_where(offer => offer.service == service) else return @seconds
  min(ride.onward, @seconds)
}

pub type Guide { pub readonly plan: Plan, by_destination: List<List<Advice>> }
  claim @by_destination.size == stop_count
  claim every advice in @by_destination { advice.size == stop_count }

pub fn Guide.new(plan: Plan) -> Guide {
  claim identical(result.plan, plan)

  runs = services.all(plan).map(service => Run {
    service,
    calls: service.calls(plan),
    frequency: services.frequency(plan.lines[service.color]),
  })

  Guide { plan, by_destination: Stop.all.map(destination => advice_toward(destination, runs)) }
}

pub fn Guide.advice(self, at: Stop, destination: Stop) -> read Advice {
  claim never panics

  @by_destination[Int(destination)][Int(at)]
}

// The calls of a ride on this service, from where a rider boards it to where they get off.
pub fn Guide.ride(self, service: Service, from: Stop, destination: Stop) -> List<Stop> {
  calls = service.calls(@plan)
  first = calls.find(from) else panic("riders only board where a line calls")
  var last = first + 1
  while @advice(calls[last], destination).stays_on(service) { last += 1 }
  calls[first..=last]
}

data Run { service: Service, calls: List<Stop>, frequency: choice.Frequency }

// It starts from the times on foot, which a bus can only improve, so the loop ends.
fn advice_toward(destination: Stop, runs: [Run]) -> List<Advice> {
  claim result.size == stop_count

  var remaining = Stop.all.map(stop => streets.walking_seconds(stop, destination))
  loop {
    offers = offers_at_each_stop(runs, remaining)
    advice = Stop.all.map(stop => advise(stop, destination, offers[Int(stop)], remaining))
    improved = advice.map(it => it.seconds)
    if improved == remaining { return advice }
    remaining = improved
  }
}

// Works back from the end of each run. At every call, a rider either gets off or stays on.
fn offers_at_each_stop(runs: [Run], remaining: [Int]) -> List<List<Offer>> {
  var offers = List.filled(stop_count, List<Offer>())
  for run in runs {
    var onward = Int.max_value()
    for call in reverse 1..run.calls.size {
      (stop, next) = (run.calls[call - 1], run.calls[call])
      onward = services.hop_seconds(stop, next) + min(remaining[Int(next)], onward)
      offers[Int(stop)].push(Offer { service: run.service, frequency: run.frequency, onward })
    }
  }

  offers
}

fn advise(stop: Stop, destination: Stop, offers: [Offer], remaining: [Int]) -> Advice {
  claim if stop == destination {
    result.seconds == 0 and result.walk_to is none and result.choice.offers.is_empty()
  } else {
    is_permutation(result.choice.offers, offers)
  }

  if stop == destination {
    return Advice { choice: Choice.among([]), walk_to: none, seconds: 0 }
  }

  choice = Choice.among(offers)
  var seconds = choice.expected() else Int.max_value()
  var walk_to: Stop? = none
  for neighbor in streets.neighbors(stop) {
    on_foot = streets.walking_seconds(stop, neighbor) + remaining[Int(neighbor)]
    if on_foot < seconds { (walk_to, seconds) = (neighbor, on_foot) }
  }

  Advice { choice, walk_to, seconds }
}
