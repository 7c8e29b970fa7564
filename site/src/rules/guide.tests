import ./plan { Color }
import ./samples { Edit }

fn colors_taken(guide: Guide, at: Stop, destination: Stop) -> List<Color> {
  services.all(guide.plan)
    .filter(service => guide.advice(at, destination).boards(service))
    .map(service => service.color)
}

test "a line's buses are spread over its round trip" {
  line = samples.plan_of([(:red, 60, [:pear_lane, :beehives])]).lines[:red]
  expect services.round_trip_seconds(line) == 2 * (60 + 156 + 90)
  expect services.headway_seconds(line) == 10
  expect services.frequency(line) == 352_941
}

test "adding buses to the express takes the local out of the set" {
  expect colors_taken(Guide(samples.corridor(5, 3)), :cider_press, :exchange) == [:red, :orange]
  expect colors_taken(Guide(samples.corridor(5, 20)), :cider_press, :exchange) == [:orange]
}

test "the set depends on the destination" {
  guide = Guide(samples.corridor(20, 20))
  expect colors_taken(guide, :cider_press, :market) == [:red]
  expect colors_taken(guide, :cider_press, :exchange) == [:orange]
}

test "riders walk to a stop that has buses, and get off where the rest is a walk" {
  guide = Guide(samples.corridor(20, 20))
  red = Service { color: :red, is_outbound: true }
  expect guide.advice(:pear_lane, :boathouse).walk_to == :cider_press
  expect guide.advice(:cathedral, :boathouse).stays_on(red)
  expect not guide.advice(:market, :boathouse).stays_on(red)
  expect guide.advice(:market, :boathouse).walk_to == :boathouse
}

// The onward time of a service, by trying every stop where one could get off.
fn plain_onward(guide: Guide, service: Service, at: Stop, destination: Stop) -> Int? {
  calls = service.calls(guide.plan)
  start = try calls.find(at)
  var times = List<Int>(), ride = 0
  for hop in streets.along(calls[start..]) {
    ride += 60 + streets.driving_seconds(hop.from, hop.to)
    times.push(ride + guide.advice(hop.to, destination).seconds)
  }

  times.min()
}

// The best expected time, by trying every set of the offers and every walk.
fn plain_seconds(guide: Guide, at: Stop, destination: Stop) -> Int? {
  if at == destination { return 0 }
  var times = streets.neighbors(at)
    .map(next => streets.walking_seconds(at, next) + guide.advice(next, destination).seconds)
  var sets: List<(Int, Int)> = [(0, 3_600_000)]
  for service in services.all(guide.plan) {
    onward = plain_onward(guide, service, at, destination) else continue
    frequency = services.frequency(guide.plan.lines[service.color])
    larger = sets.map(((often, time)) => (often + frequency, time + frequency * onward))
    times.extend(larger.map(((often, time)) => time.ceil_div(often)))
    sets.append(larger)
  }

  times.min()
}

test "each stop's time is the best of all sets of lines and all walks" (
  changes: List<Edit>,
  destination: Stop,
) {
  guide = Guide(samples.edited(changes))
  for at in Stop.all {
    expect guide.advice(at, destination).seconds == plain_seconds(guide, at, destination)
  }
}

// Whether an onward time beats waiting for the services that are quicker.
fn plain_is_worth_boarding(guide: Guide, onward: Int, at: Stop, destination: Stop) -> Bool {
  var often = 0, time = 3_600_000
  for service in services.all(guide.plan) {
    other = plain_onward(guide, service, at, destination) else continue
    if other >= onward { continue }
    frequency = services.frequency(guide.plan.lines[service.color])
    (often, time) = (often + frequency, time + frequency * other)
  }

  onward * often < time
}

fn check_advice(guide: Guide, at: Stop, destination: Stop) {
  advice = guide.advice(at, destination)
  if advice.walk_to is some(next) {
    expect streets.neighbors(at).has(next)
    expect advice.seconds
      == streets.walking_seconds(at, next) + guide.advice(next, destination).seconds
  }

  for service in services.all(guide.plan) {
    offers = advice.choice.offers.filter(offer => offer.service == service)
    if at != destination and plain_onward(guide, service, at, destination) is some(onward) {
      frequency = services.frequency(guide.plan.lines[service.color])
      expect offers == [Offer { service, frequency, onward }]
      expect advice.boards(service)
        == (advice.walk_to is none and plain_is_worth_boarding(guide, onward, at, destination))
      expect advice.stays_on(service) == (onward <= advice.seconds)
    } else {
      expect offers.is_empty() and not advice.boards(service) and not advice.stays_on(service)
    }
  }
}

test "each offer, and who takes it, agrees with trying every stop where one could get off" (
  changes: List<Edit>,
) {
  guide = Guide(samples.edited(changes))
  for destination in Stop.all {
    for at in Stop.all { check_advice(guide, at, destination) }
  }
}

test "a ride ends at a stop from which the rest takes just the time that was offered" (
  changes: List<Edit>,
  destination: Stop,
) {
  guide = Guide(samples.edited(changes))
  for at in Stop.all {
    for offer in guide.advice(at, destination).choice.set() {
      calls = guide.ride(offer.service, at, destination)
      riding = streets.along(calls).sum(hop => 60 + streets.driving_seconds(hop.from, hop.to))
      expect calls[0] == at
      expect riding + guide.advice(calls[calls.size - 1], destination).seconds == offer.onward
    }
  }
}
