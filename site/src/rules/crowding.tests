import ./day { Trip, hour }
import ./guide { Guide }
import ./inherited
import ./plan { Color }
import ./samples
import ./town { Town }

fn place(color: Color, is_outbound: Bool, stop: Stop) -> Place {
  Place { service: Service { color, is_outbound }, stop }
}

// A full bus leaves these riders.
fn leaving(at: Place, passed: List<Int>) -> Departure {
  Departure { service: at.service, stop: at.stop, riders: 30, passed }
}

fn step(edit town: Town, edit crowding: Crowding, trips: [Trip]) {
  town.step_with(trips)
  for departure in town.news.departures { crowding.record(departure, town.now) }
}

// Runs until a bus has just pulled in here.
fn wait_for_a_bus(edit town: Town, edit crowding: Crowding, at: Place) {
  loop {
    step(edit town, edit crowding, [])
    if town.buses.any(
      it => it.is_standing
        and it.started == town.now
        and it.service == at.service
        and it.to == at.stop
    ) {
      return
    }
  }
}

test "a full bus that leaves five, and then one that leaves two of them, make seven passes" {
  plan = samples.plan_of([
    (:red, 6, [:cathedral, :market, :gasworks]),
    (:blue, 2, [:market, :dunes]),
    (:white, 52, [:windmill, :quarry]),
  ])
  (cathedral, market) = (place(:red, true, :cathedral), place(:red, true, :market))
  var town = Town(Guide(plan), 1), crowding = Crowding()
  wait_for_a_bus(edit town, edit crowding, cathedral)
  step(edit town, edit crowding, List.filled(30, Trip { from: :cathedral, to: :gasworks }))
  wait_for_a_bus(edit town, edit crowding, market)
  step(
    edit town,
    edit crowding,
    List.filled(5, Trip { from: :market, to: :gasworks })
      + List.filled(3, Trip { from: :market, to: :dunes }),
  )
  while town.buses.any(it => it.is_standing and it.service == market.service and it.to == :market) {
    step(edit town, edit crowding, [])
  }

  expect town.crowd.queue(:market).size == 8 and crowding.left_behind.size == 5
  step(edit town, edit crowding, List.filled(27, Trip { from: :cathedral, to: :gasworks }))
  for _ in 0..1200 { step(edit town, edit crowding, []) }
  expect crowding.hotspots(plan) == [Hotspot { place: market, passes: 7, worst_hour: 16 }]
  expect crowding.left_behind.size == 5

  // The five are riders 30 to 34.
  crowding.record(leaving(place(:blue, false, :dunes), [34]), 18 * hour)
  expect crowding.left_behind.size == 5 and crowding.hotspots(plan).map(it => it.passes) == [7, 1]
}

test "places that tie go by line, then outbound first, then along the run" {
  in_order = [
    place(:violet, false, :market),
    place(:red, true, :mint),
    place(:red, false, :mint),
    place(:red, false, :cathedral),
    place(:orange, true, :pear_lane),
    place(:blue, true, :waterworks),
  ]
  var crowding = Crowding()
  for at in in_order.reversed() { crowding.record(leaving(at, [1]), 17 * hour) }
  crowding.record(leaving(in_order[0], [1]), 18 * hour)
  expect crowding.hotspots(inherited.plan()).map(it => it.place) == in_order[..5]
}

test "the worst hour goes by the clock, is the earliest of a tie, and isn't added to the next day's" {
  market = place(:red, true, :market)
  var crowding = Crowding()
  crowding.record(leaving(market, [1, 2]), 18 * hour - 3)
  crowding.record(leaving(market, [1, 2]), 18 * hour)
  crowding.record(leaving(market, [1]), 19 * hour - 3)
  crowding.record(leaving(market, [3, 4, 5]), (24 + 17) * hour)
  expect crowding.hotspots(inherited.plan())
    == [Hotspot { place: market, passes: 8, worst_hour: 18 }]
}

test "an hour's load is the share of all its buses' seats, and no bus differs from an empty one" {
  market = place(:red, true, :market)
  var crowding = Crowding()
  for (riders, time) in [(30, 17), (10, 17), (0, 18)] {
    crowding.record(Departure { ..leaving(market, []), riders }, time * hour)
  }

  expect [17, 18, 19].map(it => crowding.at(market, it).percent()) == [some(67), some(0), none]
  expect crowding.at(place(:red, false, :market), 17).percent() is none
  expect crowding.hotspots(inherited.plan()).is_empty()
}

expect [1, 299].map(riders => Count { buses: 10, riders }.percent()) == [some(1), some(99)]
