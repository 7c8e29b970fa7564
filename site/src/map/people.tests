import ../rules/streets
import ./land

test "a long queue stands on dry land, clear of the middle of every street" {
  for stop in Stop.all {
    for place in forecourts.at(stop).places(60) {
      expect land.from_shore(place) > 0
      expect streets.all.all(
        street => strokes.distance(place, street.from.at(), street.to.at()) > 1.2
      )
    }
  }
}

test "a figure goes from the queue into the bus, and at the end of the ride goes indoors" {
  var crowd = Crowd(), figures = People()
  buses = List.filled(60, Stop.market.at())
  crowd.set_out(:market, :pier, 0)
  figures.follow(crowd, buses, 0.0, 2)
  expect (figures.dots(1)[1].from - forecourts.at(:market).places(1)[0]).length() < 0.01

  crowd.board(:market, 0, Set.of([Stop.pier]))
  for _ in 0..4 { figures.follow(crowd, buses, 0.0, 1) }
  expect figures.dots(1).is_empty()

  crowd.alight(:pier, 0, staying: Set())
  _ = crowd.go_indoors(:pier)
  figures.follow(crowd, buses, 0.0, 0.1)
  expect figures.dots(1).size == 2
  for _ in 0..20 { figures.follow(crowd, buses, 0.0, 1) }
  expect figures.dots(1).is_empty()
}

test "a walker is beside the street, about as far along as their time says" {
  walker = Walker {
    rider: Rider { id: 5, destination: :pier, set_out: 0 },
    from: :pear_lane,
    to: :beehives,
    started: 100,
    ends: 900,
  }

  at = on_sidewalk(walker, 300.0)
  expect 1 < (at.x - 10).abs() < 2 and 55 < at.y < 58.5
}
