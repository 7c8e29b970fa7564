fn ids(riders: [Rider]) -> List<Int> { riders.map(rider => rider.id) }

// Even ids are going to the Pier, and odd ones to the Heath.
fn queue_at_market(length: Int) -> Crowd {
  var crowd = Crowd()
  for id in 0..length {
    crowd.set_out(:market, if id % 2 == 0 { :pier } else { :heath }, 0)
  }

  crowd
}

test "riders left by a full bus are ahead of anyone who comes later" {
  var crowd = queue_at_market(64)
  crowd.board(:market, 0, Set.of([Stop.pier]))
  expect crowd.aboard[0].size == 30
  expect ids(crowd.queue(:market)[28..]) == [57, 59, 60, 61, 62, 63]

  crowd.set_out(:market, :pier, 1)
  crowd.board(:market, 1, Set.of([Stop.pier]))
  expect ids(crowd.aboard[1]) == [60, 62, 64]
}

test "only those who wanted the bus count as left behind" {
  var crowd = queue_at_market(64)
  crowd.board(:market, 0, Set.of([Stop.pier]))
  crowd.mark_left_behind(:market, Set.of([Stop.pier]))
  expect ids(crowd.queue(:market).filter(rider => rider.was_left_behind)) == [60, 62]
}

test "a rider gets off, walks the rest of the way and goes indoors" {
  var crowd = queue_at_market(2)
  crowd.board(:market, 7, Set.of([Stop.pier, Stop.heath]))
  crowd.alight(:lido, 7, staying: Set.of([Stop.heath]))
  expect ids(crowd.aboard[7]) == [1] and crowd.go_indoors(:lido).is_empty()

  crowd.walk(:lido, :pier, Set.of([Stop.pier]), now: 100, seconds: 50)
  crowd.end_walks(149)
  expect crowd.walkers.size == 1
  crowd.end_walks(150)
  expect ids(crowd.go_indoors(:pier)) == [0]
  expect crowd.indoors[Int(Stop.pier)] == 301 and crowd.indoors[Int(Stop.market)] == 498
}

test "nobody sets out from a stop where nobody is left" {
  expect queue_at_market(510).queue(:market).size == 500
}

test "the mark of being left behind stays at the stop where it was earned" {
  var crowd = queue_at_market(2)
  crowd.mark_left_behind(:market, Set.of([Stop.pier, Stop.heath]))
  crowd.board(:market, 0, Set.of([Stop.pier]))
  crowd.alight(:cathedral, 0, staying: Set())
  crowd.walk(:market, :cathedral, Set.of([Stop.heath]), now: 0, seconds: 50)
  expect crowd.walkers.map(walker => walker.rider.was_left_behind) == [false]

  crowd.end_walks(50)
  expect crowd.queue(:cathedral).map(rider => rider.was_left_behind) == [false, false]
}

test "riders who step back from two buses are each where they were, and those carried in stay on" {
  var crowd = Crowd()
  crowd.set_out(:cathedral, :pier, 0)
  crowd.board(:cathedral, 0, Set.of([Stop.pier]))
  crowd.alight(:market, 0, staying: Set.of([Stop.pier]))
  for destination in [Stop.mint, :pier, :heath, :mint, :heath, :pier] {
    crowd.set_out(:market, destination, 0)
  }

  crowd.board(:market, 0, Set.of([Stop.pier]))
  crowd.board(:market, 1, Set.of([Stop.heath]))
  crowd.set_out(:market, :mint, 1)
  crowd.step_back(:market, 0)
  expect ids(crowd.queue(:market)) == [1, 2, 4, 6, 7] and ids(crowd.aboard[0]) == [0]
  crowd.step_back(:market, 1)
  expect ids(crowd.queue(:market)) == [1, 2, 3, 4, 5, 6, 7] and crowd.aboard[1].is_empty()
}

test "those who get off join the back in their seats' order, and other buses are left alone" {
  var crowd = queue_at_market(36)
  for bus in [3, 4] { crowd.board(:market, bus, Set.of([Stop.pier, Stop.heath])) }
  crowd.set_out(:lido, :mint, 5)
  crowd.alight(:lido, 4, staying: Set.of([Stop.heath]))
  expect crowd.queue(:lido).map(rider => (rider.id, rider.destination, rider.set_out))
    == [(36, :mint, 5), (30, :pier, 0), (32, :pier, 0), (34, :pier, 0)]
  expect ids(crowd.aboard[4]) == [31, 33, 35]
    and ids(crowd.aboard[3]) == List.filled_by(30, id => id)
}
