expect Stop.all.size == stop_count

test "a path takes the bridge, and passes the stops between" {
  expect path_through([:cathedral, :exchange]) == [:cathedral, :market, :bridgefoot, :exchange]
  expect path_through([:boathouse, :tannery]).size == 4
  expect path_through([]).is_empty()
}

test "times follow from a street's length" {
  // Pavilion is 17 units north of Pier, but no street joins them.
  expect meters(:pavilion, :pier) > 2 * 17 * 55
  expect meters(:pear_lane, :beehives) == 19 * 55
  expect driving_seconds(:pear_lane, :beehives) == 156
  expect walking_seconds(:pear_lane, :beehives) == 836
}

// A line is drawn once for both of its directions, so they have to agree.
test "the way between any two stops is along streets, and is the same in both directions" {
  for from in Stop.all {
    for to in Stop.all {
      path = path_through([from, to])
      expect along(path).all(street => neighbors(street.from).has(street.to))
      expect path_through([to, from]) == path.reversed()
    }
  }
}
