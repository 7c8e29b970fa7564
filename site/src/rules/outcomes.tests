fn figures_of(fates: [Fate]) -> Figures {
  start = Start { trip: Trip { from: :market, to: :pier }, time: 0 }
  Figures(fates.map(fate => Outcome { start, fate }))
}

test "twenty journeys of 1 to 20 minutes average 10.5, and a skipped trip has no time" {
  figures = figures_of(List.filled_by(20, k => Fate.arrived((20 - k) * 60)) + [Fate.skipped])
  expect (figures.arrived, figures.unfinished, figures.skipped) == (20, 0, 1)
  times = figures.times else panic("twenty have times")
  expect times.average() == 10.5 * 60.0
    and times.most_within == 19 * 60
    and times.longest == 20 * 60
}

test "an unfinished journey counts with its time so far" {
  expect figures_of([:unfinished(900), :arrived(100), :skipped, :skipped]) == Figures {
    arrived: 1,
    unfinished: 1,
    skipped: 2,
    times: Times { count: 2, total: 1000, most_within: 900, longest: 900 },
  }
}

expect figures_of([:skipped]).times is none

test "no shorter time has 95% of the journeys within it" (times: List<u8>, copies: u8) {
  seconds = times.flat_map(it => List.filled_by(Int(copies) % 9 + 1, k => Int(it) + k))
  enough = seconds.filter(limit => seconds.count(it => it <= limit) * 100 >= seconds.size * 95)
  expect Times.of(seconds)?.most_within == enough.min()
}
