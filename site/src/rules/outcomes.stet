// What became of a trial's trips, and the figures that sum them up.
import ./day { Trip }

// An unfinished journey has its time so far.
pub type Fate = arrived(seconds: Int) | unfinished(seconds: Int) | skipped

// A trip that's offered at this time.
pub data Start { trip: Trip, time: Int }

pub data Outcome { start: Start, fate: Fate }

pub fn Fate.seconds(self) -> Int? {
  match self {
    :arrived(seconds) | :unfinished(seconds) => seconds
    :skipped => none
  }
}

// The times of some journeys, in seconds. At least 95% of them end within `most_within`.
pub data Times { count: Int, total: Int, most_within: Int, longest: Int } where count >= 1

pub fn Times.of(seconds: [Int]) -> Times? {
  claim (result is none) == seconds.is_empty()
  claim if result is some(times) {
    times.count == seconds.size
      and times.total == seconds.sum()
      and seconds.has(times.longest)
      and every it in seconds { it <= times.longest }
  }

  // At least 95% end within it, and no shorter time would do.
  claim if result is some(times) {
    seconds.count(it => it <= times.most_within) * 100 >= seconds.size * 95
      and seconds.count(it => it < times.most_within) * 100 < seconds.size * 95
  }

  ranked = seconds.sorted()
  longest = try ranked.last()
  Times {
    count: seconds.size,
    total: seconds.sum(),
    most_within: ranked[(ranked.size * 95).ceil_div(100) - 1],
    longest,
  }
}

pub fn Times.average(self) -> F64 { F64(@total) / F64(@count) }

// There are no `times` if every trip was skipped.
pub data Figures { arrived: Int, unfinished: Int, skipped: Int, times: Times? }

pub fn Figures.new(outcomes: [Outcome]) -> Figures {
  // Every trip is counted once, and only those that were skipped have no time.
  claim result.arrived + result.unfinished + result.skipped == outcomes.size
  claim (result.times?.count else 0) == result.arrived + result.unfinished

  Figures {
    arrived: outcomes.count(it => it.fate is :arrived(_)),
    unfinished: outcomes.count(it => it.fate is :unfinished(_)),
    skipped: outcomes.count(it => it.fate is :skipped),
    times: Times.of(outcomes.filter_map(it => it.fate.seconds())),
  }
}
