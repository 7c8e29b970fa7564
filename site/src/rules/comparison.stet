// How one plan's trial differs from another's, on the same trips.
import ./city { Neighborhood }
import ./outcomes { Outcome, Times }

// Traffic varies, so averages that are nearer than this say nothing about the plans.
pub const telling_seconds = 30

pub type Verdict = better | worse | too_close

// It's worked out in whole numbers, so that rounding can't tip it.
pub fn verdict(tried: Times, rival: Times) -> Verdict {
  // These are the two averages, each multiplied by both counts.
  spec ours = tried.total * rival.count
  spec theirs = rival.total * tried.count
  claim (result == :better) == (ours + 30 * tried.count * rival.count <= theirs)
  claim (result == :worse) == (ours >= theirs + 30 * tried.count * rival.count)

  gap = tried.total * rival.count - rival.total * tried.count
  if gap.abs() < telling_seconds * tried.count * rival.count { return :too_close }
  if gap < 0 { :better } else { :worse }
}

// The `trips` from a neighborhood that arrived under both plans took this many `seconds` longer in
// all under the one that was tried.
pub data Change { from: Neighborhood, trips: Int, seconds: Int }

pub fn Change.new(from: Neighborhood, tried: [Outcome], rival: [Outcome]) -> Change {
  require tried.size == rival.size

  // A plan never differs from itself.
  claim if tried == rival { result.seconds == 0 }

  var trips = 0, seconds = 0
  for k, outcome in tried {
    if outcome.start.trip.from.neighborhood != from { continue }
    (:arrived(after), :arrived(before)) = (outcome.fate, rival[k].fate) else continue
    trips += 1
    seconds += after - before
  }

  Change { from, trips, seconds }
}

pub fn Change.average(self) -> F64? {
  if @trips == 0 { none } else { F64(@seconds) / F64(@trips) }
}
