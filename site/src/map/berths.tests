import shading { vec2 }
import ../looking { berthed }
import ../rules/guide { Guide }
import ../rules/inherited
import ../rules/plan { Plan }
import ../rules/samples { Edit }
import ../rules/town { Town }

// Whether the middle, a side or a corner of one bus is within the other's outline.
fn covers(top: Vehicle, below: Vehicle) -> Bool {
  any along in -2..=2 {
    any across in -1..=1 {
      point = below.at
        + below.heading * (F32(along) * 0.95)
        + below.heading.perpendicular() * (F32(across) * 0.7)
        - top.at
      local = vec2(point.dot(top.heading), point.dot(top.heading.perpendicular()))
      strokes.outside_box(local, vec2(2.1, 0.9), 0.55) < 0
    }
  }
}

// Returns the most buses that were seen at one stop.
fn check_berths(plan: Plan, farthest: F32) -> Int {
  var town = Town(Guide(plan), 1), most = 0
  for _ in 0..30 {
    town.run_until(town.now + 57)
    drawn = berthed(town)
    standing = List.filled_by(60, id => id).filter(id => town.buses[id].is_standing)
    for id in standing {
      stop = town.buses[id].to
      most = max(most, standing.count(other => town.buses[other].to == stop))
      expect (drawn[id].at - stop.at()).length() < farthest
      expect standing.all(other => other == id or not covers(drawn[id], drawn[other]))
    }
  }

  most
}

test "buses at one stop stand near it and clear of each other, even thirty of them" {
  expect check_berths(inherited.plan(), farthest: 15) >= 4
  expect check_berths(samples.beach_shuttle(), farthest: 22) >= 30
}

test "no standing bus hides another, under any plan" (changes: List<Edit>) {
  set_time_limit(2m)
  expect check_berths(samples.edited(changes), farthest: 30) >= 1
}
