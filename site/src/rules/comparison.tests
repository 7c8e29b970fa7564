import ./city { Stop }
import ./day { Trip }
import ./inherited
import ./outcomes { Fate, Start }
import ./samples { tried }

fn outcome(from: Stop, fate: Fate) -> Outcome {
  Outcome { start: Start { trip: Trip { from, to: :pier }, time: 0 }, fate }
}

test "a neighborhood's change is over the trips from it that arrived under both plans" {
  trips: List<(Stop, Fate, Fate)> = [
    (:market, :arrived(20 * 60), :arrived(15 * 60)),
    (:cathedral, :arrived(10 * 60), :arrived(11 * 60)),
    (:market, :arrived(600), :unfinished(90_000)),
    (:heath, :unfinished(90_000), :arrived(600)),
    (:heath, :arrived(600), :skipped),
    (:mint, :arrived(600), :arrived(660)),
  ]
  (before, after) = (trips.map(it => outcome(it.0, it.1)), trips.map(it => outcome(it.0, it.2)))
  expect Change(:old_town, after, before).average() == -120.0
  expect Change(:exchange, after, before).average() == 60.0
  expect [Neighborhood.larkrise, :strand].all(from => Change(from, after, before).average() is none)
}

fn times(seconds: [Int]) -> Times { Times.of(seconds) else panic("there are some") }

test "averages 29 seconds apart are too close to tell, and 30 apart are not" {
  verdicts = [570, 571, 600, 629, 630].map(it => verdict(times([it]), times([500, 700])))
  expect verdicts == [Verdict.better, :too_close, :too_close, :too_close, :worse]
  expect verdict(times([629, 630, 630]), times([600])) == :too_close
  expect verdict(times([630, 630, 631]), times([600, 600, 601])) == :worse
}

test "six buses from Green to Orange cost minutes, and College Hill more than Eel Island" {
  set_time_limit(2m)
  (after, before) =
    (tried(samples.more_orange(), :fair).outcomes(), tried(inherited.plan(), :fair).outcomes())
  expect after.size == 33_800 and after.map(it => it.start) == before.map(it => it.start)

  [slower, usual] = [after, before].map(all => times(all.filter_map(it => it.fate.seconds())))
    else panic("there are two")
  expect verdict(slower, usual) == :worse and 180.0 <= slower.average() - usual.average() <= 420.0

  changes = Neighborhood.all.map(from => Change(from, after, before))
  expect changes.sum(it => it.trips) == 33_800
    and changes.sum(it => it.seconds) == slower.total - usual.total
  (some(college), some(island)) = (
    Change(:college_hill, after, before).average(),
    Change(:eel_island, after, before).average(),
  ) else panic("trips from both arrived")
  expect college > max(island, 0.0)
}
