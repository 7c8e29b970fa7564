import ./day
import ./guide { Guide }
import ./inherited

test "the report accounts for everyone who's out, and for every seat" {
  plan = inherited.plan()
  var town = Town(Guide(plan), 1)
  town.run_until(18 * day.hour)
  report = Report(town)
  expect report.waiting() + report.riding + report.walking == 17_200 - town.crowd.indoors.sum()
  expect 0 < report.left_behind() < report.waiting()
  expect report.queue(:market).waiting == town.crowd.queue(:market).size

  // Each line's percentage is rounded down, which can hide up to 3 of its riders.
  seated = plan.colors().sum(color => report.load(color).percent * plan.buses(color) * 30) / 100
  expect 0 <= report.riding - seated <= 21
  expect report.loads.sum(load => load.full_buses) == town.crowd.aboard.count(it => it.size == 30)
  expect report.load(:pink) == Load { percent: 0, full_buses: 0 }
}
