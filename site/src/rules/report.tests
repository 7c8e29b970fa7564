import ./day
import ./guide { Guide }
import ./inherited

test "the report accounts for everyone who's out, and for every seat" {
  plan = inherited.plan()
  var town = Town(Guide(plan), 1)
  town.run_until(18 * day.hour)
  report = Report(town)
  expect report.waiting() + report.riding + report.walking == 17_200 - town.crowd.indoors.sum()
  expect 0 < report.left_behind() < report.waiting()
  expect report.queue(:market).waiting == town.crowd.queue(:market).size

  // Each line's percentage is rounded down, which can hide up to 3 of its riders.
  seated = plan.colors().sum(color => report.load(color).percent * plan.buses(color) * 30) / 100
  expect 0 <= report.riding - seated <= 21
  expect report.loads.sum(load => load.full_buses) == town.crowd.aboard.count(it => it.size == 30)
  expect report.load(:pink) == Load { percent: 0, full_buses: 0 }
}

test "each stop's queue and each line's load are counted from the town" (minutes: u8) {
  plan = inherited.plan()
  var town = Town(Guide(plan), 1)
  town.run_until(17 * day.hour + Int(minutes) % 60 * 60)
  report = Report(town)
  for stop in Stop.all {
    queue = town.crowd.queue(stop)
    expect report.queue(stop)
      == Queue { waiting: queue.size, left_behind: queue.count(it => it.was_left_behind) }
  }

  for color in plan.colors() {
    var riders = 0, full_buses = 0
    for id, it in town.buses {
      if it.service.color != color { continue }
      riders += town.crowd.aboard[id].size
      if town.crowd.aboard[id].size == 30 { full_buses += 1 }
    }

    expect report.load(color)
      == Load { percent: riders * 100 / (plan.buses(color) * 30), full_buses }
  }
}
