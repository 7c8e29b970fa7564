import shading { vec2 }
import test_tabs { BrowserTab, css, wait }
import ../map/camera { Camera }
import ../rules/inherited
import ../rules/samples { tried }
import ./helpers { open_trial_board, store_plan, try_with }

with test_tabs

fn after_trying(plan: Plan) -> BrowserTab {
  tab = open_trial_board()
  store_plan(tab, plan)
  try_with(tab, :fair)
  tab
}

fn row(tab: BrowserTab, selector: Str) -> List<Text> {
  tab.texts(css("{selector} th, {selector} td"))
}

test "the worst places are listed and marked, and picking one shows its chart" {
  set_time_limit(5m)
  found = tried(inherited.plan(), :fair).findings()
  worst = found.hotspots[0]
  tab = after_trying(inherited.plan())
  expect tab.texts(css(".places b")) == found.hotspots.map(it => title(it.place, found.plan))
  expect tab.texts(css(".places li"))[0]
    == "1 Blue toward Dunes at Market {worst.passes.with_commas()} passes, worst from {worst.worst_hour}:00"
  expect tab.texts(css(".marks button")).sorted() == ["1", "2", "3", "4", "5"]

  tab.type("Line and direction", "red-back")
  expect tab.texts(css(".chart tbody th")) == [
    "Gasworks", "Mint", "Exchange Square", "Bridgefoot", "Market", "Cathedral", "Cider Press",
    "Orchard Green",
  ]

  // The results are still of the plan that was tried.
  store_plan(tab, samples.beach_shuttle())
  tab.click("1: Blue toward Dunes at Market")
  expect tab.value("Line and direction") == "blue-out"
  expect row(tab, ".chart thead")[..4] == ["From", "16", "17", "18"]
  loads = row(tab, ".picked")
  expect loads[0] == "Market" and loads.size == 1 + 25
  for hour in 16..=40 {
    expect loads[hour - 15].to_int() == found.crowding.at(worst.place, hour).percent()
  }

  expect tab.count(css(".picked td:nth-child({worst.worst_hour - 14})#worst-hour")) == 1
  tab.click(css(".places li:last-child button"))
  expect row(tab, ".picked")[0] == found.hotspots[4].place.stop.title
  tab.click("Put away")
  expect tab.count(css(".marks")) == 0
}

test "a mark is on its stop, and hides no other" {
  set_time_limit(5m)
  tab = after_trying(samples.more_orange())
  wait(1s)
  canvas = tab.bounding_box(css("canvas"))
  camera = Camera { size: vec2(F32(canvas.width), F32(canvas.height)) }
  found = tried(samples.more_orange(), :fair).findings()
  centers = List.filled_by(5, rank => {
    box = tab.bounding_box("{rank + 1}: {title(found.hotspots[rank].place, found.plan)}")
    vec2(F32(box.x + box.width / 2.0 - canvas.x), F32(box.y + box.height / 2.0 - canvas.y))
  })

  for rank, center in centers {
    expect (center - camera.to_screen(found.hotspots[rank].place.stop.at())).length() < 15
    expect centers.count(other => (other - center).length() < 24) == 1
  }
}

test "when nobody is left behind, the page says so in place of a list" {
  set_time_limit(5m)
  tab = after_trying(samples.beach_shuttle())
  expect tab.is_visible("Nobody was left behind.") and tab.count(css(".places ol, .marks")) == 0
  expect tab.texts(css(".chart tbody th")) == ["Dunes"]
}

test "an hour with no bus differs from one with an empty bus" {
  set_time_limit(5m)

  // Red's one bus takes hours to come round, and is slower than walking.
  tab = after_trying(samples.plan_of([
    (:red, 1, [:windmill, :shipyard, :quarry, :gasworks, :dunes, :heath]),
    (:blue, 59, [:dunes, :pier]),
  ]))
  tab.type("Line and direction", "red-back")
  expect tab.texts(css("td[aria-label='No bus']")).has("–") and tab.texts(css("td.unused")).has("0")
}
