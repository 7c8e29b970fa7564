import test_tabs { css, open_tab }
import ../rules/forecast { Forecast }
import ../rules/guide { Guide }
import ../rules/inherited
import ./helpers {
  fleet_status, pick, shares, start_a_line, tip, trade_with, trading_with, twin_after,
}

with test_tabs

test "a bus comes from the line that needs it least, and goes to the one that needs it most" {
  tab = open_tab("/")
  expect shares(tab) == "9 7 9 10 9 8 8"
  tab.click("Add a bus to Red")
  expect fleet_status(tab) == "Moved a bus from Teal to Red."
  expect shares(tab) == "10 7 9 10 8 8 8"
  tab.click("Take a bus from Yellow")
  expect shares(tab) == "10 7 8 10 8 9 8"
  expect tab.count(css(".pips i")) == 60
}

test "a chosen partner gives up all but its last bus" {
  tab = open_tab("/")
  trade_with(tab, "orange")
  for _ in 0..6 { tab.click("Add a bus to Blue") }
  expect shares(tab) == "9 1 9 10 9 14 8"
  expect tab.is_disabled("Add a bus to Blue") and tab.is_disabled("Take a bus from Orange")
}

test "a closed partner isn't chosen again when its color comes back" {
  tab = open_tab("/")
  trade_with(tab, "orange")
  pick(tab, "Orange")
  tab.click("Close the line")
  start_a_line(tab, ["dunes", "quarry", "market"])
  tab.click("Open the line")
  expect tab.is_visible("Opened the Orange line.") and trading_with(tab) == ""
  for _ in 0..2 { tab.click("Undo") }
  expect shares(tab) == "9 7 9 10 9 8 8" and trading_with(tab) == ""
  expect tip(tab, "Add a bus to Blue") == "Take one from Teal"
}

test "each line shows how often it runs, and how a change has moved its riders" {
  var plan = inherited.plan()
  before = Forecast(Guide(plan))
  plan.move_bus(:teal, :red)
  after = Forecast(Guide(plan))

  tab = open_tab("/")

  // Red's round trip is 2 × (8 calls of 60 s, about 1,275 s of driving and a rest of 90 s).
  expect tab.texts(css(".name"))[0] == "Red every 6.8 min"
  tab.click("Add a bus to Red")
  expect tab.texts(css(".name"))[0] == "Red every 6.1 min"
  expect tab.texts(css(".use small")) == plan.colors().map(
    color => "{after.riders(color).with_commas()} {signed(F64(after.riders(color) - before.riders(color)))}"
  )
  expect tab.texts(css(".scores dd"))[1]
    == "{signed(after.journey_seconds - before.journey_seconds)} s {minutes(after.journey_seconds)}"
}

test "a change can be undone and redone" {
  tab = open_tab("/")
  expect tab.is_disabled("Undo")
  tab.click("Add a bus to Red")
  tab.click("Undo")
  expect shares(tab) == "9 7 9 10 9 8 8"
  tab.click("Redo")
  expect shares(tab) == "10 7 9 10 8 8 8" and tab.is_disabled("Redo")
}

test "each line's load and full buses are written out" {
  twin = twin_after(0)
  loads = inherited.plan().colors().map(color => Report(twin).load(color))
  shown = open_tab("/").texts(css(".load"))
  expect loads.any(load => load.full_buses == 0) and loads.any(load => load.full_buses > 0)
  for k, load in loads {
    full = if load.full_buses == 0 { "" } else { ", {load.full_buses} full" }
    expect shown[k] == "Load {load.percent}%{full}"
  }
}
