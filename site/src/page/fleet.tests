import test_tabs { BrowserTab, css, open_blank_tab, open_tab }
import ../rules/forecast { Forecast }
import ../rules/guide { Guide }
import ../rules/inherited
import ./helpers {
  calls_of, enter, fleet_status, keep_as, open_kept_board, open_on_a_phone, pick, shares,
  start_a_line, tab_to, tip, trade_with, trading_with, twin_after,
}

with test_tabs

test "a bus comes from the line that needs it least, and goes to the one that needs it most" {
  tab = open_tab("/")
  expect shares(tab) == "9 7 9 10 9 8 8"
  tab.click("Add a bus to Red")
  expect fleet_status(tab) == "Moved a bus from Teal to Red."
  expect shares(tab) == "10 7 9 10 8 8 8"
  tab.click("Take a bus from Yellow")
  expect shares(tab) == "10 7 8 10 8 9 8"
  expect tab.count(css(".pips i")) == 60
}

test "a chosen partner gives up all but its last bus" {
  tab = open_tab("/")
  trade_with(tab, "orange")
  for _ in 0..6 { tab.click("Add a bus to Blue") }
  expect shares(tab) == "9 1 9 10 9 14 8"
  expect tab.is_disabled("Add a bus to Blue") and tab.is_disabled("Take a bus from Orange")
}

test "the chosen partner's own buttons trade with the other lines by need" {
  tab = open_tab("/")
  trade_with(tab, "orange")
  tab.click("Add a bus to Orange")
  expect fleet_status(tab) == "Moved a bus from Teal to Orange."
  tab.click("Take a bus from Orange")
  expect fleet_status(tab) == "Moved a bus from Orange to Blue."
}

test "a partner stays chosen when a kept plan gives it other calls" {
  tab = open_kept_board()
  keep_as(tab, "Mine")
  pick(tab, "Orange")
  for button in ["Drop Heath", "Save"] { tab.click(button) }
  expect not calls_of(tab, "Orange").has("Heath")
  trade_with(tab, "orange")
  for button in ["Kept plans…", "Put in force: Mine"] { tab.click(button) }
  expect calls_of(tab, "Orange").has("Heath") and trading_with(tab) == "orange"
}

test "a closed partner isn't chosen again when its color comes back" {
  tab = open_tab("/")
  trade_with(tab, "orange")
  pick(tab, "Orange")
  tab.click("Close the line")
  start_a_line(tab, ["dunes", "quarry", "market"])
  tab.click("Open the line")
  expect tab.is_visible("Opened the Orange line.") and trading_with(tab) == ""
  for _ in 0..2 { tab.click("Undo") }
  expect shares(tab) == "9 7 9 10 9 8 8" and trading_with(tab) == ""
  expect tip(tab, "Add a bus to Blue") == "Take one from Teal"
}

test "each line shows how often it runs, and how a change has moved its riders" {
  var plan = inherited.plan()
  before = Forecast(Guide(plan))
  plan.move_bus(:teal, :red)
  after = Forecast(Guide(plan))

  tab = open_tab("/")

  // Red's round trip is 2 × (8 calls of 60 s, about 1,275 s of driving and a rest of 90 s).
  expect tab.texts(css(".name"))[0] == "Red every 6.8 min"
  tab.click("Add a bus to Red")
  expect tab.texts(css(".name"))[0] == "Red every 6.1 min"
  expect tab.texts(css(".use small")) == plan.colors().map(
    color => "{after.riders(color).with_commas()} {signed(F64(after.riders(color) - before.riders(color)))}"
  )
  expect tab.texts(css(".scores dd"))[1]
    == "{signed(after.journey_seconds - before.journey_seconds)} s {minutes(after.journey_seconds)}"
}

test "a change can be undone and redone" {
  tab = open_tab("/")
  expect tab.is_disabled("Undo")
  tab.click("Add a bus to Red")
  tab.click("Undo")
  expect shares(tab) == "9 7 9 10 9 8 8"
  tab.click("Redo")
  expect shares(tab) == "10 7 9 10 8 8 8" and tab.is_disabled("Redo")
}

test "each line's load and full buses are written out" {
  twin = twin_after(0)
  loads = inherited.plan().colors().map(color => Report(twin).load(color))
  shown = open_tab("/").texts(css(".load"))
  expect loads.any(load => load.full_buses == 0) and loads.any(load => load.full_buses > 0)
  for k, load in loads {
    full = if load.full_buses == 0 { "" } else { ", {load.full_buses} full" }
    expect shown[k] == "Load {load.percent}%{full}"
  }
}

// Every row is whole, above the footer, and no figure in it runs under a button.
fn check_rows(tab: BrowserTab) {
  expect tab.count(css(".fleet li")) == 7
  (last, footer) =
    (tab.bounding_box(css(".fleet li:last-child")), tab.bounding_box(css(".fleet footer")))
  expect last.y + last.height <= footer.y
  expect not tab.overflows_horizontally(css("html, aside, .fleet li, .fleet .name, .fleet .use"))
}

fn check_seven_lines_show(tab: BrowserTab) {
  tab.set_frame_rate(2)
  tab.resize(1280, 720)
  tab.visit("/")
  check_rows(tab)

  // This leaves a long status: the widest name, and seven locks cleared.
  name = "W".repeat(24)
  tab.click("Kept plans…")
  keep_as(tab, name)
  for from in ["Red", "Orange", "Yellow", "Green", "Teal", "Blue"] {
    trade_with(tab, "violet")
    tab.click("Take a bus from {from}")
    tab.click("Lock {from}")
  }

  for button in ["Lock Violet", "Put in force: {name}"] { tab.click(button) }
  expect fleet_status(tab).contains("Red, Orange, Yellow, Green, Teal, Blue and Violet")
  for height in [720, 900, 901] {
    tab.resize(1280, height)
    check_rows(tab)
    footer = tab.bounding_box(css(".fleet footer"))
    expect tab.bounding_box(css("h1")).y >= 0 and footer.y + footer.height <= F64(height)
  }
}

test "the first plan's seven lines show in a window of 1280 by 720, whatever the status says" {
  set_time_limit(5m)
  check_seven_lines_show(open_blank_tab())
}

test "the first plan's seven lines show on a touch screen of 1280 by 720, whatever the status says" {
  set_time_limit(5m)
  tab = open_blank_tab()
  tab.add_touch_screen()
  check_seven_lines_show(tab)
}

test "a lock is set by touch on a phone, and cleared by keyboard" {
  set_time_limit(5m)
  tab = open_on_a_phone(360, 700)
  tab.tap("Lock Teal")
  expect tab.is_disabled("Add a bus to Teal")
  check_rows(tab)
  enter(tab, "Lock Green")
  tab_to(tab, "Lock Teal")
  tab.press("space")
  expect tab.is_disabled("Add a bus to Green") and not tab.is_disabled("Add a bus to Teal")
  expect tab.is_focused("Lock Teal")
}
