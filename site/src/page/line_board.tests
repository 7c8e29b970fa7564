import test_tabs { BrowserTab, css, open_tab }
import ./helpers { calls_of, drawn_calls, fleet_status, pick, shares, start_a_line, trade_with }

with test_tabs

test "a new line needs two stops, and takes its buses from the others" {
  tab = open_tab("/")
  tab.click("Draw a new line")
  tab.type("Add a stop", "pear_lane")
  expect tab.is_visible("It needs at least two stops.") and tab.is_disabled("Open the line")

  // Its round trip is 612 seconds.
  tab.type("Add a stop", "beehives")
  expect tab.has_text(css(".prospect"), "2 buses, one every 5.1 min")
  expect shares(tab) == "9 7 9 10 9 8 8"
  expect tab.texts(css(".donors")) == ["Its buses: 1 from Red, 1 from Green."]
  tab.click("Open the line")
  expect shares(tab) == "8 7 9 9 9 8 8 2" and tab.is_visible("Opened the Pink line.")
}

test "a line that skips a stop comes more often, but only once that's saved" {
  tab = open_tab("/")
  pick(tab, "Red")
  expect tab.is_disabled("Save")
  tab.click("Drop Cathedral")
  expect tab.count(css(".donors")) == 0
  expect tab.texts(css(".name"))[0] == "Red every 6.8 min"
  tab.click("Save")
  expect tab.texts(css(".name"))[0] == "Red every 6.6 min"
}

test "a stop that's dropped and added again leaves nothing to save" {
  tab = open_tab("/")
  pick(tab, "Teal")
  tab.click("Drop Stadium")
  tab.type("Add a stop", "stadium")
  expect drawn_calls(tab)[4..7] == ["Eel Point", "Stadium", "Saltings"]
  expect tab.has_text(css(".prospect"), "one every 7.2 min") and tab.is_disabled("Save")
}

test "every line but the last can be closed" {
  tab = open_tab("/")
  for name in ["Red", "Orange", "Yellow", "Green", "Teal", "Blue"] {
    pick(tab, name)
    tab.click("Close the line")
  }

  pick(tab, "Violet")
  expect shares(tab) == "60" and tab.is_disabled("Close the line")
  expect tab.is_disabled("Add a bus to Violet") and tab.is_disabled("Take a bus from Violet")
}

test "two tabs that each draw a new line end up with both" {
  (first, second) = (open_tab("/"), open_tab("/"))
  start_a_line(first, ["dunes", "pier"])
  start_a_line(second, ["heath", "mint"])
  for tab in [first, second] { tab.click(css(".actions .primary")) }
  expect calls_of(first, "Pink") == ["Dunes", "Pier"]
  expect calls_of(first, "White") == ["Heath", "Mint"]
}

test "a new line doesn't replace one that Undo has brought back meanwhile" {
  tab = open_tab("/")
  red = calls_of(tab, "Red")
  tab.click("Close the line")
  start_a_line(tab, ["dunes", "pier"])
  tab.press("ctrl+z")
  tab.click(css(".actions .primary"))
  expect calls_of(tab, "Red") == red and calls_of(tab, "Pink") == ["Dunes", "Pier"]
}

test "a tenth line waits, with its calls, until there's room for it" {
  (first, second) = (open_tab("/"), open_tab("/"))
  start_a_line(first, ["heath", "mint"])
  for _ in 0..2 {
    start_a_line(second, ["dunes", "pier"])
    second.click("Open the line")
  }

  expect first.has_text(css(".board"), "There are nine lines now")

  // The map hides the neighborhoods' names during a drawing, even one that has no color.
  expect not first.is_visible("Old Town") and second.is_visible("Old Town")
  second.click("Undo")
  first.click("Open the line")
  expect calls_of(second, "White") == ["Heath", "Mint"]
}

test "a new line moves to an earlier color that Undo has freed" {
  tab = open_tab("/")
  start_a_line(tab, ["dunes", "pier"])
  tab.click("Open the line")
  start_a_line(tab, ["heath", "mint"])
  expect tab.is_visible("A new White line")
  tab.click("Undo")
  expect tab.is_visible("A new Pink line") and tab.has_text(css(".prospect"), "2 buses")
  tab.click("Open the line")
  expect calls_of(tab, "Pink") == ["Heath", "Mint"]
}

test "the lines that would give up buses follow the plan while a line is drawn" {
  tab = open_tab("/")
  start_a_line(tab, ["dunes", "pier", "lido"])
  trade_with(tab, "orange")
  for _ in 0..5 { tab.click("Add a bus to Blue") }
  expect tab.texts(css(".donors")) == ["Its buses: 3 from Blue."]
}

const red_has_changed = "The Red line has changed since you began redrawing it."

fn redrawing_red() -> BrowserTab {
  tab = open_tab("/")
  pick(tab, "Red")
  tab.click("Drop Beehives")
  tab
}

fn add_to_red(tab: BrowserTab, stop: Str) {
  pick(tab, "Red")
  tab.type("Add a stop", stop)
  tab.click("Save")
}

fn red_calls(tab: BrowserTab) -> List<Text> {
  calls = calls_of(tab, "Red")
  tab.click("Put away")
  calls
}

test "Save asks before it replaces calls that another tab has changed" {
  (first, second) = (redrawing_red(), open_tab("/"))
  eight = drawn_calls(first)
  expect eight.size == 8 and not first.is_visible(red_has_changed)
  add_to_red(second, "ferry")
  ten = red_calls(second)
  expect ten == ["Beehives"] + eight + ["Ferry"]
  expect first.is_visible(red_has_changed) and drawn_calls(first) == eight

  first.click("Save")
  expect first.has_text(css("dialog"), ten.join(", "))
  first.click("Cancel")
  first.click("Save")
  first.press("escape")
  expect red_calls(second) == ten and first.texts(css(".name")) == second.texts(css(".name"))
  expect drawn_calls(first) == eight and first.is_disabled("Undo")

  first.click("Save")
  first.click("Replace")
  expect red_calls(second) == eight and first.is_visible("Redrew the Red line.")
}

test "agreeing to lose some calls doesn't cover those that come while the question is open" {
  (first, second) = (redrawing_red(), open_tab("/"))
  add_to_red(second, "ferry")
  first.click("Save")
  add_to_red(second, "stadium")
  first.click("Replace")
  expect red_calls(second).size == 11 and first.has_text(css("dialog"), "Ferry, Stadium")

  // A bus that's moved meanwhile stays moved.
  second.click("Add a bus to Red")
  first.click("Replace")
  expect red_calls(second).size == 8 and shares(first) == "10 7 9 10 8 8 8"
}

test "if the line is removed while the question is open, the drawing stays as a new line" {
  (first, second) = (redrawing_red(), open_tab("/"))
  add_to_red(second, "ferry")
  first.click("Save")
  pick(second, "Red")
  for button in ["Close the line", "Undo"] { second.click(button) }
  first.click("Replace")
  expect red_calls(second).size == 10 and second.count(css(".name")) == 7
  expect first.is_visible("A new Pink line") and drawn_calls(first).size == 8
}

test "Save asks nothing if another tab has only moved a bus" {
  (first, second) = (redrawing_red(), open_tab("/"))
  second.click("Add a bus to Red")
  expect not first.is_visible(red_has_changed)
  first.click("Save")
  expect red_calls(second).size == 8 and shares(first) == "10 7 9 10 8 8 8"
}

test "the warning goes, and Save asks nothing, once another tab has undone its change" {
  (first, second) = (redrawing_red(), open_tab("/"))
  add_to_red(second, "ferry")
  expect first.is_visible(red_has_changed)
  second.click("Undo")
  expect not first.is_visible(red_has_changed)
  first.click("Save")
  expect not first.is_visible("Replace") and fleet_status(first) == "Redrew the Red line."
}

test "a drawing whose line is removed is a new line from then on" {
  (first, second) = (open_tab("/"), open_tab("/"))
  start_a_line(first, ["dunes", "pier"])
  first.click("Open the line")
  pick(first, "Pink")
  first.click("Undo")
  expect first.is_visible("A new Pink line")
  start_a_line(second, ["heath", "mint", "ferry"])
  second.click("Open the line")
  expect first.is_visible("A new White line")
  first.click("Open the line")
  expect calls_of(second, "Pink") == ["Heath", "Mint", "Ferry"]
  expect calls_of(second, "White") == ["Dunes", "Pier"]
}
