import test_tabs { BrowserTab, css, open_tab }

with test_tabs

fn shares(tab: BrowserTab) -> Text { tab.texts(css(".stepper b")).join(" ") }

test "a new line needs two stops, and takes its buses from the others" {
  tab = open_tab("/")
  tab.click("Draw a new line")
  tab.type("Add a stop", "pear_lane")
  expect tab.is_visible("It needs at least two stops.") and tab.is_disabled("Open the line")

  // Its round trip is 612 seconds.
  tab.type("Add a stop", "beehives")
  expect tab.has_text(css(".prospect"), "2 buses, one every 5.1 min")
  expect shares(tab) == "9 7 9 10 9 8 8"
  tab.click("Open the line")
  expect shares(tab) == "8 7 9 9 9 8 8 2" and tab.is_visible("Opened the Pink line.")
}

test "a line that skips a stop comes more often, but only once that's saved" {
  tab = open_tab("/")
  tab.click(css(".name", showing: "Red"))
  expect tab.is_disabled("Save")
  tab.click("Drop Cathedral")
  expect tab.texts(css(".name"))[0] == "Red every 6.8 min"
  tab.click("Save")
  expect tab.texts(css(".name"))[0] == "Red every 6.6 min"
}

test "every line but the last can be closed" {
  tab = open_tab("/")
  for name in ["Red", "Orange", "Yellow", "Green", "Teal", "Blue"] {
    tab.click(css(".name", showing: name))
    tab.click("Close the line")
  }

  tab.click(css(".name", showing: "Violet"))
  expect shares(tab) == "60" and tab.is_disabled("Close the line")
  expect tab.is_disabled("Add a bus to Violet") and tab.is_disabled("Take a bus from Violet")
}
