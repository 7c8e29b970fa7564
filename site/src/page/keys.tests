import test_tabs { BrowserTab, becomes_true, css, open_tab, wait }
import ./helpers { shares }

with test_tabs

test "keys undo, pause and put the selection away" {
  tab = open_tab("/")
  tab.click("Add a bus to Red")
  tab.click("Old Town")
  for key in ["ctrl+z", "p", "escape"] { tab.press(key) }
  expect shares(tab) == "9 7 9 10 9 8 8" and tab.is_visible("You plan the buses")
  expect tab.attribute("Pause", "aria-pressed") == "true"
}

fn minutes_past_midnight(tab: BrowserTab) -> Int {
  clock = tab.texts(css(".clock h2"))[0]
  clock.strip_prefix("Tue 00:")?.to_int() else panic("it's {clock}")
}

test "keys set the speed, and after midnight Play takes 40 minutes in ten seconds" {
  set_time_limit(5m)
  tab = open_tab("/")
  tab.set_frame_rate(4)
  tab.press("3")
  expect tab.attribute("Fastest", "aria-pressed") == "true"
  expect becomes_true(1m, () => tab.has_text(css(".clock h2"), "Tue"))
  tab.press("1")
  expect tab.attribute("Play", "aria-pressed") == "true"
  before = minutes_past_midnight(tab)
  wait(10s)
  expect minutes_past_midnight(tab) == before + 40
}
