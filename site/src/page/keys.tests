import test_tabs { open_tab }
import ./helpers { shares }

with test_tabs

test "keys undo, pause and put the selection away" {
  tab = open_tab("/")
  tab.click("Add a bus to Red")
  tab.click("Old Town")
  for key in ["ctrl+z", "p", "escape"] { tab.press(key) }
  expect shares(tab) == "9 7 9 10 9 8 8" and tab.is_visible("You plan the buses")
  expect tab.attribute("Pause", "aria-pressed") == "true"
}
