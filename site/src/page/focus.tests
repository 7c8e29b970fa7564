import test_tabs { open_tab }
import ./helpers { calls_of, pick }

with test_tabs

test "a second click on a line's name puts its drawing away, and a third begins afresh" {
  tab = open_tab("/")
  nine = calls_of(tab, "Red")
  tab.click("Drop Beehives")
  expect not tab.is_visible("You plan the buses")
  pick(tab, "Red")
  expect tab.is_visible("You plan the buses")
  expect nine.size == 9 and calls_of(tab, "Red") == nine
}

test "a second click on a neighborhood puts it away" {
  tab = open_tab("/")
  tab.click("Old Town")
  expect tab.is_visible("From Old Town")
  tab.click("Old Town")
  expect tab.is_visible("You plan the buses")
}

test "while a new line is drawn, another can't be begun, though it can during a redrawing" {
  tab = open_tab("/")
  pick(tab, "Red")
  tab.click("Draw a new line")
  expect tab.is_visible("A new Pink line") and tab.is_disabled("Draw a new line")
  pick(tab, "Red")
  expect tab.is_visible("The Red line") and not tab.is_disabled("Draw a new line")
}
