// Locks, as the planner meets them all over the page.
import json
import test_tabs { BrowserTab, css, open_tab, wait }
import ../rules/samples
import ./kept_board { keep_as }
import ./trial_board { open_board, try_with }

with test_tabs

const names: List<Text> = ["Red", "Orange", "Yellow", "Green", "Teal", "Blue", "Violet"]

fn shares(tab: BrowserTab) -> Text { tab.texts(css(".stepper b")).join(" ") }
fn status(tab: BrowserTab) -> Text { tab.texts(css(".fleet [role=status]")).join("") }
fn tip(tab: BrowserTab, button: Str) -> Text? { tab.attribute(button, "data-tip") }

fn locked(tab: BrowserTab) -> List<Text> {
  tab.texts(css(`li:has(.lock[aria-pressed="true"]) .name b`))
}

fn with_locks(lines: [Text]) -> BrowserTab {
  tab = open_tab("/")
  for line in lines { tab.click("Lock {line}") }
  tab
}

test "a bus is never taken from a locked line" {
  tab = open_tab("/")
  expect tip(tab, "Add a bus to Blue") == "Take one from Teal"
  tab.click("Lock Teal")
  expect tab.is_disabled("Take a bus from Teal") and tab.is_disabled("Add a bus to Teal")
  expect tip(tab, "Add a bus to Blue") == "Take one from Orange"
  tab.click("Add a bus to Blue")
  expect shares(tab) == "9 6 9 10 9 9 8"
  for _ in 0..5 { tab.click("Add a bus to Blue") }
  expect tab.texts(css(".stepper b"))[4..6] == ["9", "14"] and locked(tab) == ["Teal"]
}

test "a bus is never given to a locked line" {
  tab = open_tab("/")
  expect tip(tab, "Take a bus from Red") == "Give one to Blue"
  tab.click("Lock Blue")
  expect tip(tab, "Take a bus from Red") == "Give one to Violet"
  tab.click("Take a bus from Red")
  expect shares(tab) == "8 7 9 10 9 8 9"
}

test "the only unlocked line has nobody to trade with" {
  tab = with_locks(names[1..])
  expect tab.is_disabled("Take a bus from Red") and tab.is_disabled("Add a bus to Red")
  tab.click("Lock Green")
  tab.click("Add a bus to Red")
  expect shares(tab) == "10 7 9 9 9 8 8"
}

test "a locked line can't be chosen to trade with" {
  tab = open_tab("/")
  (picker, green) = (css(".fleet select"), css(`.fleet option[value="green"]`))
  tab.type(picker, "green")
  tab.click("Lock Red")
  expect tab.value(picker) == "green"
  tab.click("Lock Green")
  expect tab.value(picker) == "" and tab.is_disabled(green)
  tab.click("Lock Red")
  tab.click("Add a bus to Blue")
  expect shares(tab) == "9 7 9 10 8 9 8"
  tab.click("Lock Green")
  expect tab.value(picker) == "" and not tab.is_disabled(green)
  tab.type(picker, "green")
  expect tip(tab, "Add a bus to Blue") == "Take one from Green"
}

test "Undo and Redo clear just the locks that they break" {
  tab = open_tab("/")
  for button in ["Add a bus to Blue", "Lock Blue", "Lock Red", "Undo"] { tab.click(button) }
  expect shares(tab) == "9 7 9 10 9 8 8" and locked(tab) == ["Red"]
  expect status(tab) == "Undid a change. Blue's lock was cleared."
  tab.click("Redo")
  expect shares(tab) == "9 7 9 10 8 9 8" and locked(tab) == ["Red"]
  expect status(tab) == "Redid a change."
  for button in ["Undo", "Lock Teal", "Redo"] { tab.click(button) }
  expect status(tab) == "Redid a change. Teal's lock was cleared." and locked(tab) == ["Red"]
}

test "Start over and a kept plan clear the locks of lines that they change or remove" {
  tab = open_tab("/")
  tab.store(:local, "plan", json.encode(samples.edited([:draw(:pink, [:dunes, :pier])])))
  tab.click("Kept plans…")
  keep_as(tab, "Mine")
  for line in ["Pink", "Teal", "Green", "Red"] { tab.click("Lock {line}") }
  tab.click("Start over")
  expect shares(tab) == "9 7 9 10 9 8 8" and locked(tab) == ["Teal"]
  expect status(tab)
    == "Went back to the first plan. The locks on Red, Green and Pink were cleared."
  tab.click("Lock Green")
  tab.click("Put in force: Mine")
  expect shares(tab) == "8 7 9 9 9 8 8 2" and locked(tab) == ["Teal"]
  expect status(tab) == "Put “Mine” in force. Green's lock was cleared."
}

test "a lock isn't part of the plan, and belongs to one tab until it's reloaded" {
  set_time_limit(5m)
  first = open_board()
  try_with(first, :fair)
  first.click("Lock Red")
  expect not first.has_text(css(".board"), "Out of date") and first.is_disabled("Undo")
  expect first.stored(:local, "plan") is none

  second = open_tab("/")
  expect locked(first) == ["Red"] and locked(second) == []
  second.click("Take a bus from Red")
  expect shares(first) == "8 7 9 10 9 9 8" and locked(first) == []
  expect status(first) == "Another tab changed the plan. Red's lock was cleared."
  expect first.has_text(css(".board"), "Out of date")

  first.click("Lock Red")
  expect locked(first) == ["Red"] and status(first) == ""
  first.reload()
  expect shares(first) == "8 7 9 10 9 9 8" and locked(first) == []
}

test "the status names every lock that another tab has cleared, however much more it does" {
  (first, second) = (open_tab("/"), open_tab("/"))
  for button in ["Add a bus to Blue", "Lock Blue", "Undo"] { first.click(button) }
  for line in ["Red", "Orange", "Green"] { first.click("Lock {line}") }
  second.type(css(".fleet select"), "yellow")
  for button in ["Add a bus to Red", "Add a bus to Green", "Undo", "Undo"] { second.click(button) }
  expect shares(first) == "9 7 9 10 9 8 8" and locked(first) == ["Orange"]
  expect status(first) == "Another tab changed the plan. The locks on Red and Green were cleared."
  first.click("Add a bus to Red")
  expect status(first) == "Moved a bus from Teal to Red."
}
