// Locks, as the planner meets them all over the page.
import random
import test_tabs { BrowserTab, css, open_tab }
import ../rules/samples
import ./helpers {
  fleet_status, keep_as, open_trial_board, pick, shares, start_a_line, store_plan, tip, trade_with,
  trading_with, try_with,
}

with test_tabs

const names: List<Text> = ["Red", "Orange", "Yellow", "Green", "Teal", "Blue", "Violet"]

fn locked(tab: BrowserTab) -> List<Text> {
  tab.texts(css(`li:has(.lock[aria-pressed="true"]) .name b`))
}

fn with_locks(lines: [Text]) -> BrowserTab {
  tab = open_tab("/")
  for line in lines { tab.click("Lock {line}") }
  tab
}

test "a bus is never taken from a locked line" {
  tab = open_tab("/")
  expect tip(tab, "Add a bus to Blue") == "Take one from Teal"
  tab.click("Lock Teal")
  expect tab.is_disabled("Take a bus from Teal") and tab.is_disabled("Add a bus to Teal")
  expect tip(tab, "Add a bus to Blue") == "Take one from Orange"
  tab.click("Add a bus to Blue")
  expect shares(tab) == "9 6 9 10 9 9 8"
  for _ in 0..5 { tab.click("Add a bus to Blue") }
  expect tab.texts(css(".stepper b"))[4..6] == ["9", "14"] and locked(tab) == ["Teal"]
}

test "a bus is never given to a locked line" {
  tab = open_tab("/")
  expect tip(tab, "Take a bus from Red") == "Give one to Blue"
  tab.click("Lock Blue")
  expect tip(tab, "Take a bus from Red") == "Give one to Violet"
  tab.click("Take a bus from Red")
  expect shares(tab) == "8 7 9 10 9 8 9"
}

test "the only unlocked line has nobody to trade with" {
  tab = with_locks(names[1..])
  expect tab.is_disabled("Take a bus from Red") and tab.is_disabled("Add a bus to Red")
  tab.click("Lock Green")
  tab.click("Add a bus to Red")
  expect shares(tab) == "10 7 9 9 9 8 8"
}

test "a locked line can't be chosen to trade with" {
  tab = open_tab("/")
  green = css(`.fleet option[value="green"]`)
  trade_with(tab, "green")
  tab.click("Lock Red")
  expect trading_with(tab) == "green"
  tab.click("Lock Green")
  expect trading_with(tab) == "" and tab.is_disabled(green)
  tab.click("Lock Red")
  tab.click("Add a bus to Blue")
  expect shares(tab) == "9 7 9 10 8 9 8"
  tab.click("Lock Green")
  expect trading_with(tab) == "" and not tab.is_disabled(green)
  trade_with(tab, "green")
  expect tip(tab, "Add a bus to Blue") == "Take one from Green"
}

test "Undo and Redo clear just the locks that they break" {
  tab = open_tab("/")
  for button in ["Add a bus to Blue", "Lock Blue", "Lock Red", "Undo"] { tab.click(button) }
  expect shares(tab) == "9 7 9 10 9 8 8" and locked(tab) == ["Red"]
  expect fleet_status(tab) == "Undid a change. Blue's lock was cleared."
  tab.click("Redo")
  expect shares(tab) == "9 7 9 10 8 9 8" and locked(tab) == ["Red"]
  expect fleet_status(tab) == "Redid a change."
  for button in ["Undo", "Lock Teal", "Redo"] { tab.click(button) }
  expect fleet_status(tab) == "Redid a change. Teal's lock was cleared." and locked(tab) == ["Red"]
}

test "Start over and a kept plan clear the locks of lines that they change or remove" {
  tab = open_tab("/")
  store_plan(tab, samples.edited([:draw(:pink, [:dunes, :pier])]))
  tab.click("Kept plans…")
  keep_as(tab, "Mine")
  for line in ["Pink", "Teal", "Green", "Red"] { tab.click("Lock {line}") }
  tab.click("Start over")
  expect shares(tab) == "9 7 9 10 9 8 8" and locked(tab) == ["Teal"]
  expect fleet_status(tab)
    == "Went back to the first plan. The locks on Red, Green and Pink were cleared."
  tab.click("Lock Green")
  tab.click("Put in force: Mine")
  expect shares(tab) == "8 7 9 9 9 8 8 2" and locked(tab) == ["Teal"]
  expect fleet_status(tab) == "Put “Mine” in force. Green's lock was cleared."
}

test "a lock isn't part of the plan, and belongs to one tab until it's reloaded" {
  set_time_limit(5m)
  first = open_trial_board()
  try_with(first, :fair)
  first.click("Lock Red")
  expect not first.has_text(css(".board"), "Out of date") and first.is_disabled("Undo")
  expect first.stored(:local, "plan") is none

  second = open_tab("/")
  expect locked(first) == ["Red"] and locked(second) == []
  second.click("Take a bus from Red")
  expect shares(first) == "8 7 9 10 9 9 8" and locked(first) == []
  expect fleet_status(first) == "Another tab changed the plan. Red's lock was cleared."
  expect first.has_text(css(".board"), "Out of date")

  first.click("Lock Red")
  expect locked(first) == ["Red"] and fleet_status(first) == ""
  first.reload()
  expect shares(first) == "8 7 9 10 9 9 8" and locked(first) == []
}

test "the status names every lock that another tab has cleared, however much more it does" {
  (first, second) = (open_tab("/"), open_tab("/"))
  for button in ["Add a bus to Blue", "Lock Blue", "Undo"] { first.click(button) }
  for line in ["Red", "Orange", "Green"] { first.click("Lock {line}") }
  trade_with(second, "yellow")
  for button in ["Add a bus to Red", "Add a bus to Green", "Undo", "Undo"] { second.click(button) }
  expect shares(first) == "9 7 9 10 9 8 8" and locked(first) == ["Orange"]
  expect fleet_status(first)
    == "Another tab changed the plan. The locks on Red and Green were cleared."
  first.click("Add a bus to Red")
  expect fleet_status(first) == "Moved a bus from Teal to Red."
}

test "a new line's preview follows the locks, and it opens as the preview says" {
  tab = open_tab("/")
  start_a_line(tab, ["dunes", "quarry", "market"])
  expect tab.texts(css(".donors")) == ["Its buses: 1 from Red, 1 from Yellow, 1 from Green."]
  for line in ["Red", "Green"] { tab.click("Lock {line}") }
  expect tab.texts(css(".donors")) == ["Its buses: 2 from Yellow, 1 from Teal."]
  tab.click("Open the line")
  expect shares(tab) == "9 7 7 10 8 8 8 3" and locked(tab) == ["Red", "Green"]
}

test "a closed line's buses go to the unlocked lines" {
  tab = with_locks(["Red", "Green"])
  pick(tab, "Orange")
  tab.click("Close the line")
  expect shares(tab) == "9 11 10 11 10 9" and locked(tab) == ["Red", "Green"]
}

test "a locked line stays locked when it's redrawn, and its lock goes when it's closed" {
  tab = with_locks(["Violet"])
  pick(tab, "Violet")
  for button in ["Drop Ropewalk", "Save"] { tab.click(button) }
  expect fleet_status(tab) == "Redrew the Violet line."
  expect shares(tab) == "9 7 9 10 9 8 8" and locked(tab) == ["Violet"]
  pick(tab, "Violet")
  tab.click("Close the line")
  expect shares(tab) == "11 9 10 11 10 9"
  start_a_line(tab, ["dunes", "pier"])
  tab.click("Open the line")
  expect fleet_status(tab) == "Opened the Violet line." and locked(tab) == []
}

test "a new line waits, with its calls, until an unlocked line can spare a bus" {
  tab = with_locks(names)
  start_a_line(tab, ["dunes", "pier"])
  expect tab.is_disabled("Open the line") and tab.count(css(".donors")) == 0
  expect tab.is_visible("No unlocked line has a bus to spare. Clear a lock to open this one.")
  tab.click("Lock Orange")
  tab.click("Open the line")
  expect shares(tab) == "9 5 9 10 9 8 8 2"
}

test "while all the others are locked, a line can be redrawn but not closed" {
  tab = with_locks(names)
  why = "It can't be closed until another line is unlocked, to take its buses."
  pick(tab, "Violet")
  for button in ["Drop Ropewalk", "Save"] { tab.click(button) }
  expect fleet_status(tab) == "Redrew the Violet line."
  pick(tab, "Violet")
  expect tab.is_disabled("Close the line") and tab.is_visible(why)
  tab.click("Lock Teal")
  expect not tab.is_visible(why)
  tab.click("Close the line")
  expect shares(tab) == "9 7 9 10 17 8"
}

type Move = lock | add | remove | open | close | undo | redo | start_over

fn click_if_enabled(tab: BrowserTab, button: Str) {
  if not tab.is_disabled(button) { tab.click(button) }
}

fn play(tab: BrowserTab, move: Move, line: Str) {
  match move {
    :lock => tab.click("Lock {line}")
    :add => click_if_enabled(tab, "Add a bus to {line}")
    :remove => click_if_enabled(tab, "Take a bus from {line}")
    :open => if not tab.is_disabled("Draw a new line") {
      start_a_line(tab, ["dunes", "pier", "lido"])
      click_if_enabled(tab, "Open the line")
    }
    :close => {
      pick(tab, line)
      click_if_enabled(tab, "Close the line")
    }
    :undo => click_if_enabled(tab, "Undo")
    :redo => click_if_enabled(tab, "Redo")
    :start_over => tab.click("Start over")
  }

  tab.press("escape")
}

fn buses_by_line(tab: BrowserTab) -> Map<Text, Text> {
  var buses = Map<Text, Text>()
  counts = tab.texts(css(".stepper b"))
  for k, line in tab.texts(css(".name b")) { buses[line] = counts[k] }
  buses
}

test "whatever two tabs do, a lock keeps its line's buses or is cleared with a word" {
  set_time_limit(5m)
  var rng = random.new(1)
  (mine, other) = (with_locks(names[..4]), open_tab("/"))
  for _ in 0..150 {
    (before, locks) = (buses_by_line(mine), locked(mine))
    (move, line) = (Move.all[rng.below(Move.all.size)], before.keys()[rng.below(before.size)])
    is_mine = rng.below(5) > 0
    play(if is_mine { mine } else { other }, move, line)
    (after, still_locked) = (buses_by_line(mine), locked(mine))
    for name in locks {
      if is_mine and name == line and move is :lock | :close { continue }
      expect still_locked.has(name) == (after.get(name) == before.get(name))
      if not still_locked.has(name) {
        expect not is_mine or move is :undo | :redo | :start_over
        expect fleet_status(mine).contains(name) and fleet_status(mine).ends_with("cleared.")
      }
    }

    // Otherwise the locks would soon all be gone.
    if still_locked.size < 3 { play(mine, :lock, after.keys()[rng.below(after.size)]) }
  }
}
