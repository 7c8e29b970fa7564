import test_tabs { BrowserTab, becomes_true, css, open_tab, wait }
import ../rules/inherited
import ../rules/samples { tried }
import ./figures { minutes }
import ./helpers { finish_trial, keep_as, open_kept_board, open_trial_board, shares, try_with }

with test_tabs

fn results(tab: BrowserTab) -> List<Text> { tab.texts(css(".results")) }
fn is_marked(tab: BrowserTab) -> Bool { tab.is_visible("Out of date: the plan in force differs") }

test "the results say which plan and outing they describe, and have the trial's figures" {
  set_time_limit(5m)
  tab = open_trial_board()
  try_with(tab, :night_market)
  tab.type("Outing", "fair")
  expect tab.texts(css("h3"))[0] == "The first plan, with the night market"

  found = tried(inherited.plan(), :night_market).findings()
  times = found.figures.times else panic("some arrived")
  expect tab.texts(css(".figures td")).chunks(2).map(row => row.join(": ")) == [
    "Trips arrived: 33,800",
    "Unfinished: 0",
    "Skipped: 0",
    "Average journey: {minutes(times.average())}",
    "95% end within: {minutes(F64(times.most_within))}",
    "Longest: {minutes(F64(times.longest))}",
    "Journeys left behind: {found.crowding.left_behind.size.with_commas()}",
  ]

  tab.click(css("summary"))
  expect tab.texts(css("details p"))[1]
    == "Orange, 7 buses: Pear Lane, Cider Press, Market, Exchange Square, Larkrise Parade, Heath"
}

test "the first plan's day with the fair has the figures that it's known to have" {
  set_time_limit(5m)
  tab = open_trial_board()
  try_with(tab, :fair)
  expect tab.texts(css(".figures td:last-child"))[3..]
    == ["26.9 min", "48.1 min", "168.4 min", "5,811"]
  expect tab.texts(css(".places li"))[0]
    == "1 Blue toward Dunes at Market 3,384 passes, worst from 21:00"
}

test "a kept plan's name keeps its capital in the heading, even if it begins with The" {
  set_time_limit(5m)
  tab = open_trial_board()
  for button in ["Add a bus to Red", "Kept plans…"] { tab.click(button) }
  keep_as(tab, "The best")
  tab.click("Try a day…")
  tab.type("Against", "“The best”")
  try_with(tab, :football)
  expect tab.texts(css("h3")) == ["“The best” against “The best”, with the match"]
}

test "a plan's results are the same on any day of the town, and after a reload" {
  set_time_limit(10m)
  tab = open_trial_board()
  try_with(tab, :fair)
  first = results(tab)
  tab.click("Fastest")
  expect becomes_true(1m, () => tab.has_text(css(".clock h2"), "Tue"))
  tab.click("Pause")
  expect not is_marked(tab)
  tab.click("Add a bus to Red")
  expect is_marked(tab)
  tab.click("Undo")
  expect not is_marked(tab)

  try_with(tab, :fair)
  expect results(tab) == first
  tab.reload()
  tab.click("Try a day…")
  try_with(tab, :fair)
  expect results(tab) == first
}

test "a change during a trial, even in another tab, puts it out of date" {
  set_time_limit(5m)
  (tab, other) = (open_trial_board(), open_tab("/"))
  tab.click("Try a day")
  wait(100ms)
  expect tab.is_visible("Trying…")
  other.click("Add a bus to Red")
  expect tab.is_visible("Out of date: the plan has changed since this trial began.")
  finish_trial(tab)
  expect is_marked(tab) and tab.texts(css("h3"))[0] == "The first plan, with the match"
}

fn progress(tab: BrowserTab) -> F64 { tab.value(css("progress")).to_float() else panic("a number") }

test "a trial shows its progress, and canceling it leaves the last results" {
  set_time_limit(5m)
  tab = open_trial_board()
  try_with(tab, :fair)
  before = results(tab)
  tab.type("Outing", "football")
  tab.click("Try a day")
  wait(100ms)
  early = progress(tab)
  wait(100ms)
  expect 0.0 < early < progress(tab) < 1.0
  tab.click("Cancel")
  wait(2s)
  expect tab.is_visible("The trial was canceled.") and results(tab) == before
  expect tab.is_focused("Try a day")
}

test "the town, the plan and Undo are as they would have been with no trial" {
  set_time_limit(5m)
  (tab, twin) = (open_tab("/"), open_tab("/", browser: "another"))
  for it in [tab, twin] {
    it.set_frame_rate(4)
    for label in ["Add a bus to Red", "Add a bus to Blue", "Undo", "Try a day…"] { it.click(label) }
  }

  try_with(tab, :fair)
  wait(2s)
  expect tab.texts(css("aside")) == twin.texts(css("aside"))
  expect tab.stored(:local, "plan") == twin.stored(:local, "plan")
  for label in ["Redo", "Undo", "Undo"] {
    for it in [tab, twin] { it.click(label) }
    expect shares(tab) == shares(twin)
  }

  expect tab.is_disabled("Undo")
}

test "a deleted plan isn't chosen to try against when its name is used again" {
  tab = open_kept_board()
  keep_as(tab, "Mine")
  tab.click("Try a day…")
  tab.type("Against", "“Mine”")
  expect tab.value("Against") == "“Mine”"
  for button in ["Kept plans…", "Delete Mine", "Delete"] { tab.click(button) }
  keep_as(tab, "Mine")
  tab.click("Try a day…")
  expect tab.value("Against") == ""
}
