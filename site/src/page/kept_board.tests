import json
import test_tabs { BrowserTab, css, open_tab, wait }
import ../rules/samples
import ./helpers { keep_as, open_kept_board, shares, tip, trade_with }

with test_tabs

fn listed(tab: BrowserTab) -> List<Text> { tab.texts(css(".kept .title")) }

test "a kept plan outlasts Start over and a reload, and putting it in force is one change" {
  tab = open_kept_board()
  trade_with(tab, "red")
  tab.click("Add a bus to Blue")
  keep_as(tab, " Mine ")
  expect listed(tab) == ["Mine"] and tab.is_visible("Mine is in force")
  for (name, why) in [
    ("Mine", "A kept plan already has that name."),
    ("  ", "Give the plan a name."),
    ("Twenty-five letters long.", "A name can have at most 24 characters."),
  ] {
    keep_as(tab, name)
    expect tab.texts(css(".board [role=alert]")) == [why] and listed(tab) == ["Mine"]
  }

  tab.click("Start over")
  tab.reload()
  tab.click("Kept plans…")
  saved = tab.stored(:local, "kept")
  tab.click("Put in force: Mine")
  expect shares(tab) == "8 7 9 10 9 9 8" and tab.is_visible("Put “Mine” in force.")
  tab.click("Undo")
  expect shares(tab) == "9 7 9 10 9 8 8" and tab.is_disabled("Undo")
  expect tab.texts(css(".kept .shares b")).join(" ") == "8 7 9 10 9 9 8"
  expect tab.stored(:local, "kept") == saved
}

test "the town's buses move to the lines of a plan that's put in force" {
  tab = open_kept_board()
  tab.set_frame_rate(4)
  tab.store(:local, "kept", json.encode(Kept {
    name: "Beach",
    plan: samples.edited([:draw(:pink, [:quarry, :pear_lane, :beehives, :dunes])]),
  }))

  tab.click("Put in force: Beach")
  tab.click("Fastest")
  wait(5s)
  expect tip(tab, css(".fleet li:last-child .gauge"))?.starts_with("0%") == false
}

test "two tabs share six places, and neither loses the other's plans" {
  (first, second) = (open_kept_board(), open_kept_board())
  for k in 0..3 {
    first.type("Name", "a{k}")
    second.type("Name", "b{k}")
    for tab in [first, second] { tab.click("Keep") }
  }

  keep_as(first, "c")
  expect first.is_visible("You can keep only 6 plans. Delete one first.")
  second.click("Delete a1")
  second.click("Cancel")
  expect listed(first).size == 6
  second.click("Delete a1")
  second.click("Delete")
  expect second.is_focused(css("#board-title"))
  first.click("Keep")
  expect listed(first) == ["a0", "b0", "b1", "a2", "b2", "c"] and listed(second) == listed(first)
}

test "a damaged plan is left out, and the others outlast the next save" {
  tab = open_kept_board()
  for name in ["a", "b", "c"] { keep_as(tab, name) }
  text = tab.stored(:local, "kept") else panic("they were saved")
  tab.store(:local, "kept", text.replace(`"name":"b",`, `"name":"b`))
  tab.reload()
  tab.click("Kept plans…")
  keep_as(tab, "d")
  tab.reload()
  tab.click("Kept plans…")
  expect listed(tab) == ["a", "c", "d"]
}

test "the board takes the focus, and typing a name works no shortcut" {
  tab = open_kept_board()
  expect tab.is_focused(css("#board-title"))
  tab.press_in("Name", "p")
  expect tab.attribute("Pause", "aria-pressed") == "false"
}

test "a name can't differ from a kept one only in its spaces" {
  tab = open_kept_board()
  for name in ["a b", "a  b"] { keep_as(tab, name) }
  expect tab.texts(css(".board [role=alert]")) == ["A kept plan already has that name."]
  keep_as(tab, "ab")
  expect listed(tab) == ["a b", "ab"]
}

test "plans that were kept when their names could differ only in spaces are all still there" {
  tab = open_kept_board()
  twins = ["a b", "a  b"].map(name => json.encode(Kept { name, plan: samples.more_orange() }))
  tab.store(:local, "kept", twins.join("\n"))
  tab.reload()
  tab.click("Kept plans…")
  expect listed(tab) == ["a b", "a b"]
  for name in ["c", "d"] { keep_as(tab, name) }
  for button in ["Delete d", "Delete"] { tab.click(button) }
  tab.reload()
  tab.click("Kept plans…")
  expect listed(tab) == ["a b", "a b", "c"]
  expect tab.stored(:local, "kept")?.starts_with(twins.join("\n")) == true
}

test "a saved name may differ from another only in spaces but not in case, and a new one in neither" {
  tab = open_tab("/")
  saved =
    ["a b", "a  b", "A B"].map(name => json.encode(Kept { name, plan: samples.more_orange() }))
  tab.store(:local, "kept", saved.join("\n"))
  tab.reload()
  tab.click("Kept plans…")
  expect listed(tab) == ["a b", "a b"]
  tab.click(css(".kept li:first-child .icon"))
  tab.click("Delete")
  expect listed(tab) == ["a b"] and tab.stored(:local, "kept") == saved[1]
  keep_as(tab, "a b")
  expect tab.texts(css(".board [role=alert]")) == ["A kept plan already has that name."]
}
