// What a tab is in the middle of, while the plan changes under it.
import json
import random { Rng }
import test_tabs { BrowserTab, css, open_tab }
import ../rules/city { Stop }
import ../rules/inherited
import ../rules/plan { Color, Plan }
import ../rules/samples
import ../rules/shelf { Kept }
import ./helpers { drawn_calls, keep_as, pick, store_plan, trade_with, trading_with }

with test_tabs

fn saved_plan(tab: BrowserTab) -> Plan {
  text = tab.stored(:local, "plan") else return inherited.plan()
  json.decode<Plan>(text)
}

fn calls_in(plan: Plan, color: Color) -> List<Stop>? { plan.lines.get(color)?.calls }

type Upset = redraw | close | move_bus | undo | redo | start_over

// Changes the plan without leaving the board. What's stored is heard as another tab's change.
fn upset(tab: BrowserTab, color: Color, edit rng: Rng) {
  var plan = saved_plan(tab)
  match Upset.all[rng.below(Upset.all.size)] {
    :redraw => samples.apply(edit plan, :draw(color, [:heath, Stop.all[rng.below(3)]]))
    :close => plan.close(color)
    :move_bus => plan.move_bus(plan.colors()[0], color)
    :undo => return tab.press("ctrl+z")
    :redo => return tab.press("ctrl+shift+z")
    :start_over => return tab.click("Start over")
  }

  store_plan(tab, plan)
}

type Ending = saved | declined | agreed | opened

test "whatever happens during a redrawing, Save replaces changed calls only by agreement" {
  set_time_limit(5m)
  var rng = random.new(1), endings = Set<Ending>()
  tab = open_tab("/")
  for _ in 0..60 {
    if saved_plan(tab).lines.size > 7 { tab.click("Start over") }
    at_first = saved_plan(tab)
    color = at_first.colors()[rng.below(at_first.lines.size)]
    pick(tab, color.title())
    fresh = Stop.all.filter(stop => not at_first.lines[color].calls.has(stop))
    tab.type("Add a stop", fresh[rng.below(fresh.size)].name)
    drawing = drawn_calls(tab)
    var was_removed = false
    for _ in 0..rng.below(4) {
      upset(tab, color, edit rng)
      if not saved_plan(tab).lines.has(color) { was_removed = true }
    }

    before = saved_plan(tab)
    has_changed = not was_removed and calls_in(before, color) != calls_in(at_first, color)
    expect tab.has_text(css(".board"), "has changed") == has_changed
    tab.click(if was_removed { "Open the line" } else { "Save" })
    expect tab.is_visible("Replace") == has_changed
    var ending = if was_removed { Ending.opened } else { Ending.saved }
    if has_changed {
      ending = if rng.below(2) == 0 { :agreed } else { :declined }
      tab.click(if ending == :agreed { "Replace" } else { "Cancel" })
    }

    endings.add(ending)
    after = saved_plan(tab)
    if ending == :declined {
      expect after == before and drawn_calls(tab) == drawing
      tab.click("Put away")
      continue
    }

    drawn = if was_removed { before.spare_color() } else { color }
    for it in Color.all {
      if it == drawn {
        expect after.lines[it].calls.map(stop => Text(stop.title)) == drawing
      } else {
        expect calls_in(after, it) == calls_in(before, it)
      }
    }
  }

  expect endings.size == Ending.all.size
}

test "a chosen partner stays until its line goes, by any means, and then there's none" {
  set_time_limit(5m)
  var rng = random.new(1), chosen: Color? = none, comebacks = 0
  tab = open_tab("/")
  for _ in 0..30 {
    color = [Color.red, Color.pink][rng.below(2)]
    if saved_plan(tab).lines.has(color) {
      trade_with(tab, color.name)
      chosen = color
    }

    for _ in 0..5 {
      upset(tab, color, edit rng)
      plan = saved_plan(tab)
      if chosen is some(it) and not plan.lines.has(it) { chosen = none }
      if chosen is none and plan.lines.has(color) { comebacks += 1 }
      expect trading_with(tab) == (chosen?.name else "")
    }
  }

  expect comebacks >= 5
}

test "a plan that's chosen to try against stays until it goes, by any means, and then there's none" {
  mine = Kept { name: "Mine", plan: inherited.plan() }
  other = Kept { name: "Other", plan: samples.more_orange() }
  tab = open_tab("/")
  tab.click("Try a day…")

  // Another tab may delete a plan and keep another under its name before this one hears of it.
  for (meanwhile, is_still_there) in [
    (shelf.to_text([other, mine]), true),
    (shelf.to_text([other]), false),
    (shelf.to_text([Kept { ..other, name: "Mine" }]), false),
    ("damaged", false),
  ] {
    tab.store(:local, "kept", shelf.to_text([mine]))
    tab.type("Against", "“Mine”")
    for text in [meanwhile, shelf.to_text([mine])] {
      tab.store(:local, "kept", text)
      expect tab.value("Against") == if is_still_there { "“Mine”" } else { "" }
    }
  }

  tab.type("Against", "“Mine”")
  tab.click("Kept plans…")
  keep_as(tab, "Other")
  for button in ["Delete Other", "Delete", "Try a day…"] { tab.click(button) }
  expect tab.value("Against") == "“Mine”"
}
