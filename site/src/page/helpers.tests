// What the page's tests share: ways to work the page, and to read what it shows. The helpers that
// look at the map's picture are in ../looking.tests.
import json
import test_tabs { BrowserTab, becomes_true, css, open_blank_tab, open_tab }
import ../rules/day { Outing }
import ../rules/guide { Guide }
import ../rules/inherited
import ../rules/plan { Plan }
import ../rules/town { Town }
import ./world

// ## The page

pub fn open_on_a_phone(width: Int, height: Int) -> BrowserTab {
  tab = open_blank_tab()
  tab.add_touch_screen()
  tab.set_frame_rate(2)
  tab.resize(width, height)
  tab.visit("/")
  tab
}

// A page that's already open hears of it as another tab's change.
pub fn store_plan(tab: BrowserTab, plan: Plan) { tab.store(:local, "plan", json.encode(plan)) }

// The page's town always has the same seed, so this twin of it says what the page should show, once
// it has been open for this much of the town's time.
pub fn twin_after(seconds: Int, plan: Plan? = none) -> Town {
  var twin = Town(Guide(plan else inherited.plan()), 1)
  twin.run_until(world.opening_time + seconds)
  twin
}

// ## The keyboard

pub fn tab_to(tab: BrowserTab, target: Str) {
  for _ in 0..100 {
    if tab.is_focused(target) { return }
    tab.press("tab")
  }

  panic("Tab never reaches {target}")
}

pub fn enter(tab: BrowserTab, target: Str) {
  tab_to(tab, target)
  tab.press("enter")
}

// ## The list of lines

// Each line's number of buses, in order.
pub fn shares(tab: BrowserTab) -> Text { tab.texts(css(".stepper b")).join(" ") }

pub fn fleet_status(tab: BrowserTab) -> Text {
  [text] = tab.texts(css(".fleet [role=status]")) else panic("the list has one status")
  text
}

pub fn tip(tab: BrowserTab, target: Str) -> Text? { tab.attribute(target, "data-tip") }

pub fn line_name(line: Str) -> Text { css(".name", showing: line) }
pub fn pick(tab: BrowserTab, line: Str) { tab.click(line_name(line)) }

pub fn trade_with(tab: BrowserTab, color: Str) { tab.type(css(".fleet select"), color) }

// The color that's chosen in "Trade with", which is empty for any line.
pub fn trading_with(tab: BrowserTab) -> Text { tab.value(css(".fleet select")) }

// ## Drawing

pub fn start_a_line(tab: BrowserTab, stops: [Text]) {
  tab.click("Draw a new line")
  for stop in stops { tab.type("Add a stop", stop) }
}

pub fn drawn_calls(tab: BrowserTab) -> List<Text> { tab.texts(css(".chips button")) }

// It leaves that line's drawing board open.
pub fn calls_of(tab: BrowserTab, line: Str) -> List<Text> {
  pick(tab, line)
  drawn_calls(tab)
}

// ## Kept plans

pub fn open_kept_board() -> BrowserTab {
  tab = open_tab("/")
  tab.click("Kept plans…")
  tab
}

pub fn keep_as(tab: BrowserTab, name: Str) {
  tab.type("Name", name)
  tab.press("enter")
}

// ## Trials

pub fn open_trial_board() -> BrowserTab {
  tab = open_tab("/")
  tab.set_frame_rate(4)
  tab.click("Try a day…")
  tab
}

pub fn finish_trial(tab: BrowserTab) { expect becomes_true(10s, () => tab.is_visible("Done.")) }

pub fn try_with(tab: BrowserTab, outing: Outing) {
  tab.type("Outing", outing.name)
  tab.click("Try a day")
  finish_trial(tab)
}
