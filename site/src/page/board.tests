import test_tabs { BrowserTab, css, open_tab, wait }
import ../rules/city { Stop }
import ../rules/plan { Color }
import ../rules/samples
import ./helpers {
  enter, finish_trial, keep_as, line_name, open_on_a_phone, pick, store_plan, tab_to, try_with,
}

with test_tabs

fn window_of(width: Int) -> BrowserTab {
  tab = open_tab("/")
  tab.set_frame_rate(2)
  tab.resize(width, 700)
  tab
}

test "destinations and bars can be read in a window that's half of a screen" {
  tab = window_of(960)
  tab.click("Old Town")
  expect not tab.overflows_horizontally(css(".destinations button"))
  tab.click("Market")
  expect tab.bounding_box(css(".offers li:first-child .bar")).width >= 80
}

// Nothing spills out of its box, or hangs below the board where it can't be scrolled to.
fn check_fit(tab: BrowserTab) {
  expect not tab.overflows_horizontally(css("html, .board, .board div, .board li, .board button"))
  (board, lead) = (tab.bounding_box(css(".board")), tab.bounding_box(css(".lead > :last-child")))
  expect lead.y + lead.height <= board.y + board.height
}

test "every board fits, at any width from a phone's to a desktop's" {
  set_time_limit(5m)
  tab = window_of(360)
  for width in 360..=1440 by 30 {
    tab.resize(width, 700)
    check_fit(tab)
    tab.click("Old Town")
    check_fit(tab)
    longest = ".destinations button:nth-child(7)"
    expect tab.bounding_box(css("{longest} b")).y >= tab.bounding_box(css(longest)).y
    tab.click("Market")
    check_fit(tab)
    expect tab.bounding_box(css(".offers li:first-child .bar")).width >= 60
    pick(tab, "Green")
    check_fit(tab)
    tab.click("Put away")
  }
}

test "a verdict that names nine lines stays on the board" {
  calls: List<Stop> = [:cathedral, :market, :bridgefoot]
  plan = samples.plan_of(Color.all.map(color => (color, if color == :red { 12 } else { 6 }, calls)))
  tab = window_of(1280)
  store_plan(tab, plan)
  tab.click("Old Town")
  tab.click("Market")
  expect tab.count(css(".offers li")) == 9
  check_fit(tab)
}

test "a comparison and six kept plans fit at any width, with the longest names and figures" {
  set_time_limit(5m)
  tab = window_of(360)
  store_plan(tab, samples.bottleneck())
  tab.click("Kept plans…")
  for k in 0..6 { keep_as(tab, "{"W".repeat(23)}{k}") }
  tab.click("Start over")
  tab.click("Try a day…")
  tab.type("Against", "“{"W".repeat(23)}5”")
  try_with(tab, :fair)
  tab.click(css(".places .segmented button:last-child"))
  tab.click("Undo")
  for width in 360..=1440 by 60 {
    tab.resize(width, 700)
    tab.click("Kept plans…")
    check_fit(tab)

    // Only the chart scrolls sideways.
    tab.click("Try a day…")
    expect not tab.overflows_horizontally(
      css("html, .board, .controls, .results, .places, .places button")
    )
    figures = tab.bounding_box(css(".figures"))
    expect tab.bounding_box(css(".figures table")).width <= figures.width + 20
    expect tab.bounding_box(css("canvas")).height >= 300
  }
}

test "a plan is kept and tried by keyboard on a phone, and a place's worst hour comes into view" {
  set_time_limit(5m)
  tab = window_of(390)
  enter(tab, "Kept plans…")
  expect 0 < tab.bounding_box(css("#board-title")).y - tab.bounding_box(css("canvas")).height < 350
  tab_to(tab, "Name")
  for key in ["m", "e", "enter"] { tab.press(key) }
  enter(tab, "Add a bus to Red")
  enter(tab, "Put in force: me")
  expect tab.is_focused("me is in force")

  enter(tab, "Try a day…")
  tab_to(tab, "Outing")
  tab.type("Outing", "fair")
  enter(tab, "Try a day")
  finish_trial(tab)
  enter(tab, "1: Blue toward Dunes at Market")
  wait(1s)
  (cell, map) = (tab.bounding_box(css("#worst-hour")), tab.bounding_box(css("canvas")))
  expect map.y + map.height <= cell.y <= 700 - cell.height and 120 < cell.x <= 390 - cell.width
}

// The map is at the top of the window, and these are under it in order, each whole.
fn check_in_view(tab: BrowserTab, height: Int, selectors: [Str]) {
  var bottom = 0.0
  for selector in ["canvas"] + selectors {
    box = tab.bounding_box(css(selector))
    expect box.y >= bottom and box.height > 0
    bottom = box.y + box.height
  }

  expect bottom <= F64(height)
}

test "on a phone, the drawing board comes into view under the map" {
  set_time_limit(5m)
  for button in [css(".draw"), line_name("Violet")] {
    tab = open_on_a_phone(390, 844)
    tab.scroll_by(css("aside"), 0, 2000)
    expect tab.bounding_box(css(".board h2")).y < 0
    tab.tap(button)
    check_in_view(tab, 844, [".board h2", ".actions .primary", ".calls p"])
    tab.close()
  }
}

test "every button in the panel that opens a board shows it, on a phone held either way" {
  set_time_limit(5m)
  tab = open_on_a_phone(390, 844)
  for (width, height) in [(390, 844), (360, 640), (844, 390)] {
    tab.resize(width, height)
    for button in [
      ".boards button:first-child",
      ".boards button:last-child",
      ".draw",
      "li:first-child .name",
      "li:last-child .name",
    ] {
      // From the top of the page, a tap scrolls down only as far as its button.
      for scroll in [2000.0, -2000.0] {
        tab.scroll_by(css("aside"), 0, scroll)
        tab.tap(css(".fleet {button}"))
        check_in_view(tab, height, [".board h2"])
        check_in_view(tab, height, [".board .primary"])

        // The next tap finds another board open. Quicker taps could count as a double press.
        wait(1s)
        tab.tap(css("li:nth-child(2) .name"))
        wait(1s)
      }
    }
  }
}
