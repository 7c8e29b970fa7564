import json
import test_tabs { BrowserTab, css, open_tab }
import ../rules/city { Stop }
import ../rules/plan { Color }
import ../rules/samples

with test_tabs

fn window_of(width: Int) -> BrowserTab {
  tab = open_tab("/")
  tab.set_frame_rate(2)
  tab.resize(width, 700)
  tab
}

test "destinations and bars can be read in a window that's half of a screen" {
  tab = window_of(960)
  tab.click("Old Town")
  expect not tab.overflows_horizontally(css(".destinations button"))
  tab.click("Market")
  expect tab.bounding_box(css(".offers li:first-child .bar")).width >= 80
}

// Nothing spills out of its box, or hangs below the board where it can't be scrolled to.
fn check_fit(tab: BrowserTab) {
  expect not tab.overflows_horizontally(css("html, .board, .board div, .board li, .board button"))
  (board, lead) = (tab.bounding_box(css(".board")), tab.bounding_box(css(".lead > :last-child")))
  expect lead.y + lead.height <= board.y + board.height
}

test "every board fits, at any width from a phone's to a desktop's" {
  set_time_limit(5m)
  tab = window_of(360)
  for width in 360..=1440 by 30 {
    tab.resize(width, 700)
    check_fit(tab)
    tab.click("Old Town")
    check_fit(tab)
    longest = ".destinations button:nth-child(7)"
    expect tab.bounding_box(css("{longest} b")).y >= tab.bounding_box(css(longest)).y
    tab.click("Market")
    check_fit(tab)
    expect tab.bounding_box(css(".offers li:first-child .bar")).width >= 60
    tab.click(css(".name", showing: "Green"))
    check_fit(tab)
    tab.click("Put away")
  }
}

test "a verdict that names nine lines stays on the board" {
  calls: List<Stop> = [:cathedral, :market, :bridgefoot]
  plan = samples.plan_of(Color.all.map(color => (color, if color == :red { 12 } else { 6 }, calls)))
  tab = window_of(1280)
  tab.store(:local, "plan", json.encode(plan))
  tab.click("Old Town")
  tab.click("Market")
  expect tab.count(css(".offers li")) == 9
  check_fit(tab)
}
