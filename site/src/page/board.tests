import test_tabs { BrowserTab, css, open_tab }

with test_tabs

fn window_of(width: Int) -> BrowserTab {
  tab = open_tab("/")
  tab.set_frame_rate(2)
  tab.resize(width, 700)
  tab
}

test "destinations and bars can be read in a window that's half of a screen" {
  tab = window_of(960)
  tab.click("Old Town")
  expect not tab.overflows_horizontally(css(".destinations button"))
  tab.click("Market")
  expect tab.bounding_box(css(".offers li:first-child .bar")).width >= 80
}
