import test_tabs { css, open_tab }

test "the chart runs from seven in the morning, with its tallest reading at the top" {
  readings = [
    Reading { time: 7 * day.hour, waiting: 0, left_behind: 0 },
    Reading { time: 19 * day.hour, waiting: 800, left_behind: 400 },
  ]
  expect area(readings, 800, reading => reading.waiting) == "0,56 0,56 144,0 144,56"
  expect curve(readings, 800, reading => reading.left_behind) == "0,56 144,28"
  expect area([], 800, reading => reading.waiting) == ""
}

test "the page charts the afternoon so far, up to the present counts" with test_tabs {
  tab = open_tab("/")
  for (kind, count) in [("waiting", 2), ("left-behind", 3)] {
    shown = tab.texts(css(".counts dd"))[count].to_int() else panic("a count is a number")
    points = tab.attribute(css("polygon.{kind}"), "points") else ""
    expect points.starts_with("109,56 ") and points.ends_with(" 123,{56 - shown * 56 / 500} 123,56")
  }
}
