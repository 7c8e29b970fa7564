import test_tabs { css, open_tab, wait }
import ./helpers { twin_after }

with test_tabs

test "the clock runs at the chosen speed" {
  tab = open_tab("/")
  tab.set_frame_rate(5)
  expect tab.texts(css(".clock h2, .clock p")) == ["Mon 17:15", "Evening rush"]
  wait(16s)
  expect tab.is_visible("Mon 17:25")
  tab.click("Pause")
  wait(5s)
  expect tab.is_visible("Mon 17:25")
  tab.click("Fastest")
  wait(10s)
  expect tab.has_text(css(".clock"), "Mon 19:") and tab.is_visible("Off to the match")
}

test "the counts are the town's" {
  twin = twin_after(0)
  waiting = twin.crowd.queues.flat_map(queue => queue)
  tab = open_tab("/")
  expect tab.texts(css(".counts div")) == [
    "Riding {twin.crowd.aboard.sum(riders => riders.size)}",
    "Walking {twin.crowd.walkers.size}",
    "Waiting {waiting.size}",
    "Left behind {waiting.count(rider => rider.was_left_behind)}",
  ]
  average = F64(twin.today.journey_seconds) / F64(twin.today.arrivals) / 60.0
  expect tab.texts(css(".scores div"))[0] == "Journeys today {average.to_fixed(1)} min"
}
