import test_tabs { BrowserTab, css }
import ../rules/city { Neighborhood }
import ../rules/inherited
import ../rules/samples { tried }
import ./helpers { keep_as, open_trial_board, store_plan, trade_with, try_with }

with test_tabs

fn column(tab: BrowserTab, within: Str, number: Int) -> List<Text> {
  tab.texts(css("{within} td:nth-child({number})"))
}

test "against itself, every difference is zero and it's too close to tell" {
  set_time_limit(5m)
  tab = open_trial_board()
  tab.type("Against", "The first plan")
  try_with(tab, :fair)
  expect column(tab, ".figures", 2) == column(tab, ".figures", 3)
  expect column(tab, ".figures", 4) == List.filled(7, "±0")
  expect column(tab, ".changes", 2) == List.filled(10, "no change")
  expect tab.texts(css(".verdict"))
    == ["Too close to tell: the averages are under 30 seconds apart."]
}

test "a comparison has both plans' figures, their differences, and either's places and charts" {
  set_time_limit(5m)
  (ours, theirs) = (tried(samples.more_orange(), :fair), tried(inherited.plan(), :fair))
  (some(slow), some(usual)) =
    (ours.findings().figures.times, theirs.findings().figures.times) else panic("some arrived")
  left = [ours, theirs].map(it => it.findings().crowding.left_behind.size)

  tab = open_trial_board()
  trade_with(tab, "green")
  for _ in 0..6 { tab.click("Add a bus to Orange") }
  tab.type("Against", "The first plan")
  try_with(tab, :fair)
  gap = minutes(slow.average() - usual.average())
  expect tab.texts(css("h3, .verdict")) == [
    "Your plan against the first plan, with the fair",
    "Your plan is {gap} worse on the average journey.",
  ]
  expect tab.texts(css(".figures th"))
    == ["The whole day", "Your plan", "The first plan", "Difference"]
  expect tab.texts(css(".figures td"))[..4] == ["Trips arrived", "33,800", "33,800", "±0"]
  expect tab.texts(css(".figures td"))[12..16]
    == ["Average journey", minutes(slow.average()), minutes(usual.average()), "+{gap}"]
  expect column(tab, ".figures", 4)[6] == signed(F64(left[0] - left[1]))
  expect column(tab, ".changes", 1) == Neighborhood.all.map(it => copy it.title)
  expect column(tab, ".changes", 2) == Neighborhood.all.map(
    from => better_or_worse(Change(from, ours.outcomes(), theirs.outcomes()).average() else 0.0)
  )

  expect tab.texts(css(".places b")).has("Violet toward Shipyard at Boathouse")
  tab.type("Line and direction", "green-out")
  starved = tab.texts(css(".chart td"))
  tab.click(css(".places .segmented button:last-child"))
  expect tab.is_visible("1: Blue toward Dunes at Market")
    and tab.texts(css(".places b"))[0] == "Blue toward Dunes at Market"
  expect tab.value("Line and direction") == "green-out" and tab.texts(css(".chart td")) != starved
}

test "a kept plan can be the rival, and its results outlast it" {
  set_time_limit(5m)
  tab = open_trial_board()
  store_plan(tab, samples.bottleneck())
  tab.click("Kept plans…")
  keep_as(tab, "The first plan")
  tab.click("Start over")
  tab.click("Try a day…")
  tab.type("Against", "“The first plan”")
  try_with(tab, :fair)
  tab.store(:local, "kept", "")
  expect tab.value("Against") == ""
  expect tab.texts(css("h3")) == ["The first plan against “The first plan”, with the fair"]
  expect tab.has_text(css(".verdict"), "min better")

  figures = tried(samples.bottleneck(), :fair).findings().figures
  expect column(tab, ".figures", 3)[..3]
    == [figures.arrived, figures.unfinished, figures.skipped].map(it => it.with_commas())
  expect column(tab, ".figures", 4)[1] == "−{figures.unfinished}"

  // The rival has no Violet line to chart.
  tab.type("Line and direction", "violet-out")
  tab.click(css(".places .segmented button:last-child"))
  expect tab.value("Line and direction").starts_with("red-")
}
