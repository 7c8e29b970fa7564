import test_tabs { BrowserTab, css, open_tab }
import ../rules/guide { Guide }
import ../rules/samples { Edit }
import ./helpers { tip }

with test_tabs

fn board_at(neighborhood: Str, stop: Str, destination: Stop) -> BrowserTab {
  tab = open_tab("/")
  tab.click(neighborhood)
  tab.click(stop)
  tab.type("Going to", destination.name)
  tab
}

test "the local is worth boarding until the express comes often enough" {
  tab = board_at("The Orchards", "Cider Press", :exchange)

  // The drive takes 11 minutes, and each call on the way adds one.
  expect tab.texts(css(".offers .service")) == ["Orange to Heath", "Red to Gasworks"]
  expect tab.texts(css(".offers .onward")) == ["13.0 min", "15.0 min"]
  expect tab.texts(css(".offers .share")) == ["46% board", "54% board"]
  expect tip(tab, css(".bar i")) == "Waiting for the better lines: 21.0 min"
  expect tab.texts(css(".tick")).join("|") == "|tick 21.0 min"
  expect tab.texts(css(".verdict"))
    == ["Take Orange or Red, whichever comes first. Expect 17.8 min in all."]

  // Orange's round trip is 56 minutes, so 30 buses bring its wait under the two that Red loses.
  for _ in 0..23 { tab.click("Add a bus to Orange") }
  expect tab.texts(css(".offers .share")) == ["100% board", "let it pass"]
  expect tab.texts(css(".verdict")) == ["Wait for Orange, and expect 14.9 min in all."]
}

test "riders walk where that's quicker than any bus" {
  tab = board_at("The Orchards", "Pear Lane", :beehives)
  expect tab.texts(css(".verdict")) == ["Walk to Beehives, and expect 13.9 min in all."]
  expect tab.texts(css(".offers .share")) == ["they walk"]
}

test "a line that's worth boarding in both directions is named once" {
  tab = board_at("College Hill", "Library", :pier)
  expect tab.texts(css(".offers .service")) == ["Yellow to Allotments", "Yellow to Quarry"]
  expect tab.texts(css(".verdict"))
    == ["Take Yellow (either way), whichever comes first. Expect 53.7 min in all."]
}

test "the verdict names each line of the set once, and says which go either way" (
  changes: List<Edit>,
  at: Stop,
) {
  guide = Guide(samples.edited(changes))
  for to in Stop.all.filter(stop => stop != at) {
    advice = guide.advice(at, to)

    // A walk names no line, though it may lead to Orchard Green.
    if advice.walk_to is some(next) {
      expect verdict(advice).starts_with("Walk to {next.title}, and expect")
      continue
    }

    for color in Color.all {
      ways =
        [true, false].count(is_outbound => advice.boards(services.Service { color, is_outbound }))
      expect verdict(advice).split_text(color.title()).list().size - 1 == min(ways, 1)
      expect verdict(advice).contains("{color.title()} (either way)") == (ways == 2)
    }
  }
}

test "lines that tie for best have no better ones to wait for" {
  tab = board_at("Old Town", "Market", :bridgefoot)
  expect tab.texts(css(".offers .onward")) == ["4.4 min", "4.4 min", "4.4 min", "17.3 min"]
  expect tab.count(css(".bar i")) == 1
  expect tip(tab, css(".bar i")) == "Waiting for the better lines: 6.9 min"
  expect tab.texts(css(".tick")).join("|") == "|||tick 6.9 min"
}
