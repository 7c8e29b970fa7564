import test_tabs { css, open_tab }
import ../rules/day { Period }
import ../rules/guide { Guide }
import ../rules/inherited

with test_tabs

test "a neighborhood lists the others, with their shares of the evening's trips" {
  tab = open_tab("/")
  expect tab.is_visible("You plan the buses")
  tab.click("The Exchange")
  expect tab.is_visible("From The Exchange") and tab.count(css(".destinations button")) == 10

  // Highfield's 4 stops count 12 each, of 257 outside The Exchange.
  evening = Period { tide: :evening, outing: :football }
  trips =
    outlook.between(Guide(inherited.plan()), evening, :exchange, Neighborhood.highfield.stops())
  expect tab.texts(css(".destinations button"))[1]
    == "Highfield 19% · {minutes(trips?.seconds else 0.0)}"

  tab.click(css(".destinations button", showing: "Highfield"))
  expect tab.texts(css(".neighborhood[aria-pressed=true]")) == ["Highfield", "The Exchange"]
  tab.click("Put away")
  expect tab.is_visible("You plan the buses")
}
