import test_tabs { css, open_tab }
import ./helpers { fleet_status, shares }

with test_tabs

test "the plan outlasts a reload, until the planner starts over" {
  tab = open_tab("/")
  tab.click("Add a bus to Red")
  tab.reload()
  expect shares(tab) == "10 7 9 10 8 8 8"
  tab.click("Start over")
  expect shares(tab) == "9 7 9 10 9 8 8"
  tab.click("Undo")
  expect shares(tab) == "10 7 9 10 8 8 8"
}

test "a plan that was saved before there were kept plans still opens" {
  tab = open_tab("/")
  tab.store(
    :local,
    "plan",
    `{"lines":[["red",{"calls":["dunes","pier"],"buses":41}],["blue",{"calls":["mint","heath"],"buses":19}]]}`,
  )
  tab.reload()
  expect shares(tab) == "41 19"
}

test "a saved plan that has gained a bus is refused" {
  tab = open_tab("/")
  tab.click("Add a bus to Red")
  text = tab.stored(:local, "plan") else panic("it was saved")
  expect text.contains(`"buses":7`)
  tab.store(:local, "plan", text.replace(`"buses":7`, `"buses":8`))
  tab.reload()
  expect shares(tab) == "9 7 9 10 9 8 8"
}

test "two tabs share one plan, and neither can undo the other's change" {
  (first, second) = (open_tab("/"), open_tab("/"))
  first.click("Add a bus to Red")
  second.click("Take a bus from Yellow")
  expect shares(first) == "10 7 8 10 8 9 8" and shares(second) == shares(first)
  expect first.is_disabled("Undo")
}

test "the plan can still be changed when it can't be saved" {
  tab = open_tab("/")
  tab.set_storage_full(true)
  tab.click("Add a bus to Red")
  expect shares(tab) == "10 7 9 10 8 8 8"
}

test "the status and the change in riders are of the last change, if it was made in this tab" {
  first = open_tab("/")
  first.click("Start over")
  expect fleet_status(first) == "" and first.is_disabled("Undo")
  first.click("Add a bus to Red")
  expect fleet_status(first) == "Moved a bus from Teal to Red."
  expect first.texts(css(".use small"))[0] == "9,353 +354"
  open_tab("/").click("Take a bus from Yellow")
  expect fleet_status(first) == "" and first.texts(css(".use small"))[0] == "9,321 a day"
}
