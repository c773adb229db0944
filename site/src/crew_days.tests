import test_tabs { css }
import ./steps { open_linden_court }

with test_tabs

test "each crew's days are told, with who blocked it" {
  tab = open_linden_court()
  expect tab.texts(css(".summary")) == [
    "Worked 30 days, and never stopped.",
    "Worked 30 days, and never stopped.",
    "Worked 30 days, and spent 5 off site.",
    "Worked 30 days, and spent 2 blocked by the plasterers and 3 waiting on drying.",
    "Worked 30 days, and spent 5 waiting on drying.",
    "Worked 30 days, and spent 3 blocked by the plasterers and 2 waiting on drying.",
  ]
  expect steps.bar_parts(tab, ".crew[data-trade=screed] .bar", 35) == "30 2 3"
  expect steps.bar_parts(tab, ".crew[data-trade=plaster] .bar", 35) == "30 5"
}

test "only the brushed floors and weeks count" {
  tab = open_linden_court()
  tab.type("First floor", "8")
  tab.type("Last week", "8")
  expect tab.texts(css(".summary"))[2..5] == [
    "Worked 3 days, and spent 5 off site.",
    "Worked 0 days, and spent 2 blocked by the plasterers.",
    "No days here.",
  ]
}

test "the daily record follows the cursor" {
  tab = open_linden_court()
  tab.type("Day", "38")
  expect tab.is_visible("Thu 23 Apr, in week 8.")
  expect tab.texts(css(".record span + span")) == [
    "Finished",
    "Finished",
    "At work on floor 8",
    "Kept off floor 8 by the plasterers",
    "At work on floor 5",
    "At work on floor 4",
  ]
  tab.type("Day", "37")
  expect tab.is_visible("Off site, with floor 8 waiting")
  tab.type("Day", "40")
  expect tab.is_visible("Waiting for floor 8 to dry")
}
