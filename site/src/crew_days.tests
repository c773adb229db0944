import test_tabs { css, open_tab }
import ./model
import ./regions { Region, Span }
import ./sites
import ./steps { open_linden_court }

with test_tabs

test "each crew's days are told, with who blocked it" {
  tab = open_linden_court()
  expect tab.texts(css(".summary")) == [
    "Worked 30 days, and never stopped.",
    "Worked 30 days, and never stopped.",
    "Worked 30 days, and spent 5 off site.",
    "Worked 30 days, and spent 2 blocked by the plasterers and 3 waiting on drying.",
    "Worked 30 days, and spent 5 waiting on drying.",
    "Worked 30 days, and spent 3 blocked by the plasterers and 2 waiting on drying.",
  ]
  expect steps.bar_parts(tab, ".crew[data-trade=screed] .bar", 35) == "30 2 3"
  expect steps.bar_parts(tab, ".crew[data-trade=plaster] .bar", 35) == "30 5"
}

test "a crew's days are counted only on the brushed floors and weeks" {
  tab = open_linden_court()
  tab.type("First floor", "8")
  tab.type("Last week", "8")
  expect tab.texts(css(".summary"))[2..5] == [
    "Worked 3 days, and spent 5 off site.",
    "Did no work here, and spent 2 days blocked by the plasterers.",
    "No days here.",
  ]
}

test "the daily record follows the cursor" {
  tab = open_linden_court()
  tab.type("Day", "38")
  expect tab.is_visible("Thu 23 Apr, in week 8.")
  expect tab.texts(css(".record span + span")) == [
    "Finished",
    "Finished",
    "At work on floor 8",
    "Kept off floor 8 by the plasterers",
    "At work on floor 5",
    "At work on floor 4",
  ]
  tab.type("Day", "37")
  expect tab.is_visible("Off site, with floor 8 waiting")
  tab.type("Day", "40")
  expect tab.is_visible("Waiting for floor 8 to dry")
}

// Weeks 16 and 17 are days 75 to 84. Floor 4's plaster is drying on day 75, the screeders come back
// from eight days off site to work there on 76 to 80, and then the screed is drying.
test "on Plot 12, the screeders answer for keeping the painters off floor 4" {
  tab = open_tab("/?site=12&floors=4-4&weeks=16-17")
  expect tab.texts(css(".summary"))[4]
    == "Did no work here, and spent 5 days blocked by the screeders and 5 waiting on drying."
  expect tab.texts(css(".held-back h2")) == ["Most days were lost waiting for Screed"]
  tab.type("Day", "75")
  expect tab.texts(css(".record span + span"))[3] == "Off site, with floor 6 waiting"
  tab.type("Day", "76")
  expect tab.texts(css(".record span + span"))[4] == "Kept off floor 4 by the screeders"
}

// Harbor Point's screeders lose 42 days, all of them above floor 3.
test "a crew that lost no days in a brush isn't said to have never stopped" {
  expect open_tab("/?site=1&floors=1-3").texts(css(".summary"))[3]
    == "Worked 7 days, and lost none here."
  expect open_tab("/").texts(css(".summary"))[0] == "Worked 49 days, and never stopped."
}

// The three samples all end within 160 days.
test "a crew is said to have never stopped only of the whole job, and only if it never did" {
  set_time_limit(120s)
  (site, brushed) = (each(1, 2, 3), each("", "&floors=1-3", "&weeks=1-6", "&floors=2-5&weeks=3-9"))
  logs = sites.numbered(site).plan.records()
  whole = Region { floors: Span.of_first(logs.size), days: Span.of_first(160) }
  summaries = open_tab("/?site={site}{brushed}").texts(css(".summary"))
  for index, crew in model.count_crews(logs, whole) {
    stops = crew.away + crew.waiting_to_dry + crew.blocked_by.sum()
    expect summaries[index].contains("never stopped") == (stops == 0 and brushed == "")
  }
}

test "a crew that only waited did no work here" {
  expect open_tab("/?site=1&floors=13-13&weeks=22-22").texts(css(".summary"))[3]
    == "Did no work here, and spent 3 days blocked by the plasterers and 2 waiting on drying."
}
