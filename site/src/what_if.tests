import test_tabs { BrowserTab, css, open_tab, wait }
import ./grids { plot_surface }
import ./readings { days_lost_to }
import ./steps { brushed, cause_counts, open_linden_court }

with test_tabs

fn outcomes(tab: BrowserTab) -> Text { tab.texts(css(".outcomes dd")).join(" | ") }

const as_recorded = "Thu 28 May | as recorded | 25 | as recorded | 5 | as recorded"

// At four days a floor, the joiners fall a day further behind on each of floors 2 to 7, which
// wastes 21 days. The hitch lets them catch up, and floors 8 to 10 wait 2, 3 and 4 days. They end
// on day 68.
test "a slower crew is replayed, and compared with the records" {
  tab = open_linden_court()
  tab.click("What if…")
  expect outcomes(tab) == as_recorded and tab.count(css(".recorded")) == 0
  tab.type("Joinery, days a floor", "4")
  expect outcomes(tab) == "Thu 4 Jun | +5 days | 55 | +30 days | 2 | −3 days"
  expect tab.count(css(".recorded")) == 6 and tab.is_visible("Replayed day")
  expect (tab.attribute(css(".recorded[data-trade=joinery]"), "d") else "").ends_with("L64,-10.00")
  expect brushed(tab) == "floors 1–10, weeks 1–14"

  tab.click("Findings")
  expect tab.texts(css(".finding h2"))
    == ["Joinery set the pace", "Most days were lost waiting for Joinery"]
  expect tab.texts(css(".holdup .number"))[2..] == ["25 + 2", "0 + 0", "0 + 0", "30 + 0"]
  tab.click("Back to the records")
  expect cause_counts(tab) == ["180", "130", "5", "20"] and tab.is_visible("Daily record")
}

test "one beat takes away the day that each floor waited for plaster" {
  tab = open_linden_court()
  tab.click("What if…")
  tab.click("Put all on one beat")
  expect outcomes(tab).starts_with("Wed 27 May | −1 day | 15 | −10 days")
  expect tab.value("Plaster, earliest start") == "10" and tab.is_disabled("Put all on one beat")
}

test "sliding back to the recorded pace ends the replay" {
  tab = open_linden_court()
  tab.click("What if…")
  tab.type("Paint, days a floor", "9")
  expect tab.is_visible("Back to the records")
  tab.type("Paint, days a floor", "3")
  expect outcomes(tab) == as_recorded and not tab.is_visible("Back to the records")
}

test "a brush and a cursor in weeks that only a replay had come back to the last week" {
  tab = open_linden_court()
  tab.click("What if…")
  tab.type("Joinery, earliest start", "100")
  tab.type("First week", "20")
  tab.type("Day", "120")
  tab.click("Back to the records")
  expect brushed(tab) == "floors 1–10, week 13" and tab.texts(css(".date")) == ["Fri 29 May"]
}

test "a brush goes on from what the page showed when a replay ended" {
  (first_week, shown, replayed, joinery) =
    each((1, "1–13", "1–24", "255 + 0"), (5, "5–13", "5–13", "120 + 0"))
  tab = open_linden_court()
  tab.click("What if…")
  tab.type("Joinery, days a floor", "9")
  tab.type("First week", "{first_week}")
  tab.type("Last week", "15")
  tab.click("Back to the records")
  expect brushed(tab) == "floors 1–10, weeks {shown}"
  tab.type("Joinery, days a floor", "9")
  expect brushed(tab) == "floors 1–10, weeks {replayed}"
  tab.click("Findings")
  expect days_lost_to(tab, :joinery) == joinery
}

test "a day and a tapped place that only a replay had don't come back with the next replay" {
  tab = open_linden_court()
  tab.click("What if…")
  tab.type("Joinery, days a floor", "9")
  plot = css(plot_surface)
  tab.finger_down(plot, tab.bounding_box(plot).width * 0.9, 10.0)
  tab.finger_up()
  expect tab.count(css(".readout")) == 1
  tab.type("Joinery, days a floor", "3")
  tab.type("Joinery, days a floor", "9")
  expect tab.texts(css(".date")) == ["Fri 29 May"] and tab.count(css(".readout")) == 0
}

test "a link that brushes only floors counts the weeks that a replay adds" {
  tab = open_linden_court()
  tab.type("First floor", "8")
  wait(1s)
  tab.reload()
  tab.click("What if…")
  tab.type("Joinery, days a floor", "9")
  expect brushed(tab) == "floors 8–10, weeks 1–24"
}

test "changes to the crews don't follow you to another site" {
  tab = open_linden_court()
  tab.click("What if…")
  tab.type("Paint, days a floor", "9")
  tab.click("Mill Yard")
  expect tab.value("Paint, days a floor") == "4" and tab.count(css(".recorded")) == 0
}

// Mill Yard's electricians run short of parts on four floors.
test "a crew that takes one day a floor still meets its shortages" {
  tab = open_tab("/?site=2")
  shortages = css(".spell[data-cause=unfinished][data-trade=wiring]")
  expect tab.count(shortages) == 4
  tab.click("What if…")
  tab.type("Wiring, days a floor", "1")
  expect tab.count(shortages) == 4
}

test "a replay that ends in another year says so" {
  tab = open_tab("/?site=2&crews=100x9-10x4-20x4-30x3-45x4-55x9")
  tab.click("What if…")
  expect outcomes(tab).starts_with("Mon 7 Jun 2027 | ")
  expect tab.texts(css("tbody td:nth-child(2)"))[..2] == ["Wed 20 Jan 2027", "Thu 22 Oct"]
  tab.type("Day", "219")
  expect tab.texts(css(".date")) == ["Fri 1 Jan 2027"]
    and tab.is_visible("Fri 1 Jan 2027, in week 44.")
}

test "a date with a year fits its place, and doesn't move the slider" {
  tab = open_tab("/?site=2&crews=100x9-10x4-20x4-30x3-45x4-55x9")
  tab.resize(each(1400, 360), 800)
  tab.click("What if…")
  tab.type("Day", "218")
  before = tab.bounding_box("Day")
  tab.type("Day", "232")
  expect tab.texts(css(".date")) == ["Wed 20 Jan 2027"] and tab.bounding_box("Day") == before
  expect not tab.bounding_box(css(".date")).overlaps(tab.bounding_box("Play"))
  expect not tab.overflows_horizontally(css(".date"))
    and not tab.overflows_horizontally(css("html"))
}
