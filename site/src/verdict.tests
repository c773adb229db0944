import test_tabs { css, open_tab }
import ./links
import ./plans { CrewPlan }
import ./readings { days_lost_to, held_back, pace }
import ./sites
import ./trades { Trade }

with test_tabs

test "Mill Yard's concrete at nine days a floor sets the pace, though Wiring holds others back" {
  tab = open_tab("/?site=2&crews=0x9-10x4-20x4-30x3-45x4-55x4")
  expect pace(tab).scope == "floors 1–20, all weeks"
    and pace(tab).verdict == "Concrete set the pace"
  expect pace(tab).evidence
    == "The concreters spent 178 days at work and none off site. Wiring is next, with 79 days at work and 44 off site."
  expect held_back(tab).verdict == "Most days were lost waiting for Wiring"
  expect days_lost_to(tab, :wiring) == "89 + 164"
}

test "Harbor Point's concrete at nine days a floor sets the pace, though Joinery holds others back" {
  tab = open_tab("/?site=1&crews=0x9-10x4-20x7-60x2-72x4-90x4")
  expect pace(tab).verdict == "Concrete set the pace"
  expect pace(tab).evidence
    == "The concreters spent 145 days at work and none off site. Plaster is next, with 110 days at work and none off site."
  expect held_back(tab).verdict == "Most days were lost waiting for Joinery"
  expect days_lost_to(tab, :joinery) == "115 + 0"
}

// No sample's crew needs more than seven days a floor, or is off site long enough to make that up.
test "whichever crew is made much slower than the rest sets the pace" {
  set_time_limit(120s)
  (site, slowed) = (each(1, 2, 3), each(Trade.all))
  plan = sites.numbered(site).plan
  replay = plan.with_crew(slowed, CrewPlan { ..plan.crew(slowed), days_per_floor: 9 })
  tab = open_tab("/?site={site}&crews={links.write_crews(replay.crews)}")
  expect pace(tab).verdict == "{slowed.label} set the pace"
}

test "with no brush, each sample gives the same trade for both findings" {
  (site, trade, spent) = each(
    (1, "Plaster", "The plasterers spent 110 days at work and none off site."),
    (2, "Paint", "The painters spent 80 days at work and 20 off site."),
    (3, "Plaster", "The plasterers spent 30 days at work and 5 off site."),
  )
  tab = open_tab("/?site={site}")
  expect tab.texts(css(".finding h2"))
    == ["{trade} set the pace", "Most days were lost waiting for {trade}"]
  expect pace(tab).evidence.starts_with(spent)
}

test "each finding says which floors and weeks it speaks of" {
  tab = open_tab("/?site=2&floors=3-8&weeks=6-14")
  in_some_weeks = pace(tab)
  expect in_some_weeks.scope == "floors 3–8, all weeks"
  expect in_some_weeks.verdict == "Paint set the pace"
  expect in_some_weeks.evidence.starts_with("The painters spent 25 days at work and 20 off site.")
  expect held_back(tab).scope == "floors 3–8, weeks 6–14"
  expect held_back(tab).verdict == "Most days were lost waiting for Wiring"
  expect days_lost_to(tab, :wiring) == "84 + 6"

  tab.visit("/?site=2&floors=3-8")
  expect pace(tab) == in_some_weeks
  expect held_back(tab).scope == "floors 3–8, weeks 1–30"
  expect held_back(tab).verdict == "Most days were lost waiting for Wiring"
  expect days_lost_to(tab, :wiring) == "117 + 6"
}

test "below Linden Court's hitch, no trade was slower than the rest" {
  tab = open_tab("/?site=3&floors=1-5")
  expect pace(tab).verdict == "No trade was slower than the rest"
  expect pace(tab).evidence == "Every crew spent 15 days at work or off site."
  expect held_back(tab).verdict == "Most days were lost waiting for Plaster"
  expect days_lost_to(tab, :plaster) == "5 + 0"
}

test "two slow crews tie, however late the first one starts" {
  tab = open_tab("/?site=2&crews=100x9-10x4-20x4-30x3-45x4-55x9")
  expect pace(tab).verdict == "Concrete and Joinery tied for setting the pace"
  expect pace(tab).evidence.starts_with("Each spent 178 days at work and none off site.")
}
