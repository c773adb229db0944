// What the page shows of the foreman's own records. Quay Lane's and Dock Street's figures were
// worked out by hand.
import test_tabs { css, open_tab, wait }
import ./grids { grid_of, plot_surface, point }
import ./readings { days_lost_to, held_back, pace }
import ./site_texts { dock_street, elm_wharf, quay_lane, twin_yard }
import ./steps { cause_counts, open_records, saved_text, submit_records }

with test_tabs

fn up_to(text: Str, date: Str) -> Text {
  lines = text.lines()
  "{lines[0]}\n{lines[1..].filter(line => line[..date.size] <= date).join("\n")}"
}

test "Elm Wharf reads as README.md says, whole and with its upper floors brushed" {
  tab = open_records(elm_wharf)
  expect cause_counts(tab) == ["7", "8", "1", "5"]
    and tab.texts(css(".waste b")) == ["6 floor-days"]
  expect pace(tab).verdict == "Wiring set the pace"
  expect pace(tab).evidence
    == "The electricians took 3.0 days a floor. Concrete is next, at 2.0. Plaster, Screed, Paint and Joinery are left out, with no floor finished here."
  expect held_back(tab).verdict == "Most days were lost waiting for Wiring"
  expect held_back(tab).evidence
    == "Floors stood empty for 5 floor-days waiting for the electricians."
  expect days_lost_to(tab, :wiring) == "5 + 0"
  expect days_lost_to(tab, :plaster) == "1 + 0"
  tab.type("First floor", "3")
  expect pace(tab).verdict == "Too early to say who set the pace"
  expect pace(tab).evidence == "No trade has finished any of these floors."
}

test "Quay Lane is under way, and is counted up to its latest record" {
  tab = open_records(quay_lane)
  expect tab.texts(css(".under-way"))
    == ["Under way Counted up to Mon 22 Sep 2025, in week 4, with 0 of 3 floors done."]
  expect tab.is_visible("Where 27 floor-days went") and cause_counts(tab) == ["11", "10", "4", "2"]
  expect pace(tab).verdict == "Wiring set the pace"
  expect pace(tab).evidence
    == "The electricians took 3.0 days a floor. Concrete and Plaster are next, at 2.0. Screed, Paint and Joinery are left out, with no floor finished here."
  expect held_back(tab).verdict == "Most days were lost waiting for Wiring"
  expect days_lost_to(tab, :wiring) == "5 + 2"
  expect tab.texts(css("tbody tr")) == [
    "Floor 2 Wed 17 Sep 2025 4 so far Wiring Left unfinished",
    "Floor 1 Tue 16 Sep 2025 1 Plaster Next crew elsewhere",
    "Floor 2 Mon 15 Sep 2025 1 Wiring Next crew elsewhere",
  ]
  expect tab.texts(css(".summary"))[0] == "Worked 5 days, and spent 9 off site."
  expect tab.texts(css(".date")) == ["Mon 22 Sep 2025"]
  expect tab.texts(css(".storey:has([data-cause=working])")) == ["3 Concrete"]
}

test "a brush counts no day after the latest, and marks only a spell that reaches it" {
  tab = open_records(quay_lane)
  tab.type("First floor", "2")
  expect pace(tab).verdict == "Too early to say who set the pace"
  expect pace(tab).evidence == "Only Concrete has finished any of these floors."
  tab.visit("/?site=mine&weeks=4-999")
  expect cause_counts(tab) == ["1", "1", "1", "0"]
  expect tab.texts(css(".floor-bar")) == ["1", "1", "0"]
  expect tab.texts(css("tbody tr")) == ["Floor 2 Mon 22 Sep 2025 1 so far Wiring Left unfinished"]
  tab.visit("/?site=mine&weeks=1-3")
  expect tab.texts(css("tbody tr"))[0] == "Floor 2 Wed 17 Sep 2025 3 Wiring Left unfinished"
}

// The latest record is on the 16th of the chart's 20 days.
test "days after the latest record aren't shaded, and can't be pointed at or played through" {
  tab = open_records(quay_lane)
  grid = grid_of(tab)
  expect (grid.days, grid.floors) == (20, 3)
  expect tab.bounding_boxes(css(".spell")).map(box => grid.days_under(box).1).max() == 15
  point(tab, plot_surface, 2, 15)
  expect tab.has_text(css(".readout"), "The electricians had left it unfinished")
  point(tab, plot_surface, 2, 16)
  tab.pointer_down()
  tab.pointer_up()
  expect tab.count(css(".readout")) == 0 and tab.texts(css(".date")) == ["Mon 22 Sep 2025"]
  tab.click("Play")
  expect tab.texts(css(".date")) == ["Mon 1 Sep 2025"]
  wait(5s)
  expect tab.texts(css(".date")) == ["Mon 22 Sep 2025"] and tab.is_visible("Play")
}

test "marking the wiring done passes the floor on to the plasterers" {
  tab = open_records(quay_lane.replace("2,Wiring", "2,Wiring,done"))
  expect cause_counts(tab) == ["11", "10", "0", "6"]
  expect pace(tab).verdict == "No trade was slower than the rest"
  expect held_back(tab).verdict == "Most days were lost waiting for Plaster"
  expect days_lost_to(tab, :plaster) == "5 + 0"
  expect days_lost_to(tab, :concrete) == "0 + 4"
}

test "work out of sequence is counted once, in whichever order it's written" {
  lines = "{quay_lane}\n2025-09-15,2,Wiring\n2025-09-15,1,Plaster".lines()
  tab = open_records(lines.join("\n"))
  expect cause_counts(tab) == ["12", "10", "5", "0"]
  expect tab.texts(css(".summary"))[1].starts_with("Worked 4 days,")
  expect pace(tab).verdict == "Plaster set the pace"
  expect pace(tab).evidence.starts_with("The plasterers took 4.0 days a floor.")
  forward = tab.screen()
  submit_records(tab, "{lines[0]}\n{lines[1..].reversed().join("\n")}")
  expect tab.screen() == forward
}

test "a crew on two floors has its days on either, and once on both" {
  tab = open_records(twin_yard)
  for (floors, days_a_floor) in [("2-2", "4.0"), ("1-1", "4.0"), ("1-2", "2.0")] {
    tab.visit("/?site=mine&floors={floors}")
    expect pace(tab).verdict == "Wiring set the pace"
    expect pace(tab).evidence
      .starts_with("The electricians took {days_a_floor} days a floor. Concrete is next, at 1.0.")
    expect tab.texts(css(".summary"))[1].starts_with("Worked 4 days,")
    expect tab.texts(css(".record span + span"))[1] == "At work on floor 1"
  }
}

test "a day counts towards the pace though the crew was also on a floor that it hasn't finished" {
  tab = open_records(twin_yard.replace("1,Wiring,done", "1,Wiring"))
  expect pace(tab).verdict == "Wiring set the pace"
  expect pace(tab).evidence.starts_with("The electricians took 4.0 days a floor.")
}

test "Harbor Point opens again with the sample's findings, and isn't under way" {
  tab = open_tab("/")
  findings = css(".headline h2, .verdict, .crew, tbody tr, .date")
  (sample, text) = (tab.texts(findings), saved_text(tab))
  tab.click("My records")
  submit_records(tab, text)
  expect tab.texts(findings) == sample and tab.count(css(".under-way")) == 0
  expect cause_counts(tab) == ["386", "208", "35", "1,010"]
  expect held_back(tab).verdict == "Most days were lost waiting for Plaster"
  expect days_lost_to(tab, :plaster) == "331 + 18"
}

test "partway through Harbor Point, the concreters don't set the pace by having climbed furthest" {
  tab = open_records(up_to(saved_text(open_tab("/")), "2026-06-17"))
  expect cause_counts(tab) == ["191", "121", "20", "555"]
  expect pace(tab).verdict == "Plaster set the pace"
  expect pace(tab).evidence
    == "The plasterers took 6.6 days a floor. Paint is next, at 5.0. Joinery is left out, with no floor finished here."
  expect held_back(tab).verdict == "Most days were lost waiting for Wiring"
  expect days_lost_to(tab, :wiring) == "258 + 0"
}

test "Linden Court's painters answer for floor 8 until they've finished it" {
  text = saved_text(open_tab("/?site=3"))
  tab = open_records(up_to(text, "2026-05-12"))
  expect tab.has_text(css(".under-way"), "Tue 12 May, in week 11, with 7 of 10 floors done.")
  expect tab.texts(css(".record span + span"))[5] == "Kept off floor 8 by the painters"
  submit_records(tab, text)
  tab.type("Day", "51")
  expect tab.is_visible("Tue 12 May, in week 11.")
  expect tab.texts(css(".record span + span"))[5] == "Kept off floor 8 by the plasterers"
}

test "Dock Street's closed days are wasted, and aren't held against the crews" {
  tab = open_records(dock_street)
  expect tab.is_visible("Where 54 floor-days went")
  expect cause_counts(tab) == ["15", "15", "1", "14", "9"]
  expect tab.texts(css(".waste b")) == ["24 floor-days"]
  expect held_back(tab).verdict == "Most days were lost waiting for Wiring"
  expect days_lost_to(tab, :wiring) == "13 + 5"
  expect days_lost_to(tab, :screed) == "2 + 0"
  expect pace(tab).verdict == "Wiring and Plaster tied for setting the pace"
  expect pace(tab).evidence.starts_with("Each took 5.0 days a floor.")
  expect tab.texts(css(".summary"))[0] == "Worked 6 days, and spent 11 off site."

  // The three crews that have started have 17, 11 and 10 days, and worked 15 of them.
  expect tab.texts(css(".headline h2"))
    == ["The crews worked 39% of their days. The floors stood empty for 72% of theirs."]
}

test "on Christmas Day the built floors are closed, and the table's spells stop short of it" {
  tab = open_records(dock_street)
  tab.type("Day", "19")
  expect tab.texts(css(".date")) == ["Fri 25 Dec"]
  expect tab.texts(css(".storey:has([data-cause=closed])")) == ["1", "2", "3"]
  expect tab.texts(css(".storey:has(.unbuilt)")) == ["4"]
  expect tab.texts(css(".record span + span")) == List.filled(6, "Site closed")
  expect tab.texts(css("tbody tr")) == [
    "Floor 2 Tue 15 Dec 5 Wiring Next crew elsewhere",
    "Floor 3 Thu 17 Dec 5 Wiring Next crew elsewhere",
    "Floor 1 Tue 29 Dec 2 so far Screed Next crew elsewhere",
    "Floor 3 Tue 29 Dec 2 so far Wiring Next crew elsewhere",
    "Floor 2 Tue 29 Dec 1 Wiring Left unfinished",
  ]
}

test "a brush counts its own closed days, and keeps the fifth cause if it has none" {
  tab = open_records(dock_street)
  tab.visit("/?site=mine&floors=2-4&weeks=4-4")
  expect cause_counts(tab) == ["2", "0", "0", "4", "4"] and days_lost_to(tab, :wiring) == "4 + 3"
  tab.visit("/?site=mine&weeks=1-1")
  expect cause_counts(tab) == ["2", "0", "0", "0", "0"]
}

test "with no closed day in its count, Dock Street has no fifth cause" {
  open_throughout = dock_street.lines().filter(line => not line.ends_with("closed")).join("\n")
  tab = open_records(open_throughout)
  expect cause_counts(tab) == ["15", "15", "4", "20"] and days_lost_to(tab, :wiring) == "19 + 8"
  expect pace(tab).verdict == "Wiring set the pace"
  expect pace(tab).evidence.starts_with("The electricians took 6.5 days a floor.")
  expect tab.count(css("[data-cause=closed]")) == 0
  before = tab.screen()
  submit_records(tab, "{open_throughout}\n2026-11-27,closed\n2026-12-31,closed")
  expect tab.screen() == before
}

test "an untidy closed line that's given twice is counted and saved once" {
  tab = open_records(dock_street + "\n 2026-12-29 , CLOSED,,".repeat(2))
  expect cause_counts(tab) == ["15", "15", "0", "12", "12"]
  expect pace(tab).verdict == "Plaster set the pace"
    and pace(tab).evidence.contains("Wiring is next, at 4.5.")
  expect saved_text(tab).lines()[17..]
    == ["2026-12-28,closed", "2026-12-29,closed", "2026-12-30,2,Wiring,done"]
}

test "closed days outside the count are kept, and have no effect until the records reach them" {
  tab = open_records(dock_street)
  before = tab.screen()
  submit_records(tab, "{dock_street}\n2027-01-01,closed\n2029-12-25,closed\n2026-11-27,closed")
  expect tab.screen() == before and tab.has_text(css(".under-way"), "Wed 30 Dec, in week 5,")
  saved = saved_text(tab)
  lines = saved.lines()
  expect lines.size == 22 and lines[1] == "2026-11-27,closed" and lines[21] == "2029-12-25,closed"

  // That reaches New Year's Day, when the same three floors were closed.
  submit_records(tab, "{saved}2027-01-04,4,Concrete")
  expect cause_counts(tab)[4] == "12"
}

// Floors 1 to 3 are closed on days 18 to 20 of the chart's 25.
test "closed days are shaded and explained on the chart, and picked out for no trade" {
  tab = open_records(dock_street)
  expect tab.texts(css(".chart-heading .key li"))
    == ["Drying", "Left unfinished", "Next crew elsewhere", "Site closed"]
  expect tab.texts(css(".cause"))[4]
    == "Site closed Nobody could work, so no trade is blamed. 9 17%"
  (grid, closed) = (grid_of(tab), tab.bounding_boxes(css(".spell[data-cause=closed]")))
  expect (grid.days, grid.floors) == (25, 4)
  expect closed.map(box => grid.days_under(box)) == List.filled(3, (18, 20))
  expect tab.texts(css(".floor-bar")) == ["12", "13", "14", "0"]
  expect steps.bar_parts(tab, ".floor-bar:nth-of-type(2) .parts", 14) == "4 1 5 3"
  point(tab, plot_surface, 2, 19)
  expect tab.texts(css(".readout"))
    == ["Floor 2 · Fri 25 Dec The site was closed, which is put down to no trade."]
  tab.click(css(".holdup[data-trade=wiring]"))
  expect tab.count(css(".spell.dim[data-cause=closed]")) == 3
}

// The concrete dries from Tuesday to Friday, so only the Monday is lost.
test "where the only waste is a closed day, the page doesn't say that there was none" {
  tab = open_records(
    "Hut,1\n2026-03-02,1,Concrete,done\n2026-03-06,closed\n2026-03-09,closed\n2026-03-10,1,Wiring"
  )
  expect cause_counts(tab) == ["2", "4", "0", "0", "1"]
  expect held_back(tab).verdict == "Nobody held anyone up"
  expect held_back(tab).evidence == "The only days lost here were those when the site was closed."
  expect tab.is_visible("No day was wasted here while the site was open.")
  expect tab.screen().contains("Closed days aren't listed either, since no trade answers for them.")
  tab.type("Last week", "1")
  expect tab.is_visible("Every day here was spent working or drying.")
  expect tab.is_visible("No day was wasted here.")
    and tab.texts(css(".waste b")) == ["0 floor-days"]
}

test "aimless use of own records breaks nothing" {
  set_time_limit(120s)
  open_records(each(quay_lane, dock_street, "Hut,1\n2026-03-02,1,Paint")).run_random_steps(40)
}
