// What the page shows of the foreman's own records. Quay Lane's figures were worked out by hand.
import test_tabs { BrowserTab, css, open_tab, wait }
import ./sketches { quay_lane }
import ./steps { cause_counts, open_records, saved_text, submit_records }

with test_tabs

fn pace(tab: BrowserTab) -> List<Text> { tab.texts(css(".pace :is(h2, p)")) }

fn held_back(tab: BrowserTab, trade: Trade) -> List<Text> {
  tab.texts(css(".held-back h2, .holdup[data-trade={trade.name}] .number"))
}

fn up_to(text: Str, date: Str) -> Text {
  lines = text.lines()
  "{lines[0]}\n{lines[1..].filter(line => line[..date.size] <= date).join("\n")}"
}

test "Quay Lane is under way, and is counted up to its latest record" {
  tab = open_records(quay_lane)
  expect tab.texts(css(".under-way"))
    == ["Under way Counted up to Mon 22 Sep 2025, in week 4, with 0 of 3 floors done."]
  expect tab.is_visible("Where 27 floor-days went") and cause_counts(tab) == ["11", "10", "4", "2"]
  expect pace(tab) == [
    "Wiring set the pace",
    "The electricians took 3.0 days a floor. Concrete and Plaster are next, at 2.0. Screed, Paint and Joinery are left out, with no floor finished here.",
  ]
  expect held_back(tab, :wiring) == ["Most days were lost waiting for Wiring", "5 + 2"]
  expect tab.texts(css("tbody tr")) == [
    "Floor 2 Wed 17 Sep 2025 4 so far Wiring Left unfinished",
    "Floor 1 Tue 16 Sep 2025 1 Plaster Next crew elsewhere",
    "Floor 2 Mon 15 Sep 2025 1 Wiring Next crew elsewhere",
  ]
  expect tab.texts(css(".summary"))[0] == "Worked 5 days, and spent 9 off site."
  expect tab.texts(css(".date")) == ["Mon 22 Sep 2025"]
  expect tab.texts(css(".storey:has([data-cause=working])")) == ["3 Concrete"]
}

test "a brush counts no day after the latest, and marks only a spell that reaches it" {
  tab = open_records(quay_lane)
  tab.type("First floor", "2")
  expect pace(tab)
    == ["Too early to say who set the pace", "Only Concrete has finished any of these floors."]
  tab.visit("/?site=mine&weeks=4-999")
  expect cause_counts(tab) == ["1", "1", "1", "0"]
  expect tab.texts(css(".floor-bar")) == ["1", "1", "0"]
  expect tab.texts(css("tbody tr")) == ["Floor 2 Mon 22 Sep 2025 1 so far Wiring Left unfinished"]
  tab.visit("/?site=mine&weeks=1-3")
  expect tab.texts(css("tbody tr"))[0] == "Floor 2 Wed 17 Sep 2025 3 Wiring Left unfinished"
}

// The latest record is on the 16th of the chart's 20 days.
test "later days aren't shaded, and can't be pointed at or played through" {
  tab = open_records(quay_lane)
  plot = tab.bounding_box(css(".lines"))
  ends = tab.bounding_boxes(css(".spell")).map(box => (box.x + box.width - plot.x) / plot.width)
  expect ends.map(end => (end * 20.0).round()).max() == 16.0
  tab.point_at(css(".plot .surface"), plot.width * 15.5 / 20.0, plot.height / 2.0)
  expect tab.has_text(css(".readout"), "The electricians had left it unfinished")
  tab.point_at(css(".plot .surface"), plot.width * 16.5 / 20.0, plot.height / 2.0)
  tab.pointer_down()
  tab.pointer_up()
  expect tab.count(css(".readout")) == 0 and tab.texts(css(".date")) == ["Mon 22 Sep 2025"]
  tab.click("Play")
  expect tab.texts(css(".date")) == ["Mon 1 Sep 2025"]
  wait(5s)
  expect tab.texts(css(".date")) == ["Mon 22 Sep 2025"] and tab.is_visible("Play")
}

test "marking the wiring done passes the floor on to the plasterers" {
  tab = open_records(quay_lane.replace("2,Wiring", "2,Wiring,done"))
  expect cause_counts(tab) == ["11", "10", "0", "6"]
  expect pace(tab)[0] == "No trade was slower than the rest"
  expect held_back(tab, :plaster) == ["Most days were lost waiting for Plaster", "5 + 0"]
  expect held_back(tab, :concrete)[1] == "0 + 4"
}

test "work out of sequence is counted once, in whichever order it's written" {
  lines = "{quay_lane}\n2025-09-15,2,Wiring\n2025-09-15,1,Plaster".lines()
  tab = open_records(lines.join("\n"))
  expect cause_counts(tab) == ["12", "10", "5", "0"]
  expect tab.texts(css(".summary"))[1].starts_with("Worked 4 days,")
  expect pace(tab)[0] == "Plaster set the pace"
  expect pace(tab)[1].starts_with("The plasterers took 4.0 days a floor.")
  forward = tab.screen()
  submit_records(tab, "{lines[0]}\n{lines[1..].reversed().join("\n")}")
  expect tab.screen() == forward
}

test "Harbor Point opens again with the sample's findings, and isn't under way" {
  tab = open_tab("/")
  findings = css(".headline h2, .verdict, .crew, tbody tr, .date")
  (sample, text) = (tab.texts(findings), saved_text(tab))
  tab.click("My records")
  submit_records(tab, text)
  expect tab.texts(findings) == sample and tab.count(css(".under-way")) == 0
  expect cause_counts(tab) == ["386", "208", "35", "1,010"]
  expect held_back(tab, :plaster) == ["Most days were lost waiting for Plaster", "331 + 18"]
}

test "partway through Harbor Point, the concreters don't set the pace by having climbed furthest" {
  tab = open_records(up_to(saved_text(open_tab("/")), "2026-06-17"))
  expect cause_counts(tab) == ["191", "121", "20", "555"]
  expect pace(tab) == [
    "Plaster set the pace",
    "The plasterers took 6.6 days a floor. Paint is next, at 5.0. Joinery is left out, with no floor finished here.",
  ]
  expect held_back(tab, :wiring) == ["Most days were lost waiting for Wiring", "258 + 0"]
}

test "Linden Court's painters answer for floor 8 until they've finished it" {
  text = saved_text(open_tab("/?site=3"))
  tab = open_records(up_to(text, "2026-05-12"))
  expect tab.has_text(css(".under-way"), "Tue 12 May, in week 11, with 7 of 10 floors done.")
  expect tab.texts(css(".record span + span"))[5] == "Kept off floor 8 by the painters"
  submit_records(tab, text)
  tab.type("Day", "51")
  expect tab.is_visible("Tue 12 May, in week 11.")
  expect tab.texts(css(".record span + span"))[5] == "Kept off floor 8 by the plasterers"
}

test "aimless use of own records breaks nothing" {
  set_time_limit(120s)
  open_records(each(quay_lane, "Hut,1\n2026-03-02,1,Paint")).run_random_steps(40)
}
