import test_tabs { BrowserTab, css, open_tab, wait }
import ./calendar
import ./site_texts { dock_street, elm_wharf, quay_lane }
import ./steps { brushed, cause_counts, offer_file, open_records, submit_records }
import ./trades { Trade }

with test_tabs

fn is_quay_lane_open(tab: BrowserTab) -> Bool {
  tab.has_text(css(".headline"), "Quay Lane is a tower of 3 floors")
    and cause_counts(tab) == ["11", "10", "4", "2"]
}

expect example == elm_wharf

test "with no records kept, the page asks for them, and shows an example that can be opened" {
  tab = open_tab("/")
  tab.click("My records")
  wait(1s)
  expect tab.address() == "/?site=mine" and tab.texts(css("[aria-pressed=true]")) == ["My records"]
  tab.reload()
  expect tab.count(css(".board")) == 0 and tab.is_disabled("Save records")
  expect tab.has_text(css("aside pre"), "2026-09-08,1,Concrete,done")
  submit_records(tab, example)
  expect tab.has_text(css(".headline"), "Elm Wharf") and tab.count(css("form")) == 0
}

test "with no records kept, the form stands alone until another site is opened" {
  tab = open_tab("/?site=2&floors=3-8")
  tab.click("My records")
  wait(1s)
  expect tab.count(css("form")) == 1 and tab.count(css("#chart")) == 0
  expect not tab.is_visible("Cancel") and tab.is_disabled("Save records")
  expect tab.address() == "/?site=mine"
  tab.click("Mill Yard")
  expect tab.count(css("form")) == 0 and brushed(tab) == "floors 1–20, weeks 1–30"
}

test "a line that's typed but not opened lasts until another site is opened" {
  (tab, typed) = (open_records(elm_wharf), "{elm_wharf}\n2026-09-22,3,Concrete")
  tab.click("Edit records")
  tab.type("Records", typed)
  tab.click("My records")
  expect tab.value("Records") == typed
  tab.click("Mill Yard")
  expect tab.count(css("form")) == 0
  tab.click("My records")
  expect tab.count(css("form")) == 0
  tab.click("Edit records")
  expect tab.value("Records") == elm_wharf
}

test "the form comes back if the kept records are removed under a tab that's playing them" {
  tab = open_records(quay_lane)
  tab.type("First floor", "2")
  tab.type("Last week", "3")
  tab.click("Play")
  wait(500ms)
  tab.store(:local, "records", none)
  wait(1s)
  expect tab.value("Records") == "" and tab.count(css(".board")) == 0
  expect tab.address() == "/?site=mine&floors=2-3&weeks=1-3"
  _ = open_records(quay_lane)
  expect brushed(tab) == "floors 2–3, weeks 1–3" and tab.count(css("form")) == 0
}

test "the closed line is explained beside the example and in the footer" {
  tab = open_tab("/?site=mine")
  expect tab.has_text(css("aside"), "add a line such as 2026-09-17,closed.")
  expect tab.has_text(
    css("aside"),
    "partway through a job still need the earlier trades' done lines",
  )
  expect tab.has_text(css(".method"), "a line “date,closed” marks such a day")
  submit_records(tab, "{example}\n2026-09-17,closed")
  expect cause_counts(tab)[4] == "2"
}

test "the records outlast a reload with their brush, and a visit to another site" {
  tab = open_records(quay_lane)
  tab.type("First floor", "2")
  wait(1s)
  expect tab.address() == "/?site=mine&floors=2-3&weeks=1-4"
  tab.reload()
  expect brushed(tab) == "floors 2–3, weeks 1–4" and tab.is_visible("Where 13 floor-days went")
  tab.click("Mill Yard")
  expect tab.has_text(css(".headline"), "Mill Yard is a made-up tower of 20 floors")
  wait(1s)
  tab.reload()
  tab.click("My records")
  expect is_quay_lane_open(tab)
  tab.click("Mill Yard")
  expect brushed(tab) == "floors 1–20, weeks 1–30"
}

test "a refusal says where and why, and what was open and kept stays so" {
  tab = open_records(quay_lane)
  for (line, why) in [
    ("2025-09-20,3,Concrete", "Line 13 is dated on a weekend"),
    ("2025-09-31,3,Concrete", "Line 13 has an impossible date"),
    ("2025-09-23,4,Concrete", "Line 13 has a floor outside the tower, which has 3 floors"),
    ("2025-09-23,2,Tiling", "Line 13 has an unknown trade"),
    ("2025-09-23,2,Wiring,nearly", "Line 13 should be “date,floor,trade” or"),
    ("2025-09-19,1,Wiring", "Line 13 is dated after that trade was done on that floor, on line 8"),
    (
      "2027-08-30,3,Concrete",
      "too long. From the date on line 2 to the one on line 13 is 105 weeks",
    ),
  ] {
    submit_records(tab, "{quay_lane}\n{line}")
    expect tab.has_text(css("form [role=alert]"), why) and is_quay_lane_open(tab)
    expect tab.value("Records") == "{quay_lane}\n{line}"
  }

  submit_records(tab, "")
  expect tab.has_text(css("form [role=alert]"), "There are no records")
  tab.reload()
  expect is_quay_lane_open(tab)
}

test "work on a closed date is refused, and the closed line is named too" {
  tab = open_records("{dock_street}\n2026-12-30,closed")
  expect tab.texts(css("form [role=alert]"))
    == ["Line 19 records work on a day that line 20 marks as closed."]
  submit_records(tab, "{dock_street}\n2026-12-29,shut")
  expect tab.has_text(css("form [role=alert]"), ", or else “date,closed”.")
}

test "the kept text comes back to the field as it was written, and can be corrected or left alone" {
  tab = open_records(quay_lane.upper_ascii())
  tab.type("First floor", "2")
  tab.click("Edit records")
  expect tab.value("Records") == quay_lane.upper_ascii() and tab.is_focused("Records")
  tab.type("Records", "Oops")
  tab.press("escape")
  tab.click("Cancel")
  expect brushed(tab) == "floors 2–3, weeks 1–4" and tab.is_focused("Edit records")
  submit_records(tab, "{quay_lane}\n2027-08-27,3,Concrete")
  expect brushed(tab) == "floors 1–3, weeks 1–104"
}

test "a file is opened at once, or left in the field to be corrected" {
  tab = open_tab("/?site=mine")
  tab.add_file("photo.jpg", "image/jpeg", [0xff, 0xd8, 0xff])
  steps.choose_file(tab, "photo.jpg")
  expect tab.has_text(css("form [role=alert]"), "couldn't be read as text")
  offer_file(tab, "Quay Lane,41", is_dropped: true)
  expect tab.has_text(css("form [role=alert]"), "Line 1 should give the tower from 1 to 40 floors")
  expect tab.value("Records") == "Quay Lane,41"
  offer_file(tab, "\u{feff}{quay_lane.replace("\n", ",\r\n")}")
  expect is_quay_lane_open(tab) and steps.saved_text(tab) == "{quay_lane}\n"
}

test "own records aren't called made up, and can't be replayed, even by a link" {
  tab = open_records(quay_lane)
  tab.visit("/?site=mine&crews=0x9-7x3-11x3-17x3-25x3-29x4")
  expect is_quay_lane_open(tab) and tab.count(css(".recorded")) == 0
  expect not tab.screen().contains("made-up") and not tab.screen().contains("made up")
  tab.click("What if…")
  expect tab.has_text(css(".what-if"), "Replays need a made-up site.")
  expect tab.count(css(".crew-sliders")) == 0
}

test "a browser with no room opens the records, and says that it couldn't keep them" {
  tab = open_records("Old Yard,1\n2026-03-02,1,Concrete")
  expect tab.count(css(".alert")) == 0
  tab.set_storage_full(true)
  submit_records(tab, quay_lane)
  expect is_quay_lane_open(tab) and tab.has_text(css(".alert"), "couldn't keep these records")
  tab.reload()
  expect tab.has_text(css(".headline"), "Old Yard is a tower of 1 floor,")
}

test "a tab that's brushed and playing follows the smaller records that another tab opens" {
  first = open_records(quay_lane)
  first.type("First floor", "3")
  first.type("First week", "4")
  first.click("Play")
  wait(1s)
  submit_records(open_tab("/?site=mine"), "Old Yard,1\n2026-03-02,1,Concrete")
  wait(1s)
  expect brushed(first) == "floor 1, week 1" and cause_counts(first) == ["1", "0", "0", "0"]
}

test "a brush that smaller records have cleared doesn't come back with larger ones" {
  first = open_records(dock_street)
  first.type("First floor", "2")
  first.type("Last week", "3")
  second = open_tab("/?site=mine")
  submit_records(second, "Old Yard,1\n2026-03-02,1,Concrete")
  submit_records(second, dock_street)
  expect brushed(first) == "floors 1–4, weeks 1–5"
}

test "kept text that can't be opened is offered for correction" {
  tab = open_tab("/")
  tab.store(:local, "records", `"Quay Lane,99"`)
  tab.click("My records")
  expect tab.value("Records") == "Quay Lane,99" and tab.count(css(".board")) == 0
}

test "the form, the sites and a long name fit a phone" {
  tab = open_records("{"Quay".repeat(40)},1\n2026-03-02,1,Concrete")
  tab.resize(320, 740)
  tab.click("Edit records")
  expect tab.is_visible("Open records") and not tab.overflows_horizontally(css("html"))
}

test "every trade on all 40 floors on every day of 104 weeks is opened, kept and saved" {
  set_time_limit(120s)
  var text = "Full House,40\n"
  for day in 0..520 {
    date = calendar.made_up.date(day)
    for floor in 1..=40 {
      for trade in Trade.all { text.add("{date},{floor},{trade.label}\n") }
    }
  }

  tab = open_tab("/?site=mine")
  offer_file(tab, text)
  tab.reload()
  expect brushed(tab) == "floors 1–40, weeks 1–104"
    and cause_counts(tab) == ["20,800", "0", "0", "0"]
  expect steps.saved_text(tab) == text
}

// Each floor has a day's work and four of drying, and the lowest has the last day's work too.
test "40 floors that were closed for all 104 weeks and a century more are opened, kept and saved" {
  set_time_limit(120s)
  var text = "Long Wait,40\n"
  for floor in 1..=40 { text.add("2026-03-02,{floor},Concrete,done\n") }
  for day in 1..26_520 {
    text.add("{calendar.made_up.date(day)},{if day == 519 { "1,Wiring" } else { "closed" }}\n")
  }

  tab = open_tab("/?site=mine")
  offer_file(tab, text)
  tab.reload()
  expect brushed(tab) == "floors 1–40, weeks 1–104"
    and cause_counts(tab) == ["41", "160", "0", "39", "20,560"]
  expect steps.saved_text(tab) == text
}
