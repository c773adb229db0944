// Kept records are replaced only by the foreman's editing of those very records, or once he agrees.
import json
import test_tabs { BrowserTab, css, open_tab }
import ./sketches { dock_street }
import ./steps { open_records, saved_text, submit_records }

with test_tabs

const two_more = "{dock_street}\n2026-12-31,closed\n2027-01-04,4,Concrete"
const one_more = "{dock_street}\n2026-12-31,3,Wiring"

fn waste(tab: BrowserTab) -> Text { tab.texts(css(".waste b")).join("") }

fn is_asking(tab: BrowserTab) -> Bool { tab.count(css("dialog")) > 0 }

fn editing(text: Str) -> BrowserTab {
  tab = open_records(text)
  tab.click("Edit records")
  tab
}

test "a field that hasn't been changed follows the lines that another tab adds" {
  (first, second) = (editing(dock_street), open_tab("/?site=mine"))
  submit_records(second, two_more)
  expect not is_asking(second) and first.value("Records") == two_more
  first.click("Open records")
  expect not is_asking(first) and first.count(css("form")) == 0
  expect [waste(first), waste(second)] == ["33 floor-days", "33 floor-days"]
  expect saved_text(first).lines().size == 21
}

test "a changed field asks before it replaces the lines that another tab has added" {
  (first, second) = (editing(dock_street), open_tab("/?site=mine"))
  first.type("Records", one_more)
  submit_records(second, two_more)
  first.click("Open records")
  expect first.has_text(css("dialog"), "They've changed since you began")
  first.click("Keep them")
  expect [waste(first), waste(second)] == ["33 floor-days", "33 floor-days"]
  expect first.value("Records") == one_more
  first.click("Open records")
  first.click("Replace them")
  expect [waste(first), waste(second)] == ["26 floor-days", "26 floor-days"]
  expect first.count(css("form")) == 0 and first.is_focused("Edit records")
}

test "the first records to be typed stay in their field when another tab keeps some" {
  first = open_tab("/?site=mine")
  first.type("Records", one_more)
  second = open_records(two_more)
  expect first.count(css("form")) == 1 and first.value("Records") == one_more
  first.click("Open records")
  expect is_asking(first) and waste(second) == "33 floor-days"
}

// A tab that's frozen isn't told of another's writes.
test "lines that a tab hasn't heard of are safe too" {
  (tab, is_changed) = (editing(dock_street), each(false, true))
  if is_changed { tab.type("Records", one_more) }
  tab.store(:local, "records", json.encode<Text>(two_more), is_heard: false)
  tab.click("Open records")
  expect is_asking(tab) == is_changed and waste(tab) == "33 floor-days"
}
