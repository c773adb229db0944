// Kept records are replaced only by the foreman's editing of those very records, or once he agrees.
import json
import random
import test_tabs { BrowserTab, css, open_tab, wait }
import ./calendar
import ./site_texts { dock_street, elm_wharf, twin_yard }
import ./steps { cause_counts, offer_file, open_records, saved_text, submit_records }

with test_tabs

const two_more = "{dock_street}\n2026-12-31,closed\n2027-01-04,4,Concrete"
const one_more = "{dock_street}\n2026-12-31,3,Wiring"

fn waste(tab: BrowserTab) -> Text { tab.texts(css(".waste b")).join("") }

fn is_asking(tab: BrowserTab) -> Bool { tab.count(css("dialog")) > 0 }

fn editing(text: Str) -> BrowserTab {
  tab = open_records(text)
  tab.click("Edit records")
  tab
}

test "a field that hasn't been changed follows the lines that another tab adds" {
  (first, second) = (editing(dock_street), open_tab("/?site=mine"))
  submit_records(second, two_more)
  expect not is_asking(second) and first.value("Records") == two_more
  first.click("Open records")
  expect not is_asking(first) and first.count(css("form")) == 0
  expect [waste(first), waste(second)] == ["33 floor-days", "33 floor-days"]
  expect saved_text(first).lines().size == 21
}

test "a changed field asks before it replaces the lines that another tab has added" {
  (first, second) = (editing(dock_street), open_tab("/?site=mine"))
  first.type("Records", one_more)
  submit_records(second, two_more)
  first.click("Open records")
  expect first.has_text(css("dialog"), "They've changed since you began")
  first.click("Keep them")
  expect [waste(first), waste(second)] == ["33 floor-days", "33 floor-days"]
  expect first.value("Records") == one_more
  first.click("Open records")
  first.click("Replace them")
  expect [waste(first), waste(second)] == ["26 floor-days", "26 floor-days"]
  expect first.count(css("form")) == 0 and first.is_focused("Edit records")
}

test "the first records to be typed stay in their field when another tab keeps some" {
  first = open_tab("/?site=mine")
  first.type("Records", one_more)
  second = open_records(two_more)
  expect first.count(css("form")) == 1 and first.value("Records") == one_more
  first.click("Open records")
  expect is_asking(first) and waste(second) == "33 floor-days"
}

type FirstChange = typed_and_deleted | indented | new_line | refused_file

test "a form that's been changed in any way stays open when another tab keeps the first records" {
  first = open_tab("/?site=mine")
  match each(FirstChange.all) {
    :typed_and_deleted => for text in ["Hut", ""] { first.type("Records", text) }
    :indented => first.press_in("Records", "tab")
    :new_line => first.press_in("Records", "enter")
    :refused_file => offer_file(first, "Hut,41")
  }

  _ = open_records(elm_wharf)
  expect first.count(css("form")) == 1 and first.count(css(".board")) == 1
}

test "a form that was never changed closes when another tab keeps the first records" {
  first = open_tab("/?site=mine")
  first.click("Open records")
  expect first.has_text(css("form [role=alert]"), "There are no records")
  _ = open_records(elm_wharf)
  expect first.count(css("form")) == 0 and first.count(css(".board")) == 1
}

test "pasting the kept text over itself is no change, so the form closes once that's mended" {
  tab = open_tab("/?site=mine")
  tab.store(:local, "records", `"Hut,99"`)
  tab.press_in("Records", "ctrl+a")
  tab.paste("Records", "Hut,99")
  expect tab.value("Records") == "Hut,99"
  tab.store(:local, "records", json.encode<Text>(elm_wharf))
  expect tab.count(css("form")) == 0 and tab.count(css(".board")) == 1
}

test "a stale field that's refused asks nothing until it has been corrected" {
  (first, second) = (editing(elm_wharf), open_tab("/?site=mine"))
  first.type("Records", "{elm_wharf}\n2026-09-19,3,Concrete")
  submit_records(second, "{elm_wharf}\n2026-09-17,closed")
  first.click("Open records")
  expect first.has_text(css("form [role=alert]"), "Line 9 is dated on a weekend")
  expect not is_asking(first)
  submit_records(first, "{elm_wharf}\n2026-09-22,3,Concrete")
  expect first.has_text(css("dialog"), "Replace the kept records of Elm Wharf?")
  first.click("Keep them")
  for tab in [first, second] { expect cause_counts(tab) == ["7", "8", "0", "4", "2"] }
}

// A tab that's frozen isn't told of another's writes.
test "a tab that missed another's save doesn't replace those lines unasked" {
  (tab, is_changed) = (editing(dock_street), each(false, true))
  if is_changed { tab.type("Records", one_more) }
  tab.store(:local, "records", json.encode<Text>(two_more), is_heard: false)
  tab.click("Open records")
  expect is_asking(tab) == is_changed and waste(tab) == "33 floor-days"
}

test "a yes doesn't cover lines that were kept after the question was put" {
  (first, second) = (editing(dock_street), open_tab("/?site=mine"))
  first.type("Records", one_more)
  submit_records(second, "{dock_street}\n2026-12-31,closed")
  first.click("Open records")
  submit_records(second, two_more)
  wait(1s)
  first.click("Replace them")
  expect is_asking(first) and waste(second) == "33 floor-days"
}

test "a field follows a text that was kept with Windows line ends" {
  tab = open_tab("/?site=mine")
  tab.store(:local, "records", json.encode<Text>(dock_street.replace("\n", "\r\n")))
  tab.click("Edit records")
  submit_records(open_tab("/?site=mine"), two_more)
  expect tab.value("Records") == two_more
}

test "records that the browser had no room for are still the ones that are edited" {
  tab = open_records(dock_street)
  tab.set_storage_full(true)
  submit_records(tab, two_more)
  tab.click("Edit records")
  tab.click("Open records")
  expect not is_asking(tab) and waste(tab) == "33 floor-days"
  tab.set_storage_full(false)
  submit_records(tab, one_more)
  expect not is_asking(tab) and stored_text(tab) == one_more
}

test "a chosen or dropped file asks before it replaces the kept records, and names their site" {
  set_time_limit(120s)
  (is_dropped, agrees) = (each(false, true), each(false, true))
  tab = editing(dock_street)
  tab.type("Records", one_more)
  offer_file(tab, twin_yard, is_dropped: is_dropped)
  expect tab.has_text(css("dialog"), "Replace the kept records of Dock Street?")
  tab.click(if agrees { "Replace them" } else { "Keep them" })
  if not agrees { expect tab.value("Records") == one_more }
  tab.reload()
  expect tab.has_text(css(".headline"), if agrees { "Twin Yard is" } else { "Dock Street is" })
}

test "a refused file asks once it has been corrected in the field" {
  tab = editing(dock_street)
  offer_file(tab, twin_yard.replace("Twin Yard,2", "Twin Yard,41"))
  expect not is_asking(tab) and tab.has_text(css("form [role=alert]"), "Line 1 should give")
  submit_records(tab, twin_yard)
  expect tab.has_text(css("dialog"), "Replace the kept records of Dock Street?")
  tab.click("Keep them")
  expect tab.value("Records") == twin_yard and tab.count(css("form [role=alert]")) == 0
  expect stored_text(tab) == dock_street
}

test "Cancel forgets a refused file, so the next edit of the kept records asks nothing" {
  tab = editing(elm_wharf)
  offer_file(tab, "Hut,41")
  expect tab.value("Records") == "Hut,41" and tab.has_text(css("form [role=alert]"), "Line 1 ")
  tab.click("Cancel")
  tab.click("Edit records")
  expect tab.value("Records") == elm_wharf and tab.count(css("form [role=alert]")) == 0
  submit_records(tab, "{elm_wharf}\n2026-09-22,3,Concrete")
  expect not is_asking(tab) and tab.has_text(css(".under-way"), "Counted up to Tue 22 Sep,")
}

test "a file opens at once if no records are kept, or if it's the kept text" {
  tab = open_tab("/?site=mine")
  offer_file(tab, twin_yard)
  expect not is_asking(tab) and tab.has_text(css(".headline"), "Twin Yard is")
  tab.click("Edit records")
  offer_file(tab, twin_yard)
  expect not is_asking(tab) and tab.count(css("form")) == 0
}

test "kept text that can't be opened isn't lost to a file without a yes" {
  tab = open_tab("/?site=mine")
  tab.store(:local, "records", `"Quay Lane,99"`)
  offer_file(tab, twin_yard)
  expect tab.has_text(css("dialog"), "Replace the kept records?")
}

test "the question about a file fits a phone, Escape only declines it, and it can be put again" {
  tab = editing(dock_street.replace("Dock Street", "Dock".repeat(40)))
  tab.resize(320, 740)
  tab.type("First floor", "2")
  offer_file(tab, twin_yard)
  expect not tab.overflows_horizontally(css("dialog"))
  tab.press("escape")
  expect not is_asking(tab) and steps.brushed(tab) == "floors 2–4, weeks 1–5"
  steps.choose_file(tab, "site.csv")
  expect is_asking(tab)
}

// One of several tabs, and what was kept when its question, if it has one, was put.
data Desk { tab: BrowserTab, has_changed_field: Bool = false, asked_about: Text = "" }

type Step = add_line | open | cancel | choose_file | drop_refused_file

const likely_steps = Step.all.list() + [Step.add_line, :add_line, :open, :open, :open]

fn stored_text(tab: BrowserTab) -> Text {
  json.try_decode<Text>(tab.stored(:local, "records") else `""`) else panic("it's kept as JSON")
}

// Returns the text that the step offered to be kept, if any.
fn Desk.take_step(edit self, step: Step, new_line: Str) -> Text? {
  match step {
    :add_line => {
      @tab.type("Records", "{@tab.value("Records")}\n{new_line}")
      @has_changed_field = true
    }
    :open => {
      offered = @tab.value("Records").replace("Hut,41", "Hut,1")
      if offered != @tab.value("Records") { @tab.type("Records", offered) }
      @tab.click("Open records")
      return offered
    }
    :cancel => @tab.click("Cancel")
    :choose_file => {
      offer_file(@tab, "Hut,1\n{new_line}")
      return "Hut,1\n{new_line}"
    }
    :drop_refused_file => {
      offer_file(@tab, "Hut,41\n{new_line}", is_dropped: true)
      @has_changed_field = true
    }
  }

  none
}

// No line is written twice, and none is ever deleted by hand. So a kept line may only go if
// the foreman says yes to a question that was put while it was kept.
test "whatever three tabs do in turn, no kept line is lost without a yes" {
  set_time_limit(120s)
  submit_records(open_tab("/?site=mine"), "Hut,1\n2026-03-02,1,Concrete")
  var rng = random.new(each(1..=6))
  var desks = List.filled_by(3, _ => Desk { tab: open_tab("/?site=mine") })
  for turn in 1..=24 {
    edit desk = desks[rng.below(3)]
    if desk.tab.count(css("form")) == 0 {
      desk.tab.click("Edit records")
      desk.has_changed_field = false
    }

    before = stored_text(desk.tab)
    if not desk.has_changed_field { expect desk.tab.value("Records") == before }
    var given_up = ""
    if is_asking(desk.tab) {
      agrees = rng.chance(0.5)
      desk.tab.click(if agrees { "Replace them" } else { "Keep them" })
      if agrees { given_up = desk.asked_about } else { expect stored_text(desk.tab) == before }
    } else {
      step = likely_steps[rng.below(likely_steps.size)]
      if desk.take_step(step, "{calendar.made_up.date(turn)},1,Concrete") is some(offered) {
        // He's asked just if there's something to lose.
        would_lose = before.lines().any(line => not offered.lines().has(line))
        expect is_asking(desk.tab) == would_lose
        expect stored_text(desk.tab) == if would_lose { before } else { offered }
      }
    }

    desk.asked_about = before
    after = stored_text(desk.tab)
    expect before.lines().all(line => after.lines().has(line) or given_up.lines().has(line))
  }
}
