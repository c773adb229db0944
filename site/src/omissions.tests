// The warning about a trade that has no `done` on a floor where a later trade has one.
import random
import test_tabs { BrowserTab, css, open_tab }
import ./calendar
import ./readings { days_lost_to, pace }
import ./site_texts { dock_street }
import ./steps { open_records, saved_text, submit_records }

with test_tabs

const warning = ".missing-done"

fn linden_court() -> Text { saved_text(open_tab("/?site=3")) }

test "a forgotten done is pointed out above the chart, whatever the brush, and changes no figure" {
  text = linden_court()
  tab = open_records(text)
  expect tab.count(css(warning)) == 0
  submit_records(tab, text.replace("2026-03-13,1,Wiring,done", "2026-03-13,1,Wiring"))
  said: List<Text> = [
    "Floor 1 has no “done” for Wiring, though a later trade has one. The findings may be wrong until it's added.",
  ]
  expect tab.texts(css(warning)) == said
  expect tab.bounding_box(css(warning)).y < tab.bounding_box(css("#chart")).y
  expect days_lost_to(tab, :wiring) == "33 + 0"
  tab.type("First floor", "5")
  expect tab.texts(css(warning)) == said
}

test "a trade with no records on a floor that later trades have finished is pointed out" {
  lines = linden_court().lines().filter(line => not line.contains(",1,Screed"))
  expect open_records(lines.join("\n")).has_text(css(warning), "Floor 1 has no “done” for Screed,")
}

test "of several missing dones, the lowest floor's earliest is named, and the rest are counted" {
  tab = open_records(dock_street)
  expect tab.count(css(warning)) == 0
  submit_records(tab, "{dock_street}\n2026-12-29,2,Plaster")
  expect tab.count(css(warning)) == 0
  submit_records(tab, "{dock_street}\n2026-12-29,3,Screed,done\n2026-12-29,2,Screed,done")
  expect tab.texts(css(warning)) == [
    "Floor 2 has no “done” for Plaster, though a later trade has one. The findings may be wrong until it's added. There are 2 more like it.",
  ]
}

test "a hut that was plastered over unfinished concrete is warned of, and still counted" {
  tab = open_records("Hut,2\n2027-01-04,1,Concrete\n2027-01-06,1,Plaster,done")
  expect tab.texts(css(warning)) == [
    "Floor 1 has no “done” for Concrete, though a later trade has one. The findings may be wrong until it's added. There is 1 more like it.",
  ]
  expect days_lost_to(tab, :concrete) == "1 + 0"
  expect pace(tab).evidence == "Only Plaster has finished any of these floors."
}

// On each of three floors, a trade may have no record, a day of work or a `done`, on any day.
test "whichever dones are missing, the warning names the first and counts the others" {
  set_time_limit(120s)
  var rng = random.new(1)
  tab = open_records(dock_street)
  for _ in 0..24 {
    var text = "Patchy Yard,3\n2026-03-02,1,Concrete", missing = List<Text>()
    for floor in 1..=3 {
      reached = rng.below(7)
      var passed_over = List<Text>()
      for trade in Trade.all {
        line = "\n{calendar.made_up.date(rng.below(30))},{floor},{trade.label}"
        if Int(trade) < reached and rng.chance(0.8) {
          text.add("{line},done")
          missing.append(replace(edit passed_over, []))
        } else {
          if rng.chance(0.5) { text.add(line) }
          passed_over.push("Floor {floor} has no “done” for {trade.label},")
        }
      }
    }

    submit_records(tab, text)
    said = tab.texts(css(warning))
    expect said.size == min(missing.size, 1)
    if missing.is_empty() { continue }
    expect said[0].starts_with(missing[0])
    expect said[0].ends_with(
      if missing.size == 1 { "until it's added." } else { " {missing.size - 1} more like it." }
    )
  }
}
