// The warning about a trade that has no `done` on a floor where a later trade has one.
import test_tabs { BrowserTab, css, open_tab }
import ./sketches { dock_street }
import ./steps { open_records, saved_text, submit_records }

with test_tabs

const warning = ".missing-done"

fn linden_court() -> Text { saved_text(open_tab("/?site=3")) }

test "a forgotten done is pointed out above the chart, whatever the brush, and changes no figure" {
  text = linden_court()
  tab = open_records(text)
  expect tab.count(css(warning)) == 0
  submit_records(tab, text.replace("2026-03-13,1,Wiring,done", "2026-03-13,1,Wiring"))
  said: List<Text> = [
    "Floor 1 has no “done” for Wiring, though a later trade has one. The findings may be wrong until it's added.",
  ]
  expect tab.texts(css(warning)) == said
  expect tab.bounding_box(css(warning)).y < tab.bounding_box(css("#chart")).y
  expect tab.texts(css(".holdup[data-trade=wiring] .number")) == ["33 + 0"]
  tab.type("First floor", "5")
  expect tab.texts(css(warning)) == said
}

test "so is a trade with no records on the floor" {
  lines = linden_court().lines().filter(line => not line.contains(",1,Screed"))
  expect open_records(lines.join("\n")).has_text(css(warning), "Floor 1 has no “done” for Screed,")
}

test "of several, the lowest floor's earliest trade is named, and the rest are counted" {
  tab = open_records(dock_street)
  expect tab.count(css(warning)) == 0
  submit_records(tab, "{dock_street}\n2026-12-29,2,Plaster")
  expect tab.count(css(warning)) == 0
  submit_records(tab, "{dock_street}\n2026-12-29,3,Screed,done\n2026-12-29,2,Screed,done")
  expect tab.texts(css(warning)) == [
    "Floor 2 has no “done” for Plaster, though a later trade has one. The findings may be wrong until it's added. There are 2 more like it.",
  ]
}
