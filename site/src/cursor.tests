import test_tabs { BrowserTab, css, open_tab, wait }
import ./grids { drag, plot_surface, point }
import ./steps { brushed, open_linden_court }

with test_tabs

fn date(tab: BrowserTab) -> Text { tab.texts(css(".date")).join("") }

test "the tower shows each floor as it was on the chosen day" {
  tab = open_linden_court()
  tab.type("Day", "34")
  expect date(tab) == "Fri 17 Apr"
  expect tab.texts(css(".storey:has([data-cause=working])"))
    == ["2 Joinery", "4 Paint", "6 Screed", "10 Wiring"]
  expect tab.texts(css(".storey:has([data-cause=drying])")) == ["3", "5", "7"]
  expect tab.texts(css(".storey:has([data-cause=unfinished])")) == ["8"]
  expect tab.texts(css(".storey:has([data-cause=ready])")) == ["9"]
  expect tab.texts(css(".storey:has(.done)")) == ["1"]
}

test "pointing at a day explains it, and only a click keeps the tower there" {
  tab = open_linden_court()
  tab.type("Day", "0")
  point(tab, plot_surface, 9, 39)
  expect tab.texts(css(".readout"))
    == ["Floor 9 · Fri 24 Apr It was ready for the plasterers, who were on floor 8."]
  point(tab, plot_surface, 8, 34)
  expect tab.has_text(css(".readout"), "The plasterers had left it unfinished, and were off site.")
  point(tab, plot_surface, 1, 10)
  expect tab.has_text(css(".readout"), "who hadn't started on site.")
  tab.hover(css("h1"))
  expect date(tab) == "Mon 2 Mar" and tab.count(css(".readout")) == 0

  point(tab, plot_surface, 1, 5)
  expect tab.has_text(css(".readout"), "The concrete was drying, which isn't waste.")
  tab.pointer_down()
  tab.pointer_up()
  tab.hover(css("h1"))
  expect date(tab) == "Mon 9 Mar" and brushed(tab) == "floors 1–10, weeks 1–13"
}

test "Play runs from the first day, pauses, stops at the end, and starts over" {
  tab = open_linden_court()
  tab.click("Play")
  wait(1260ms)
  tab.click("Pause")
  wait(5s)
  expect date(tab) == "Mon 16 Mar"
  tab.click("Play")
  wait(130ms)
  expect date(tab) == "Tue 17 Mar"
  wait(20s)
  expect date(tab) == "Fri 29 May" and tab.count(css(".rooms.done")) == 10
  tab.click("Play")
  expect date(tab) == "Mon 2 Mar"
}

test "opening a shorter site stops the playing" {
  tab = open_linden_court()
  tab.click("Harbor Point")
  tab.type("Day", "140")
  tab.click("Play")
  tab.click("Linden Court")
  wait(1s)
  expect date(tab) == "Wed 15 Apr" and tab.is_visible("Play")
}

test "the tower brushes floors and leaves the weeks alone" {
  tab = open_linden_court()
  tab.type("Last week", "9")
  drag(tab, ".tower .surface", (6, 30), (3, 40))
  expect brushed(tab) == "floors 3–6, weeks 1–9"
  drag(tab, ".tower .surface", (8, 30), (8, 30))
  expect brushed(tab) == "floor 8, weeks 1–9"
  drag(tab, ".tower .surface", (8, 30), (8, 30))
  expect brushed(tab) == "floors 1–10, weeks 1–9"
}

test "a press on floor 20 can be let go after a lower tower is opened" {
  tab = open_tab("/?site=2")
  tab.point_at(css(plot_surface), 20.0, 5.0)
  tab.pointer_down()
  tab.press_in("Linden Court", "enter")
  tab.pointer_up()
  expect tab.count(css(".storey")) == 10 and tab.count(css(".readout")) == 0
}

// Each press is on the top floor, at a place that the next chart lacks just the floor or the day
// for.
test "a press or a drag on any part of the chart outlasts the chart's shrinking" {
  set_time_limit(120s)
  surface = css("{each(".plot", ".tower", ".week-bars")} .surface")
  (across, button, floor_count) =
    each((0.05, "Linden Court", 10), (0.98, "Back to the records", 20))
  tab = open_tab("/?site=2")
  tab.click("What if…")
  tab.type("Joinery, days a floor", "9")
  width = tab.bounding_box(surface).width
  tab.point_at(surface, across * width, 2.0)
  tab.pointer_down()
  tab.press_in(button, "enter")
  if each(false, true) { tab.point_at(surface, width / 2.0, 2.0) }
  tab.pointer_up()
  tab.click("Findings")
  expect tab.count(css(".storey")) == floor_count and steps.cause_counts(tab).size == 4
}
