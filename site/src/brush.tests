import test_tabs { BrowserTab, css, open_tab }
import ./grids { drag, grid_of, plot_surface, point }
import ./steps { brushed, cause_counts, open_linden_court }

with test_tabs

// In days 30 to 39, floor 8 has 1 + 3 days of work, 5 left unfinished and 1 ready. Floor 9 has 1 of
// drying, 3 of wiring and 6 ready. The screeders are blocked on days 38 and 39.
test "a drag in either direction redraws the causes for its floors and weeks" {
  for (from, to) in [((8, 31), (9, 38)), ((9, 38), (8, 31))] {
    tab = open_linden_court()
    drag(tab, plot_surface, from, to)
    expect brushed(tab) == "floors 8–9, weeks 7–8"
    expect cause_counts(tab) == ["7", "1", "5", "7"]
    expect tab.texts(css(".holdup[data-trade=plaster]")) == ["Plaster 12 + 2"]
    expect tab.value("First floor") == "8" and tab.value("Last week") == "8"

    (grid, frame) = (grid_of(tab), tab.bounding_box(css(".brush")))
    expect tab.bounding_box(css(plot_surface)) == grid.box
    expect grid.days_under(frame) == (30, 39) and grid.floors_under(frame) == (8, 9)
  }
}

test "a drag that leaves the chart stops at its edge" {
  tab = open_linden_court()
  drag(tab, plot_surface, (8, 31), (12, 70))
  expect brushed(tab) == "floors 8–10, weeks 7–13"
}

test "Escape gives up a drag for good, and then clears the brush" {
  tab = open_linden_court()
  drag(tab, plot_surface, (1, 0), (2, 9))
  point(tab, plot_surface, 5, 20)
  tab.pointer_down()
  point(tab, plot_surface, 6, 30)
  expect brushed(tab) == "floors 5–6, weeks 5–7"
  tab.press("escape")
  point(tab, plot_surface, 7, 40)
  tab.pointer_up()
  expect brushed(tab) == "floors 1–2, weeks 1–2"
  tab.press("escape")
  expect brushed(tab) == "floors 1–10, weeks 1–13" and tab.is_disabled("Clear brush")
}

test "a click on a week's bar brushes that week, and a second click or one Escape clears it" {
  tab = open_linden_court()
  drag(tab, ".week-bars .surface", (5, 37), (5, 37))
  expect brushed(tab) == "floors 1–10, week 8" and cause_counts(tab) == ["17", "10", "3", "8"]
  expect tab.texts(css(".holdup[data-trade=plaster]")) == ["Plaster 11 + 2"]
  drag(tab, ".week-bars .surface", (5, 37), (5, 37))
  expect brushed(tab) == "floors 1–10, weeks 1–13"

  drag(tab, ".week-bars .surface", (5, 37), (5, 37))
  tab.click(css(".holdup[data-trade=plaster]"))
  expect brushed(tab) == "floors 1–10, week 8" and tab.count(css("g.dim")) == 5
  tab.press("escape")
  expect brushed(tab) == "floors 1–10, weeks 1–13" and tab.count(css(".dim")) == 0
}

test "a second finger is ignored, and an interrupted touch changes nothing" {
  tab = open_linden_court()
  tab.finger_down(css(plot_surface), 10.0, 10.0)
  tab.finger_move(css(plot_surface), 110.0, 10.0)
  during = brushed(tab)
  expect during.starts_with("floor 10, weeks 1–")
  tab.finger_down(css(plot_surface), 300.0, 200.0, finger: 2)
  tab.finger_up(finger: 2)
  expect brushed(tab) == during
  tab.cancel_touch()
  expect brushed(tab) == "floors 1–10, weeks 1–13"
}

test "the sliders brush too, and nobody is blamed where floors only dried" {
  tab = open_linden_court()
  tab.type("Last floor", "1")
  tab.type("Last week", "2")
  expect cause_counts(tab) == ["6", "4", "0", "0"]
  expect tab.texts(css(".held-back h2")) == ["Nobody held anyone up"]
  expect tab.is_visible("Every day here was spent working or drying.")
  tab.click("Clear brush")
  expect cause_counts(tab) == ["180", "130", "5", "20"] and tab.value("Last floor") == "10"
}

test "the headline stays about the whole tower" {
  tab = open_linden_court()
  tab.type("Last week", "2")
  expect tab.texts(css(".headline h2 > *")) == ["90%", "46%"]
}

test "a brush where no floor was under way says so, and gives 0% for each cause" {
  tab = open_linden_court()
  tab.type("First floor", "9")
  tab.type("Last week", "2")
  expect tab.is_visible("None of these floors was under way in these weeks.")
  expect tab.texts(css(".cause > small")) == ["0%", "0%", "0%", "0%"]
}

type Way = sliders | link | plot | margins

// Floors are brushed from 8 to 10, and weeks from the first.
fn brush_by(way: Way, last_week: Int) -> BrowserTab {
  tab = open_tab(if way == :link { "/?site=3&floors=8-10&weeks=1-{last_week}" } else { "/?site=3" })
  last_day = last_week * 5 - 1
  match way {
    :sliders => {
      tab.type("First floor", "8")
      tab.type("Last week", "1")
      tab.type("Last week", "{last_week}")
    }
    :link => {}
    :plot => drag(tab, plot_surface, (8, 0), (10, last_day))
    :margins => {
      drag(tab, ".week-bars .surface", (5, 0), (5, last_day))
      drag(tab, ".tower .surface", (8, 30), (10, 30))
    }
  }

  tab
}

// Linden Court takes 13 weeks, or 24 with the slowest joiners.
test "however it was made, a brush grows with a replay just if it had every week" {
  set_time_limit(120s)
  (before, after) = each((12, 12), (13, 24))
  tab = brush_by(each(Way.all), before)
  expect brushed(tab) == "floors 8–10, weeks 1–{before}"
  tab.click("What if…")
  tab.type("Joinery, days a floor", "9")
  expect brushed(tab) == "floors 8–10, weeks 1–{after}"
}

test "another site starts with no brush" {
  tab = open_linden_court()
  tab.type("First floor", "9")
  tab.click("Linden Court")
  expect brushed(tab) == "floors 9–10, weeks 1–13"
  tab.click("Mill Yard")
  expect brushed(tab) == "floors 1–20, weeks 1–30"
  expect tab.value("Last floor") == "20" and tab.value("Last week") == "30"
}
