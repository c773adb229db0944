import test_tabs { css, open_blank_tab, open_tab }
import ./grids { grid_of, plot_surface, point }
import ./model
import ./regions { Region, Span }
import ./steps { open_linden_court }

with test_tabs

test "a trade's line follows its records" {
  tab = open_linden_court()
  expect tab.attribute(css(".lines"), "viewBox") == "0 -10 65 10"
  climb = tab.attribute(css("[data-trade=plaster] > .climb"), "d") else ""
  expect climb.starts_with("M11,-0.00 L14,-1.00 M14,-1.00 L17,-2.00")
  expect climb.ends_with(
    "M32,-7.00 L33,-7.33 M38,-7.33 L40,-8.00 M40,-8.00 L43,-9.00 M43,-9.00 L46,-10.00"
  )
  expect tab.attribute(css("[data-trade=plaster] > .break"), "d") == "M33,-7.33 L38,-7.33"
}

test "a spell is shaded on its own floor and days" {
  tab = open_linden_court()
  hitch = tab.bounding_box(css(".spell[data-cause=unfinished][data-trade=plaster]"))
  expect grid_of(tab).days_under(hitch) == (33, 37) and grid_of(tab).floors_under(hitch) == (8, 8)
}

// Each floor has 18 days of work and 13 of drying. Plaster starts a day after the wiring is done,
// and the five days away leave floor 8 unfinished and add five days' wait to floors 9 and 10. The
// screeders, painters and joiners each lose five days. Two of the screeders' and three of the
// joiners' are the plasterers' doing, and in the other ten the floor was drying.
test "the findings for a whole site are those worked out by hand" {
  tab = open_linden_court()
  expect tab.texts(css(".cause b")) == ["180", "130", "5", "20"]
  expect tab.texts(css(".cause > small")) == ["54%", "39%", "1%", "6%"]
  expect tab.texts(css(".finding h2"))
    == ["Plaster set the pace", "Most days were lost waiting for Plaster"]
  expect tab.texts(css(".holdup")) == [
    "Concrete 0 + 0", "Wiring 0 + 0", "Plaster 25 + 5", "Screed 0 + 0", "Paint 0 + 0",
    "Joinery 0 + 0",
  ]
  expect tab.texts(css(".waste b")) == ["25 floor-days"]
  expect tab.texts(css(".headline h2"))
    == ["The crews worked 90% of their days. The floors stood empty for 46% of theirs."]
}

test "the bars and the sentence say what the figures do" {
  tab = open_blank_tab()
  tab.set_reduced_motion(true)
  tab.visit("/?site=3")
  expect tab.texts(css(".finding p")) == [
    "The plasterers spent 30 days at work and 5 off site. Concrete, Wiring, Screed, Paint and Joinery are next, with 30 days each.",
    "Floors stood empty for 25 floor-days waiting for the plasterers, and the trades behind them lost 5 crew-days.",
  ]
  expect steps.bar_parts(tab, ".holdup[data-trade=plaster] .bar", 30) == "25 5"
  expect steps.bar_parts(tab, ".causes .bar", 335) == "180 130 5 20"
  expect steps.bar_parts(tab, ".floor-bar:nth-of-type(8) .parts", 19) == "13 5 1"
}

test "the cursor and the lines' labels stand on their days" {
  tab = open_linden_court()
  tab.type("Day", "34")
  expect grid_of(tab).days_under(tab.bounding_box(css(".day-cursor"))) == (34, 34)

  // The plasterers reach the roof after 46 of the 65 days.
  expect (tab.attribute(css(".line-label[data-trade=plaster]"), "style") else "").contains(
    "left: 70.7"
  )
}

test "picking out a trade lights its work and the days it answers for, but not its drying" {
  tab = open_linden_court()
  tab.click(css(".holdup[data-trade=plaster]"))
  expect tab.count(css(".spell:not(.dim)[data-cause=working][data-trade=plaster]")) == 11
  expect tab.count(css(".spell:not(.dim)[data-cause=ready]")) == 10
  expect tab.count(css(".spell:not(.dim)[data-cause=unfinished]")) == 1
  expect tab.count(css(".spell:not(.dim)")) == 22 and tab.count(css("g.dim")) == 5
  tab.click(css(".holdup[data-trade=plaster]"))
  expect tab.count(css(".dim")) == 0
}

test "the page fits a phone, even with the last floor's readout open" {
  tab = open_linden_court()
  tab.resize(360, 740)
  point(tab, plot_surface, 10, 32)
  expect tab.is_visible(css(".readout")) and not tab.overflows_horizontally(css("html"))
  tab.click("What if…")
  expect not tab.overflows_horizontally(css("html"))
}

test "the busier sites show the figures that a second way of counting gives" {
  region = Region { floors: Span.between(2, 11), days: Span.between(20, 94) }
  for site in [1, 2, 12, 4821] {
    tab = open_tab("/?site={site}&floors=3-12&weeks=5-19")
    logs = sites.numbered(site).plan.records()
    counts = model.count(logs, region)
    expect steps.cause_counts(tab)
      == [counts.working, counts.drying, counts.unfinished, counts.ready].map(n => "{n}")
    blocked = model.crew_days_blamed(model.count_crews(logs, region))
    expect tab.texts(css(".holdup .number"))
      == List.filled_by(6, trade => "{counts.blamed[trade]} + {blocked[trade]}")
  }
}

test "brushing weeks changes who held others back, but not who set the pace" {
  tab = open_tab("/")
  expect tab.texts(css(".finding h2"))
    == ["Plaster set the pace", "Most days were lost waiting for Plaster"]
  tab.type("Last week", "10")
  expect tab.texts(css(".finding h2"))
    == ["Plaster set the pace", "Most days were lost waiting for Wiring"]
}

test "Harbor Point saves as 387 lines" {
  tab = open_tab("/")
  text = steps.saved_text(tab)
  lines = text.lines()
  expect tab.downloads().map(file => file.name) == ["Harbor Point.csv"] and lines.size == 387
  expect lines[..2] == ["Harbor Point,16", "2026-03-02,1,Concrete"]
  expect lines[386] == "2026-10-02,16,Joinery,done"
}

test "a replay saves its own days, and not the recorded ones" {
  text = steps.saved_text(open_tab("/?site=3&crews=0x3-7x3-11x3-17x3-25x3-29x4"))
  expect text.ends_with("\n2026-06-04,10,Joinery,done\n")
}

test "aimless use breaks nothing" {
  set_time_limit(120s)
  open_tab("/").run_random_steps(60)
}
