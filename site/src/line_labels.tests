import random
import test_tabs { BrowserTab, css, open_tab }
import ./grids { grid_of }
import ./links
import ./plans { CrewPlan }
import ./site_texts { quay_lane }
import ./steps { open_records }
import ./trades { Trade }

with test_tabs

// The names are 12 pixels high and slant at 55 degrees or more, so at 15 pixels apart they can't
// touch.
fn expect_readable_names(tab: BrowserTab) {
  names = tab.bounding_boxes(css(".line-label"))
  expect names.size == 6
  for next in 1..names.size { expect names[next].x - names[next - 1].x >= 15.0 }

  (panel, heading) = (tab.bounding_box(css("#chart")), tab.bounding_box(css(".chart-heading")))
  for name in names {
    expect panel.x <= name.x and name.x + name.width <= panel.x + panel.width
    expect not name.overlaps(heading)
  }
}

test "the names of lines that end close together don't touch, on a phone either" {
  tab = open_tab("/?site=2&crews=100x9-10x4-20x4-30x3-45x4-55x9")
  tab.resize(each(1400, 390), 800)
  expect_readable_names(tab)
}

// The widths include the narrowest plot of each of the page's three layouts.
test "all six names can be read for random replays, in any window" {
  set_time_limit(120s)
  site = each(1..=12)
  var rng = random.new(site), crews = List<CrewPlan>()
  for _ in 0..6 {
    crews.push(CrewPlan { start: rng.between(0, 100), days_per_floor: rng.between(1, 9) })
  }

  tab = open_tab("/?site={site}&crews={links.write_crews(crews)}")
  for width in [1400, 1024, 640, 639, 320] {
    tab.resize(width, 800)
    expect_readable_names(tab)
  }
}

test "a name that has had to move has a stem from its own line's end" {
  tab = open_tab("/?site=2&crews=100x9-10x4-20x4-30x3-45x4-55x9")
  tab.resize(390, 800)
  (grid, name) = (grid_of(tab), tab.bounding_box(css(".line-label[data-trade=concrete]")))
  stem = tab.bounding_box(css(".stem[data-trade=concrete] line"))

  // The concreters start on day 100, and reach the roof after 178 more of the chart's 335.
  expect grid.days == 335 and (stem.x + stem.width - grid.x_of(278)).abs() < 1.0
  expect stem.width > 20.0 and (name.x + name.width / 2.0 - stem.x).abs() < 1.0
}

test "a line that stops short of the roof is named where it stops" {
  tab = open_records(quay_lane)
  expect tab.texts(css(".tip-label")) == ["Plaster", "Wiring", "Concrete"]
  expect tab.count(css(".line-label")) == 0
  grid = grid_of(tab)
  expect (grid.days, grid.floors) == (20, 3)
  for (trade, day, height) in [("concrete", 16, 2.5), ("wiring", 12, 1.5), ("plaster", 14, 1.0)] {
    name = tab.bounding_box(css("[data-trade={trade}] > .tip-label"))
    expect (name.x + name.width + 10.0 - grid.x_of(day)).abs() < 2.0
    expect (name.y + name.height / 2.0 - grid.y_of(height)).abs() < 2.0
  }
}

test "six lines that stop at one point can all be read, in any corner of the chart" {
  set_time_limit(120s)
  (date, floor) =
    each(("2026-03-02", "1"), ("2026-03-13", "1"), ("2026-03-06", "40"), ("2026-03-09", "40"))
  lines = Trade.all.map(trade => "{date},{floor},{trade.label}")
  tab = open_records("Stack,40\n2026-03-02,1,Concrete\n2026-03-13,1,Joinery\n{lines.join("\n")}")
  for width in [1400, 640, 320] {
    tab.resize(width, 800)
    (plot, names) = (tab.bounding_box(css(".lines")), tab.bounding_boxes(css(".tip-label")))
    expect names.size == 6
    for index, name in names {
      expect names[..index].all(other => not other.overlaps(name))
      expect plot.x <= name.x and name.x + name.width <= plot.x + plot.width and plot.y <= name.y
    }
  }
}

test "names at the roof are in the order of their lines, even if that's out of sequence" {
  tab = open_records(
    "Hut,1\n2026-03-02,1,Paint,done\n2026-03-04,1,Concrete,done\n2026-03-05,1,Wiring"
  )
  expect tab.texts(css(".line-label")) == ["Paint", "Concrete"]
    and tab.texts(css(".tip-label")) == ["Wiring"]
}
