import random
import test_tabs { BrowserTab, css, open_tab }
import ./links
import ./plans { CrewPlan }

with test_tabs

// The names are 12 pixels high and slant at 55 degrees or more, so at 15 pixels apart they can't
// touch.
fn expect_readable_names(tab: BrowserTab) {
  names = tab.bounding_boxes(css(".line-label"))
  expect names.size == 6
  for next in 1..names.size { expect names[next].x - names[next - 1].x >= 15.0 }

  (panel, heading) = (tab.bounding_box(css("#chart")), tab.bounding_box(css(".chart-heading")))
  for name in names {
    expect panel.x <= name.x and name.x + name.width <= panel.x + panel.width
    expect not name.overlaps(heading)
  }
}

test "the names of lines that end close together don't touch, on a phone either" {
  tab = open_tab("/?site=2&crews=100x9-10x4-20x4-30x3-45x4-55x9")
  tab.resize(each(1400, 390), 800)
  expect_readable_names(tab)
}

// The widths include the narrowest plot of each of the page's three layouts.
test "all six names can be read for random replays, in any window" {
  set_time_limit(120s)
  site = each(1..=12)
  var rng = random.new(site), crews = List<CrewPlan>()
  for _ in 0..6 {
    crews.push(CrewPlan { start: rng.between(0, 100), days_per_floor: rng.between(1, 9) })
  }

  tab = open_tab("/?site={site}&crews={links.write_crews(crews)}")
  for width in [1400, 1024, 640, 639, 320] {
    tab.resize(width, 800)
    expect_readable_names(tab)
  }
}

test "a name that has had to move has a stem from its own line's end" {
  tab = open_tab("/?site=2&crews=100x9-10x4-20x4-30x3-45x4-55x9")
  tab.resize(390, 800)
  (plot, name) =
    (tab.bounding_box(css(".lines")), tab.bounding_box(css(".line-label[data-trade=concrete]")))
  stem = tab.bounding_box(css(".stem[data-trade=concrete] line"))

  // The concreters start on day 100, and reach the roof after 178 more of the chart's 335.
  expect (stem.x + stem.width - plot.x - 278.0 / 335.0 * plot.width).abs() < 1.0
  expect stem.width > 20.0 and (name.x + name.width / 2.0 - stem.x).abs() < 1.0
}
