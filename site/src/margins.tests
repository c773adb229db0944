import test_tabs { css }
import ./grids { drag }
import ./steps { brushed, open_linden_court }

with test_tabs

test "each floor's bar counts its empty days in the brushed weeks" {
  tab = open_linden_court()
  expect tab.texts(css(".floor-bar")).join(" ") == "14 14 14 14 14 14 14 19 19 19"
  drag(tab, ".week-bars .surface", (5, 2), (6, 7))
  expect brushed(tab) == "floors 1–10, weeks 1–2"
  expect tab.texts(css(".floor-bar")).join(" ") == "4 4 1 0 0 0 0 0 0 0"
}

// Floor 8 is begun on day 21. Its empty days are 24 to 27, 31, 33 to 37, 40 to 42, 46 to 50 and 54.
test "each week's bar counts the empty days of the brushed floors" {
  tab = open_linden_court()
  drag(tab, ".floor-bars .surface", (8, 30), (8, 30))
  expect tab.is_visible("Empty floor-days, at most 4 a week")
  full = tab.bounding_box(css(".week-bar:first-child .parts")).height
  days = List.filled_by(13, week => {
    parts = css(".week-bar:nth-child({week + 1}) .parts span")
    if tab.is_visible(parts) { tab.bounding_boxes(parts).sum(box => box.height) } else { 0.0 }
  })

  expect days.map(height => (4.0 * height / full).to_fixed(0)).join(" ")
    == "0 0 0 0 1 3 3 3 3 4 2 0 0"
}
