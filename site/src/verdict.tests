import test_tabs { css, open_tab }
import ./links
import ./plans { CrewPlan }
import ./sites
import ./trades { Trade }

with test_tabs

test "concrete at nine days a floor sets the pace" {
  link =
    each("?site=2&crews=0x9-10x4-20x4-30x3-45x4-55x4", "?site=1&crews=0x9-10x4-20x7-60x2-72x4-90x4")
  expect open_tab("/{link}").texts(css(".finding h2"))[0] == "Concrete set the pace"
}

// No sample's crew needs more than seven days a floor, or is off site long enough to make that up.
test "whichever crew is made much slower than the rest sets the pace" {
  set_time_limit(120s)
  (site, slowed) = (each(1, 2, 3), each(Trade.all))
  plan = sites.numbered(site).plan
  replay = plan.with_crew(slowed, CrewPlan { ..plan.crew(slowed), days_per_floor: 9 })
  tab = open_tab("/?site={site}&crews={links.write_crews(replay.crews)}")
  expect tab.texts(css(".finding h2"))[0] == "{slowed.label} set the pace"
}
