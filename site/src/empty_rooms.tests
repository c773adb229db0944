import test_tabs { css, open_tab }
import ./steps { open_linden_court }

with test_tabs

test "the longest waits come first, and each leads to its place on the chart" {
  tab = open_linden_court()
  expect tab.texts(css("tbody tr"))[..4] == [
    "Floor 9 Fri 17 Apr 6 Plaster Next crew elsewhere",
    "Floor 10 Wed 22 Apr 6 Plaster Next crew elsewhere",
    "Floor 8 Thu 16 Apr 5 Plaster Left unfinished",
    "Floor 1 Mon 16 Mar 1 Plaster Next crew elsewhere",
  ]
  tab.click("Floor 10")
  expect tab.texts(css(".readout b")) == ["Floor 10 · Wed 22 Apr"]
}

test "a wait is cut to the brush" {
  tab = open_linden_court()
  tab.type("First week", "9")
  expect tab.texts(css("tbody tr")) == ["Floor 10 Mon 27 Apr 3 Plaster Next crew elsewhere"]
  tab.type("First week", "10")
  expect tab.is_visible("No day was wasted here.")
}

test "a brush that leaves fewer pages still shows its rows" {
  tab = open_tab("/")
  tab.click("Next page")
  tab.type("Last floor", "1")
  expect tab.texts(css("tbody button")) == List.filled(5, "Floor 1")
}

test "another site's table opens on its longest spells" {
  (site, rows) = each(("Mill Yard", "1–10 of 82"), ("Linden Court", "1–10 of 11"))
  tab = open_tab("/")
  tab.click("Page 5")
  expect tab.is_visible("41–50 of 71")
  tab.click(site)
  expect tab.is_visible(rows)
}
