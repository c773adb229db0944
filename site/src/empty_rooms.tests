import test_tabs { BrowserTab, css, open_tab, wait }
import ./steps { open_linden_court }

with test_tabs

test "the longest waits come first, and each leads to its place on the chart" {
  tab = open_linden_court()
  expect tab.texts(css("tbody tr"))[..4] == [
    "Floor 9 Fri 17 Apr 6 Plaster Next crew elsewhere",
    "Floor 10 Wed 22 Apr 6 Plaster Next crew elsewhere",
    "Floor 8 Thu 16 Apr 5 Plaster Left unfinished",
    "Floor 1 Mon 16 Mar 1 Plaster Next crew elsewhere",
  ]
  tab.click("Floor 10")
  expect tab.texts(css(".readout b")) == ["Floor 10 · Wed 22 Apr"]
}

test "a wait in the table is cut to the brush" {
  tab = open_linden_court()
  tab.type("First week", "9")
  expect tab.texts(css("tbody tr")) == ["Floor 10 Mon 27 Apr 3 Plaster Next crew elsewhere"]
  tab.type("First week", "10")
  expect tab.is_visible("No day was wasted here.")
}

test "a brush that leaves fewer pages still shows its rows" {
  tab = open_tab("/")
  tab.click("Next page")
  tab.type("Last floor", "1")
  expect tab.texts(css("tbody button")) == List.filled(5, "Floor 1")
}

test "another site's table opens on its longest spells" {
  (site, rows) = each(("Mill Yard", "1–10 of 82"), ("Linden Court", "1–10 of 11"))
  tab = open_tab("/")
  tab.click("Page 5")
  expect tab.is_visible("41–50 of 71")
  tab.click(site)
  expect tab.is_visible(rows)
}

test "own records open on the table's first page, even if they're a copy of the site before" {
  tab = steps.open_records(steps.saved_text(open_tab("/")))
  tab.click("Harbor Point")
  tab.click("Page 5")
  tab.click("My records")
  expect tab.is_visible("1–10 of 71")
}

// The table lists Mill Yard's floors 2 to 20 by floor, with slow joiners, and is on its second
// page.
fn open_second_page() -> BrowserTab {
  tab = open_tab("/?site=2&crews=0x3-10x4-20x4-30x3-45x4-55x5&floors=2-20")
  tab.click("What if…")
  tab.click("Floor")
  tab.click("Next page")
  tab
}

fn page_number(tab: BrowserTab) -> List<Text> { tab.texts(css("[aria-current=page]")) }

// Each leaves several pages, so the table could have stayed where it was.
test "any change to the site, the replay or the brush goes back to the first page, in the same order" {
  set_time_limit(120s)
  (control, value) = each(
    ("Harbor Point", ""),
    ("Random", ""),
    ("Wiring, days a floor", "3"),
    ("Paint, earliest start", "46"),
    ("Back to the records", ""),
    ("Last floor", "19"),
    ("First week", "2"),
    ("Clear brush", ""),
  )
  tab = open_second_page()
  if value == "" { tab.click(control) } else { tab.type(control, value) }
  expect page_number(tab) == ["1"] and tab.is_enabled("Next page")
  expect tab.texts(css("th[aria-sort=ascending]")) == ["Floor"]
}

test "the table keeps its page while its rows stay the same" {
  tab = open_second_page()
  tab.type("Day", "40")
  tab.click(css("tbody tr:first-child button"))
  tab.click("Findings")
  tab.click(css(".holdup[data-trade=paint]"))
  tab.click("Mill Yard")
  wait(1s)
  expect page_number(tab) == ["2"]
}
