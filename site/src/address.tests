import test_tabs { css, open_tab, wait }
import ./steps { brushed, cause_counts, open_linden_court }

with test_tabs

test "the site and the brush outlast a reload" {
  tab = open_linden_court()
  tab.type("First floor", "8")
  tab.type("Last week", "8")
  wait(1s)
  expect tab.address() == "/?site=3&floors=8-10&weeks=1-8"
  before = cause_counts(tab)
  tab.reload()
  expect brushed(tab) == "floors 8–10, weeks 1–8" and cause_counts(tab) == before
  tab.click("Clear brush")
  wait(1s)
  expect tab.address() == "/?site=3"
}

test "a mangled link opens as much as makes sense" {
  expect brushed(open_tab("/?site=x&floors=9-2&weeks=2-999")) == "floors 1–16, weeks 2–31"
  expect brushed(open_tab("/?site=3&floors=40-50")) == "floor 10, weeks 1–13"
}

test "each random site is new, and its link opens the same one" {
  tab = open_tab("/")
  tab.click("Random")
  first = tab.texts(css(".headline p"))
  tab.click("Random")
  wait(1s)
  expect tab.texts(css(".headline p")) != first and tab.has_text(css(".headline p"), "Plot ")
  expect cause_counts(open_tab(tab.address())) == cause_counts(tab)
}

test "the link to a replay's finding opens the same finding" {
  tab = open_linden_court()
  tab.click("What if…")
  tab.type("Joinery, days a floor", "4")
  wait(1s)
  expect open_tab(tab.address()).texts(css(".finding h2")) == ["Joinery set the pace"]
}
