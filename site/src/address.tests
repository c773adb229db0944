import random
import test_tabs { BrowserTab, css, open_tab, wait }
import ./site_texts { elm_wharf }
import ./steps { brushed, cause_counts, open_linden_court, open_records }

with test_tabs

test "the site and the brush outlast a reload" {
  tab = open_linden_court()
  tab.type("First floor", "8")
  tab.type("Last week", "8")
  wait(1s)
  expect tab.address() == "/?site=3&floors=8-10&weeks=1-8"
  before = cause_counts(tab)
  tab.reload()
  expect brushed(tab) == "floors 8–10, weeks 1–8" and cause_counts(tab) == before
  tab.click("Clear brush")
  wait(1s)
  expect tab.address() == "/?site=3"
}

test "a mangled link opens as much as makes sense" {
  expect brushed(open_tab("/?site=x&floors=9-2&weeks=2-999")) == "floors 1–16, weeks 2–31"
  expect brushed(open_tab("/?site=3&floors=40-50")) == "floor 10, weeks 1–13"
  expect cause_counts(open_tab("/?site=3&crews=0x9-7x0")) == ["180", "130", "5", "20"]
}

test "each random site is new, and its link opens the same one" {
  tab = open_tab("/")
  tab.click("Random")
  first = tab.texts(css(".headline p"))
  tab.click("Random")
  wait(1s)
  expect tab.texts(css(".headline p")) != first and tab.has_text(css(".headline p"), "Plot ")
  expect cause_counts(open_tab(tab.address())) == cause_counts(tab)
}

test "the link to a replay's finding opens the same finding" {
  tab = open_linden_court()
  tab.click("What if…")
  tab.type("Joinery, days a floor", "4")
  wait(1s)
  expect tab.address() == "/?site=3&crews=0x3-7x3-11x3-17x3-25x3-29x4"
  expect open_tab(tab.address()).texts(css(".pace h2")) == ["Joinery set the pace"]
}

test "a link's replay and brush don't follow you to your own records, or back from them" {
  tab = open_records(elm_wharf)
  tab.visit("/?site=3&crews=0x3-7x3-11x3-17x3-25x3-29x9&floors=8-10")
  expect tab.count(css(".recorded")) == 6
  tab.click("My records")
  wait(1s)
  expect brushed(tab) == "floors 1–4, weeks 1–3" and tab.count(css(".recorded")) == 0
  expect tab.address() == "/?site=mine"
  tab.click("Linden Court")
  wait(1s)
  expect brushed(tab) == "floors 1–10, weeks 1–13" and tab.count(css(".recorded")) == 0
  expect cause_counts(tab) == ["180", "130", "5", "20"] and tab.address() == "/?site=3"
}

test "a link that has crews and no usable site replays Harbor Point" {
  tab = open_tab("/?{each("", "site=0&", "site=x&")}crews=0x9-10x4-20x7-60x2-72x4-90x4")
  wait(1s)
  expect tab.address() == "/?site=1&crews=0x9-10x4-20x7-60x2-72x4-90x4"
}

test "with no records kept, a link's brush waits for those that another tab keeps" {
  tab = open_tab("/?site=mine&floors=2-3&weeks=1-2")
  wait(1s)
  expect tab.address() == "/?site=mine&floors=2-3&weeks=1-2"
  _ = open_records(elm_wharf)
  expect brushed(tab) == "floors 2–3, weeks 1–2" and tab.count(css("form")) == 0
}

test "Escape clears a link's brush even with no records kept" {
  tab = open_tab("/?site=mine&floors=2-3&weeks=1-2")
  wait(1s)
  tab.press_in("My records", "escape")
  wait(1s)
  expect tab.address() == "/?site=mine"
}

fn findings_and_sliders(tab: BrowserTab) -> Text {
  tab.click("What if…")
  sliders = tab.texts(css(".crew-sliders, .outcomes"))
  tab.click("Findings")
  (sliders + tab.texts(css(".headline, .scope, .verdict, .crew, tbody tr"))).join("\n")
}

// Each step builds on those before it.
test "no change to the site, the crews or the brush is lost in a reload" {
  set_time_limit(120s)
  tab = open_linden_court()
  for (control, value) in [
    ("Paint, days a floor", "9"),
    ("First week", "20"),
    ("Concrete, earliest start", "100"),
    ("Last floor", "6"),
    ("Put all on one beat", ""),
    ("Back to the records", ""),
    ("Random", ""),
    ("Wiring, days a floor", "1"),
    ("Mill Yard", ""),
  ] {
    tab.click("What if…")
    if value == "" { tab.click(control) } else { tab.type(control, value) }
    wait(1s)
    before = findings_and_sliders(tab)
    tab.reload()
    expect (control, findings_and_sliders(tab)) == (control, before)
  }
}

// What a brush does next can only depend on what the page shows, since that's all that a link has.
test "as replays shrink and grow, a brush does what it would have done after a reload" {
  set_time_limit(120s)
  var rng = random.new(each(1..=3))
  link = "/?site=3&weeks={rng.between(1, 5)}-{rng.between(14, 22)}"
  tab = open_tab(link)
  tab.click("What if…")
  for _ in 0..8 {
    wait(1s)
    reloaded = open_tab(tab.address())
    reloaded.click("What if…")
    pace = [3, 5, 7, 9][rng.below(4)]
    for it in [tab, reloaded] { it.type("Joinery, days a floor", "{pace}") }
    expect brushed(tab) == brushed(reloaded)
    reloaded.close()

    week_count = tab.attribute("Last week", "max")?.to_int() else panic("a slider has an end")
    if rng.chance(0.5) { tab.type("Last week", "{rng.between(10, week_count)}") }
    way_back = ["Back to the records", "Put all on one beat", "Findings"][rng.below(3)]
    if tab.is_visible(way_back) and not tab.is_disabled(way_back) { tab.click(way_back) }
    tab.click("What if…")
  }
}
