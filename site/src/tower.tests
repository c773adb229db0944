import test_tabs { css }
import ./steps { open_records }
import ./trades { Trade }

with test_tabs

test "every trade's tag fits its floor, on a phone too" {
  crews = Trade.all.map(trade => "2026-03-02,{Int(trade) + 1},{trade.label}")
  tab = open_records("Busy Yard,{each(6, 40)}\n{crews.join("\n")}")
  for width in [1400, 640, 639, 320] {
    tab.resize(width, 700)
    for trade in Trade.all {
      rooms = css(".rooms[data-trade={trade.name}]")
      expect tab.has_text(rooms, trade.label) and not tab.overflows_horizontally(rooms)
      expect tab.bounding_box(rooms).height >= 15.0
    }
  }
}

test "the crane stands on the highest floor that's been begun" {
  tab = open_records("Gap Yard,4\n2026-03-02,3,Concrete")
  expect (tab.attribute(css(".crane"), "style") else "").contains("bottom: 75")
}
