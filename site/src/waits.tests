import ./regions { Span }
import ./sites
import ./tallies
import ./survey { Survey }

type Floor = Int where 0 <= it < 12
type Day = Int where 0 <= it < 100

test "the listed spells add up to the waste" (site: u8, floors: (Floor, Floor), days: (Day, Day)) {
  logs = sites.numbered(site).plan.records()
  top = logs.size - 1
  region = Region {
    floors: Span.between(min(floors.0, top), min(floors.1, top)),
    days: Span.between(days.0, days.1),
  }

  whole = Survey(logs, 100)
  listed = wasted_spells(whole.spells(), region).sum(spell => spell.days)
  expect listed == tallies.floor_tally(whole, region).wasted()
}
