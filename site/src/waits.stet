// Lists the wasted spells in a region, for the table.
import ./floors { Status }
import ./regions { Place, Region }
import ./survey { Spell }

pub spec fn times_covered(spells: [Spell], place: Place, status: Status) -> Int {
  spells.count(it => it.status == status and survey.covers(it, place.floor, place.day))
}

// Each is cut to the region, so their days add up to its waste, less the closed days. The longest
// come first.
pub fn wasted_spells(spells: [Spell], region: Region) -> List<Spell> {
  claim every spell in result { spell.status.blamed() is not none and spell.days > 0 }

  // A place in the region is listed as often as a wasted spell covers it, with that spell's status.
  claim every place: Place {
    every status: Status {
      is_wanted = region.has(place) and status.blamed() is not none
      times_covered(result, place, status)
        == (if is_wanted { times_covered(spells, place, status) } else { 0 })
    }
  }

  var found = spells.filter_map(spell => wasted_part(spell, region))
  found.sort_by(spell => -Int(spell.days))
  found
}

fn wasted_part(spell: Spell, region: Region) -> Spell? {
  claim if result is some(part) { part.status == spell.status }
  claim every place: Place {
    (result is some(part) and survey.covers(part, place.floor, place.day))
      == (survey.covers(spell, place.floor, place.day)
        and region.has(place)
        and spell.status.blamed() is not none)
  }

  if spell.status.blamed() is none or not region.floors.has(spell.floor) { return none }
  first_day = max(spell.first_day, region.days.first)
  end = min(spell.first_day + spell.days, region.days.end)
  if first_day < end { Spell { ..spell, first_day, days: end - first_day } } else { none }
}
