import ./sketches { floor_log }

test "a floor's spells follow one another" {
  expect Survey([floor_log(".CC......W")], 10).spells() == [
    Spell { floor: 0, status: :unbuilt, first_day: 0, days: 1 },
    Spell { floor: 0, status: :working(:concrete), first_day: 1, days: 2 },
    Spell { floor: 0, status: :drying(:concrete), first_day: 3, days: 4 },
    Spell { floor: 0, status: :ready(:wiring), first_day: 7, days: 2 },
    Spell { floor: 0, status: :working(:wiring), first_day: 9, days: 1 },
  ]
}

type EarlyDay = Int where 0 <= it < 20

test "each day of each floor is in exactly one spell" (
  records: List<List<(EarlyDay, Trade, Bool)>>,
) {
  logs = records.map(visits => {
    FloorLog(visits.map(((day, trade, is_done)) => floors.Visit { day, trade, is_done }))
  })

  spells = Survey(logs, 20).spells()
  for floor, log in logs {
    for day in 0..20 {
      covering =
        spells.filter(it => it.floor == floor and it.first_day <= day < it.first_day + it.days)
      expect covering.map(spell => spell.status) == [log.status_if_site_open(day)]
    }
  }
}
