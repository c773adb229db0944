import ./sketches { floor_log }

test "a floor goes through every status" {
  log = floor_log(".C.....W.WP....S.....T..J")
  expect log.status(0) == :unbuilt
  expect log.status(1) == :working(:concrete)
  expect log.status(2) == :drying(:concrete) and log.status(5) == :drying(:concrete)
  expect log.status(6) == :ready(:wiring)
  expect log.status(8) == :unfinished(:wiring)
  expect log.status(13) == :drying(:plaster)
  expect log.status(14) == :ready(:screed)
  expect log.status(20) == :drying(:screed)
  expect log.status(22) == :drying(:paint)
  expect log.status(23) == :ready(:joinery)
  expect log.status(25) == :done
}

test "a pause in wet work is unfinished work, and drying starts after the last day" {
  log = floor_log("C....WP..P")
  expect log.status(7) == :unfinished(:plaster)
  expect log.status(12) == :drying(:plaster)
  expect log.status(13) == :ready(:screed)
}

test "a floor with no records is never built" {
  expect FloorLog([]).status(0) == :unbuilt and FloorLog([]).status(1_000_000) == :unbuilt
}

test "a trade that never came keeps the floor waiting" {
  expect floor_log("C").status(1_000_000) == :ready(:wiring)
}

test "plaster that went on before the wiring was done still gets its drying time" {
  log = floor_log("C....WP....W")
  expect log.status(9) == :drying(:plaster)
  expect log.status(10) == :unfinished(:wiring)
  expect log.status(12) == :ready(:screed)
}

test "until a trade marks a floor done, it's left unfinished and doesn't dry" {
  log = floor_log("C....Wpp")
  expect log.status(each(8, 9, 1_000_000)) == :unfinished(:plaster)
  expect floor_log("c....W").status(6) == :unfinished(:concrete)
}

test "two trades on a floor are shown as the earlier one" {
  visits = [Visit { day: 3, trade: :paint }, Visit { day: 3, trade: :wiring }]
  expect FloorLog(visits).status(3) == :working(:wiring)
  expect FloorLog(visits.reversed()).status(3) == :working(:wiring)
}

type EarlyDay = Int where 0 <= it <= 30

test "neither the order of the records nor any later ones change a day's status" (
  visits: List<(EarlyDay, Trade, Bool)>,
  day: EarlyDay,
) {
  log = FloorLog(visits.map(((on_day, trade, is_done)) => Visit { day: on_day, trade, is_done }))
  expect FloorLog(log.visits.reversed()).status(day) == log.status(day)
  expect FloorLog(log.visits.filter(it => it.day <= day)).status(day) == log.status(day)
}
