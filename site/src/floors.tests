import ./sketches { floor_log }

test "a floor goes through every status" {
  log = floor_log(".C.....W.WP....S.....T..J")
  expect log.status_if_site_open(0) == :unbuilt
  expect log.status_if_site_open(1) == :working(:concrete)
  expect log.status_if_site_open(2) == :drying(:concrete)
    and log.status_if_site_open(5) == :drying(:concrete)
  expect log.status_if_site_open(6) == :ready(:wiring)
  expect log.status_if_site_open(8) == :unfinished(:wiring)
  expect log.status_if_site_open(13) == :drying(:plaster)
  expect log.status_if_site_open(14) == :ready(:screed)
  expect log.status_if_site_open(20) == :drying(:screed)
  expect log.status_if_site_open(22) == :drying(:paint)
  expect log.status_if_site_open(23) == :ready(:joinery)
  expect log.status_if_site_open(25) == :done
}

test "a pause in wet work is unfinished work, and drying starts after the last day" {
  log = floor_log("C....WP..P")
  expect log.status_if_site_open(7) == :unfinished(:plaster)
  expect log.status_if_site_open(12) == :drying(:plaster)
  expect log.status_if_site_open(13) == :ready(:screed)
}

test "a floor with no records is never built" {
  expect FloorLog([]).status_if_site_open(0) == :unbuilt
    and FloorLog([]).status_if_site_open(1_000_000) == :unbuilt
}

test "a trade that never came keeps the floor waiting" {
  expect floor_log("C").status_if_site_open(1_000_000) == :ready(:wiring)
}

test "plaster that went on before the wiring was done still gets its drying time" {
  log = floor_log("C....WP....W")
  expect log.status_if_site_open(9) == :drying(:plaster)
  expect log.status_if_site_open(10) == :unfinished(:wiring)
  expect log.status_if_site_open(12) == :ready(:screed)
}

test "until a trade marks a floor done, it's left unfinished and doesn't dry" {
  log = floor_log("C....Wpp")
  expect log.status_if_site_open(each(8, 9, 1_000_000)) == :unfinished(:plaster)
  expect floor_log("c....W").status_if_site_open(6) == :unfinished(:concrete)
}

test "two trades on a floor are shown as the earlier one" {
  visits = [Visit { day: 3, trade: :paint }, Visit { day: 3, trade: :wiring }]
  expect FloorLog(visits).status_if_site_open(3) == :working(:wiring)
  expect FloorLog(visits.reversed()).status_if_site_open(3) == :working(:wiring)
}

type EarlyDay = Int where 0 <= it <= 30

test "neither the order of the records nor any later ones change a day's status" (
  visits: List<(EarlyDay, Trade, Bool)>,
  day: EarlyDay,
) {
  log = FloorLog(visits.map(((on_day, trade, is_done)) => Visit { day: on_day, trade, is_done }))
  expect FloorLog(log.visits.reversed()).status_if_site_open(day) == log.status_if_site_open(day)
  expect FloorLog(log.visits.filter(it => it.day <= day)).status_if_site_open(day)
    == log.status_if_site_open(day)
}
