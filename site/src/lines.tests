import ./sketches { floor_log }

test "a line leaves an unfinished floor partway up, and comes back to that height" {
  logs = [floor_log("C....WWW..W"), floor_log(".C......W")]
  strokes = climb(logs, :wiring)
  expect path(strokes) == "M5,-0.00 L8,-0.75 M8,-1.00 L9,-2.00 M10,-0.75 L11,-1.00"
  expect path(breaks(strokes)) == "M8,-0.75 L8,-1.00 M9,-2.00 L10,-0.75"
  expect breaks(climb(logs, :concrete)).is_empty()
  expect path(breaks(climb(logs, :paint))) == ""
}

test "a line stops short on a floor that isn't finished, and a trade with no records has none" {
  logs = [floor_log("C....WW"), floor_log(".C.....www")]
  expect path(climb(logs, :wiring)) == "M5,-0.00 L7,-1.00 M7,-1.00 L10,-1.75"
  expect tip(logs, :wiring) == Point { day: 10, height: 1.75 } and tip(logs, :paint) is none
}

test "a trade that shared a floor with an earlier one still has its line" {
  visits = [
    floors.Visit { day: 0, trade: :wiring },
    floors.Visit { day: 0, trade: :paint, is_done: true },
  ]
  expect path(climb([FloorLog(visits)], :paint)) == "M0,-0.00 L1,-1.00"
}

test spread {
  [10, 40, 100], 20, 100 => [10, 40, 100]
  [10, 12, 100], 20, 100 => [10, 30, 100]
  [10, 95, 96], 20, 100  => [10, 80, 100]
}
