import ./sketches { floor_log }

test "a line leaves an unfinished floor partway up, and comes back to that height" {
  spells = survey.Survey([floor_log("C....WWW..W"), floor_log(".C......W")], 11).spells()
  strokes = climb(spells, :wiring)
  expect path(strokes) == "M5,-0.00 L8,-0.75 M8,-1.00 L9,-2.00 M10,-0.75 L11,-1.00"
  expect path(breaks(strokes)) == "M8,-0.75 L8,-1.00 M9,-2.00 L10,-0.75"
  expect breaks(climb(spells, :concrete)).is_empty()
  expect path(breaks(climb(spells, :paint))) == ""
}

test spread {
  [10, 40, 100], 20, 100 => [10, 40, 100]
  [10, 12, 100], 20, 100 => [10, 30, 100]
  [10, 95, 96], 20, 100  => [10, 80, 100]
}
