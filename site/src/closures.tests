import ./findings { Findings }
import ./pace { Standings }
import ./progress { survey_so_far }
import ./regions { Span }
import ./sketches { finished_floor, floor_log, wiring_left_upstairs }
import ./survey { Survey }
import ./tallies { FloorTally }

test "an unfinished or ready floor is closed, and an unbuilt or done one stays so" {
  logs = [finished_floor, "C....w", "C", ""].map(floor_log)
  expect logs.map(log => floor_status(log, Set.of([19]), 19)) == [:done, :closed, :closed, :unbuilt]
}

test "a floor goes on drying through closed days, which adds nothing to the waste" {
  tower = Survey([floor_log("C......W")], 8, closed: Set.of([3, 4, 5]))
  expect tower.rows[0][3..7] == [:drying(:concrete), :drying(:concrete), :closed, :ready(:wiring)]
  expect tallies.floor_tally(tower, tallies.whole(tower))
    == FloorTally { working: 2, drying: 4, unfinished: 0, ready: 1, closed: 1 }
}

// Had the site been open, the electricians would answer for 5 floor-days and 7 crew-days.
test "closed days are wasted, and are in no trade's days, crew's days or pace" {
  tower = Survey(wiring_left_upstairs(), 14, closed: Set.of([9, 10]))
  found = Findings(tower, tallies.whole(tower))
  expect found.floors == FloorTally { working: 8, drying: 12, unfinished: 3, ready: 1, closed: 3 }
  expect found.floors.wasted() == 7 and found.floors.empty() == 19
  expect found.holdups.map(it => (it.floor_days, it.crew_days))
    == [(0, 0), (3, 5), (0, 0), (1, 0), (0, 0), (0, 0)]
  expect found.crews.map(crew => crew.total()) == [2, 6, 6, 2, 0, 0]
  expect Standings(tower, Span.of_first(2)).setters.map(crew => crew.total()) == [6]
}

test "a closed day after the latest record isn't counted, even where a finished tower stands" {
  logs = [floor_log(each("C......W", finished_floor))]
  expect survey_so_far(logs, 25, closed: Set.of([19, 24, 900])) == survey_so_far(logs, 25)
}
