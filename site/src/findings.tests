import ./model
import ./plans
import ./progress
import ./regions { Span }
import ./sites
import ./sketches { wiring_left_upstairs }

fn sample() -> Survey { Survey(wiring_left_upstairs(), 14) }

fn findings_for(floors: Span, days: Span) -> Findings {
  Findings(sample(), Region { floors, days })
}

test "electricians who leave a floor answer for its empty days and for the crews behind them" {
  found = Findings(sample(), tallies.whole(sample()))
  expect found.floors == FloorTally { working: 8, drying: 12, unfinished: 5, ready: 2, closed: 0 }
  expect most_waited_for(found.holdups) == [Holdup { trade: :wiring, floor_days: 5, crew_days: 7 }]
  expect found.holdups[3] == Holdup { trade: :screed, floor_days: 2, crew_days: 0 }
  expect found.holdups[2] == Holdup { trade: :plaster, floor_days: 0, crew_days: 0 }
  expect found.crews[1].away == 5 and found.crews[1].working == 3
  expect found.crews[2].blocked_by == [0, 6, 0, 0, 0, 0]
}

test "a brush of one floor names the trade that held that floor up" {
  found = findings_for(Span.between(0, 0), Span.of_first(14))
  expect most_waited_for(found.holdups) == [Holdup { trade: :screed, floor_days: 2, crew_days: 0 }]
}

test "both ends of a span of days are counted" {
  found = findings_for(Span.of_first(2), Span.between(8, 7))
  expect found.floors == FloorTally { working: 0, drying: 2, unfinished: 2, ready: 0, closed: 0 }
}

test "where floors only dried, nobody held anyone up" {
  found = findings_for(Span.of_first(2), Span.between(2, 4))
  expect found.floors.empty() == 6 and found.floors.wasted() == 0
  expect most_waited_for(found.holdups).is_empty()
}

test "a region with no floors has no floor-days or crew-days" {
  found = findings_for(Span.of_first(0), Span.of_first(14))
  expect found.floors.total() == 0 and found.crews.all(crew => crew.total() == 0)
}

test "trades that tie for the most days lost are all named" {
  paint = Holdup { trade: :paint, floor_days: 4, crew_days: 0 }
  screed = Holdup { trade: :screed, floor_days: 1, crew_days: 3 }
  expect most_waited_for([screed, Holdup { ..paint, floor_days: 3 }, paint]) == [screed, paint]
}

test "any brush on any site agrees with a second way of counting" (site: u8, corners: [u8; 4]) {
  logs = sites.numbered(site).plan.records()
  tower = progress.survey_to_latest_record(logs)
  region = Region {
    floors: Span.between(Int(corners[0]) % logs.size, Int(corners[1]) % logs.size),
    days: Span.between(Int(corners[2]) % tower.day_count, Int(corners[3]) % tower.day_count),
  }

  (found, expected) = (Findings(tower, region), model.count(logs, region))
  expect found.floors == FloorTally {
    working: expected.working,
    drying: expected.drying,
    unfinished: expected.unfinished,
    ready: expected.ready,
    closed: 0,
  }

  expect found.holdups.map(holdup => holdup.floor_days) == expected.blamed
  expect found.crews.sum(crew => crew.working) == expected.working

  expected_crews = model.count_crews(logs, region)
  expect found.crews == expected_crews
  expect found.holdups.map(holdup => holdup.crew_days) == model.crew_days_blamed(expected_crews)
}

test "every day from a crew's first record to its last is counted once" (site: u8) {
  logs = sites.numbered(site).plan.records()
  tower = progress.survey_to_latest_record(logs)
  for crew in Findings(tower, tallies.whole(tower)).crews {
    days = logs.flat_map(log => log.days_worked(crew.trade)).sorted()
    expect crew.total() == days[days.size - 1] - days[0] + 1
  }
}

type Day = Int where 0 <= it <= 60

// With no mishap this job loses nothing, so whatever it loses is the absent crew's doing.
test "when one crew is called away from a job on one beat, no other trade is blamed" (
  crews: [plans.CrewPlan; 6],
  absent: Trade,
  from: Day,
  days: Day,
) {
  plan = plans.Plan { floor_count: 6, crews, setbacks: [:called_away(absent, from, days)] }
  logs = plan.on_one_beat().records()
  tower = progress.survey_to_latest_record(logs)
  for holdup in Findings(tower, tallies.whole(tower)).holdups {
    expect holdup.trade == absent or holdup.days() == 0
  }
}
