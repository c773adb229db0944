import ./model
import ./plans { CrewPlan, Plan }
import ./progress
import ./sites
import ./sketches { floor_log, wiring_left_upstairs }

fn standings_for(plan: Plan, brushed: Span) -> Standings {
  logs = plan.records()
  Standings(progress.survey_to_latest_record(logs), brushed)
}

// The plasterers' eight days on site are as many as the electricians', but only two are their own.
test "days off site are a crew's own, and days blocked aren't" {
  tower = Survey(wiring_left_upstairs(), 14)
  found = Standings(tower, Span.of_first(2))
  expect found.setters == [OwnDays { trade: :wiring, working: 3, away: 5, finished_count: 2 }]
  expect found.next.map(crew => (crew.trade, crew.total(), crew.finished_count))
    == [(:concrete, 2, 2), (:plaster, 2, 2), (:screed, 1, 1)]
}

test "five trades can tie for the pace, but six can't" {
  even = Plan { floor_count: 3, crews: [CrewPlan { start: 0, days_per_floor: 2 }; 6] }
  found = standings_for(even, Span.of_first(3))
  expect found.setters.is_empty() and found.next.map(crew => crew.total()) == List.filled(6, 6)

  quick_paint = even.with_crew(:paint, CrewPlan { start: 0, days_per_floor: 1 })
  expect standings_for(quick_paint, Span.of_first(3)).setters.map(crew => crew.trade)
    == [:concrete, :wiring, :plaster, :screed, :joinery]
}

test "with no records, it's too early to say who set the pace" {
  found = Standings(Survey([], 0), Span.of_first(0))
  expect found.setters.is_empty() and found.is_too_early()
}

fn standings_so_far(sketches: [Str], brushed: Span) -> Standings {
  logs = sketches.map(floor_log)
  Standings(progress.survey_to_latest_record(logs), brushed)
}

// The concreters have far more own days, and the electricians' days on floor 2 don't count yet.
test "the trade that has climbed furthest doesn't set the pace for that" {
  tower = ["CC....WWW", "..CC.....wwwww", "....CC", "......c"]
  found = standings_so_far(tower, Span.of_first(4))
  expect found.setters == [OwnDays { trade: :wiring, working: 3, away: 0, finished_count: 1 }]
  expect found.next == [OwnDays { trade: :concrete, working: 6, away: 0, finished_count: 3 }]
  expect found.left_out == [:plaster, :screed, :paint, :joinery] and not found.is_too_early()

  upstairs = standings_so_far(tower, Span.between(1, 3))
  expect upstairs.is_too_early() and upstairs.setters.is_empty()
}

test "trades that have finished different numbers of floors can tie for the pace" {
  found = standings_so_far(["CC....WW", "..CC"], Span.of_first(2))
  expect found.setters.is_empty() and found.next.size == 2 and not found.is_too_early()
}

// Both are 1.1 to one decimal.
test "paces are compared exactly" {
  (concrete, wiring) = (
    OwnDays { trade: :concrete, working: 10, away: 0, finished_count: 9 },
    OwnDays { trade: :wiring, working: 8, away: 1, finished_count: 8 },
  )
  expect slowest([concrete, wiring]) == [wiring]
}

// However late the crews start, and however long that keeps the others waiting.
test "with no mishaps, the pace is set by those that take the most days a floor" (
  crews: [CrewPlan; 6],
) {
  plan = Plan { floor_count: 4, crews }
  most = crews.map(crew => crew.days_per_floor).max()
  expected = Trade.all.filter(trade => plan.crew(trade).days_per_floor == most)
  expect standings_for(plan, Span.of_first(4)).setters.map(crew => crew.trade)
    == if expected.size == 6 { [] } else { expected }
}

test "the pace setters on any floors of any replay agree with a second way of counting" (
  site: u8,
  crews: [CrewPlan; 6],
  ends: [u8; 2],
) {
  plan = Plan { ..sites.numbered(site).plan, crews }
  brushed = Span.between(Int(ends[0]) % plan.floor_count, Int(ends[1]) % plan.floor_count)
  expect standings_for(plan, brushed).setters
      .map(crew => (crew.trade, Int(crew.working), Int(crew.away)))
    == model.pace_setters(plan.records(), brushed)
}
