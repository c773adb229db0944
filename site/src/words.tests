expect percent(1, 3) == "33%" and percent(2, 3) == "67%" and percent(0, 0) == "0%"
expect listed(["a", "b", "c"]) == "a, b and c" and listed(["a"]) == "a"

const paint = Holdup { trade: :paint, floor_days: 1, crew_days: 0 }
const screed = Holdup { trade: :screed, floor_days: 0, crew_days: 1 }

expect holdup_verdict([]) == "Nobody held anyone up"
expect holdup_verdict([screed, paint]) == "Most days were lost waiting for Screed and Paint"
expect holdup_evidence(paint) == "Floors stood empty for 1 floor-day waiting for the painters."
expect holdup_evidence(screed) == "The trades behind the screeders lost 1 crew-day."

expect holdup_evidence(Holdup { ..paint, floor_days: 0 })
  == "No day was lost waiting for the painters."

test "pace setters whose days were spent differently each get their own figures" {
  setters = [
    OwnDays { trade: :wiring, working: 1, away: 3, finished_count: 1 },
    OwnDays { trade: :paint, working: 4, away: 0, finished_count: 1 },
  ]
  expect pace_evidence(Standings {
    setters,
    next: [OwnDays { trade: :screed, working: 2, away: 1, finished_count: 1 }],
  })
    == "The electricians spent 1 day at work and 3 off site. The painters spent 4 days at work and none off site. Screed is next, with 2 days at work and 1 off site."
}

fn took(trade: Trade, days: Size, finished_count: Size) -> OwnDays {
  OwnDays { trade, working: days - 1, away: 1, finished_count }
}

test "paces are given to the nearest tenth while a job is under way" {
  tied = [took(:concrete, 29, 20), took(:wiring, 58, 40)]
  expect pace_evidence_so_far(Standings { setters: tied, next: [took(:paint, 4, 3)] })
    == "Each took 1.5 days a floor. Paint is next, at 1.3."
  expect pace_evidence_so_far(Standings { setters: [], next: tied, left_out: [:joinery] })
    == "Concrete and Wiring each took 1.5 days a floor. Joinery is left out, with no floor finished here."
  expect pace_evidence_so_far(Standings { setters: [], next: [took(:concrete, 2, 1)] })
    == "Only Concrete has finished any of these floors."
  expect pace_evidence_so_far(Standings { setters: [], next: [] })
    == "No trade has finished any of these floors."
}

test "a crew that did no work has its first stop given in days, whatever kind it is" {
  absent = CrewTally {
    trade: :paint,
    working: 0,
    waiting_to_dry: 0,
    away: 2,
    blocked_by: List.filled(6, 0),
  }

  expect crew_summary(absent, false) == "Did no work here, and spent 2 days off site."
  expect crew_summary(CrewTally { ..absent, waiting_to_dry: 1 }, false)
    == "Did no work here, and spent 1 day waiting on drying and 2 off site."
}
