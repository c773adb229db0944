import ./model
import ./plans { CrewPlan, Pace, Plan, Setback }
import ./progress
import ./sites
import ./sketches { floor_log }

test "a crew behind a slow one is blocked by it, but not while the work dries" {
  logs = [floor_log("C....WP..........."), floor_log(".C....WWWWP.......")]
  expect crew_status_if_site_open(logs, :plaster, 5) == :not_started
  expect crew_status_if_site_open(logs, :plaster, 6) == :working(0)
  expect crew_status_if_site_open(logs, :plaster, 7) == :blocked(1, :wiring)
  expect crew_status_if_site_open(logs, :plaster, 11) == :finished

  wet = [floor_log("C....W"), floor_log("....C....W")]
  expect crew_status_if_site_open(wet, :wiring, 6) == :waiting_to_dry(1)
}

test "the blame passes over a crew that was blocked itself" {
  logs = [floor_log("C....WP...S"), floor_log(".C....W.......WP...S")]
  expect crew_status_if_site_open(logs, :plaster, 12) == :blocked(1, :wiring)
  expect crew_status_if_site_open(logs, :screed, 12) == :blocked(1, :wiring)
  expect crew_status_if_site_open(logs, :wiring, 12) == :away(1)
}

test "a crew that got a floor late isn't blamed for passing the delay on" {
  // The plasterers wait two days for the second floor, and then take four over it.
  logs = [floor_log("C....WP...S"), floor_log(".C....WWWPPPP...S")]
  expect crew_status_if_site_open(logs, :screed, 11) == :blocked(1, :wiring)
  expect crew_status_if_site_open(logs, :screed, 12) == :blocked(1, :wiring)
}

test "a crew that got a floor late is blamed for the days that it would have needed anyway" {
  logs = [floor_log("C....WP...S"), floor_log(".C....WWWPPPPP...S")]
  expect crew_status_if_site_open(logs, :screed, 11) == :blocked(1, :plaster)
  expect crew_status_if_site_open(logs, :screed, 12) == :blocked(1, :wiring)
}

test "a crew that got a floor late has no excuse until it has finished that floor" {
  logs = [floor_log("C....WP...S"), floor_log(".C....WWWpppp")]
  expect crew_status_if_site_open(logs, :screed, each(11, 12)) == :blocked(1, :plaster)
}

test "a crew on two floors spends its day on the lower" {
  logs = [floor_log("C"), floor_log(".C....w"), floor_log("C.....W")]
  expect crew_status_if_site_open(logs, :wiring, 6) == :working(1)
}

test "a repeated record doesn't use up a crew's excuse" {
  var logs = [floor_log("C....WP...S"), floor_log(".C....WWWPPPP...S")]
  logs[1] = FloorLog(logs[1].visits + [floors.Visit { day: 12, trade: :plaster }])
  expect crew_status_if_site_open(logs, :screed, 11) == :blocked(1, :wiring)
}

test "a crew that came late to a ready floor has no excuse" {
  logs = [floor_log("C....WP...S"), floor_log(".C....W....PP...S")]
  expect crew_status_if_site_open(logs, :screed, 12) == :blocked(1, :plaster)
}

test "days off site are no excuse" {
  // The plasterers reach the second floor as it opens, but the third was theirs from day 7.
  logs = ["C....WP...S", "..C....WWWPPPP...S", ".C....W.......P...S"].map(floor_log)
  for day in 7..10 {
    expect crew_status_if_site_open(logs, :plaster, day) == :away(2)
  }

  for day in 11..14 {
    expect crew_status_if_site_open(logs, :screed, day) == :blocked(1, :plaster)
  }
}

test "a crew that waited one day and was off site for two is excused for one" {
  logs = ["C....WP...S", ".C....W.WWPPPP...S", "..C....W......P...S"].map(floor_log)
  expect crew_status_if_site_open(logs, :plaster, 7) == :blocked(1, :wiring)
  for day in 8..10 {
    expect crew_status_if_site_open(logs, :plaster, day) == :away(2)
  }

  for day in 11..13 {
    expect crew_status_if_site_open(logs, :screed, day) == :blocked(1, :plaster)
  }

  expect crew_status_if_site_open(logs, :screed, 13) == :blocked(1, :wiring)
}

test "on Plot 12, the plasterers don't answer for the screeders' days off site" {
  logs = sites.numbered(12).plan.records()
  for day in 68..=75 {
    expect crew_status_if_site_open(logs, :screed, day) == :away(5)
  }

  for day in 76..=80 {
    expect crew_status_if_site_open(logs, :paint, day) == :blocked(3, :screed)
  }
}

// The plasterers have just two days' work left on floor 5, but don't do the second until day 81.
test "on Plot 123, a short wait doesn't excuse a floor that's then left for weeks" {
  logs = sites.numbered(123).plan.records()
  expect logs[4].days_worked(:plaster).filter(day => day >= 57) == [57, 81]
  expect crew_status_if_site_open(logs, :screed, 57) == :blocked(4, :plaster)
}

test "a crew that could have gone to a higher floor is away, and not blocked" {
  logs = [floor_log("C....WP"), floor_log(".C....W.....WP"), floor_log("..C....W......P")]
  expect crew_status_if_site_open(logs, :plaster, 7) == :blocked(1, :wiring)
  expect crew_status_if_site_open(logs, :plaster, 8) == :away(2)
}

expect crew_status_if_site_open([], :paint, 3) == :not_started

fn expect_as_modeled(logs: [FloorLog]) {
  for crew, diary in model.diaries(logs, progress.days_to_latest_record(logs) + 1) {
    for day, status in diary {
      trade = Trade.all[crew]
      expect (trade, day, crew_status_if_site_open(logs, trade, day)) == (trade, day, status)
    }
  }
}

test "the samples, and the plots where days off site were excused, agree with the model" {
  expect_as_modeled(sites.numbered(each(1, 2, 3, 12, 109, 142)).plan.records())
}

type Few = Int where 0 <= it <= 4
type Days = Int where 0 <= it <= 50

// With every crew on site from the first day, they're blocked far more often than on any plot.
test "a crowded site agrees with the model on every crew's every day" (
  paces: [Pace; 6],
  absences: [(Trade, Days, Few); 4],
  shortages: [(Trade, Few, Days); 4],
  seed: Int,
) {
  var plan = Plan { floor_count: 5, crews: [CrewPlan { start: 0, days_per_floor: 1 }; 6], seed }
  for crew, pace in paces { plan.crews[crew].days_per_floor = pace }
  for (trade, from, days) in absences { plan.setbacks.push(:called_away(trade, from, days)) }
  for (trade, floor, days) in shortages { plan.setbacks.push(:short_of_parts(trade, floor, days)) }
  expect_as_modeled(plan.records())
}

test "repeating and reordering the records changes no crew's status" {
  logs = sites.numbered(each(3, 12)).plan.records()
  jumbled = logs.map(log => FloorLog(log.visits.reversed() + log.visits))
  for trade in Trade.all {
    for day in 0..progress.days_to_latest_record(logs) {
      expect crew_status_if_site_open(jumbled, trade, day)
        == crew_status_if_site_open(logs, trade, day)
    }
  }
}

test "a record far in the future keeps the floor, and the blame, with its trade" {
  var logs = [floor_log("C....WP...S"), floor_log(".C....WWWpppp")]
  logs[1] = FloorLog(
    logs[1].visits + [floors.Visit { day: 1_000_000_000_000, trade: :plaster, is_done: true }]
  )
  expect crew_status_if_site_open(logs, :screed, each(11, 12, 13, 999_999_999_999))
    == :blocked(1, :plaster)
}
