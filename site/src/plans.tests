import ./progress
import ./sketches { floor_log }

fn plan_of(floor_count: Size, pace: Pace, setbacks: List<Setback> = []) -> Plan {
  Plan { floor_count, crews: [CrewPlan { start: 0, days_per_floor: pace }; 6], setbacks }
}

test "crews follow one another as soon as the work is dry" {
  logs = plan_of(2, 2).records()
  expect logs == [floor_log("CC....WWPP...SS.....TT.JJ"), floor_log("..CC....WWPP...SS.....TT.JJ")]
  expect progress.days_to_latest_record(logs) == 27
}

test "a crew that's short of parts goes on upstairs, and comes back" {
  logs = plan_of(2, 2, setbacks: [:short_of_parts(:wiring, 0, 3)]).records()
  expect logs
    == [floor_log("CC....W...W.PP...SS.....TT.JJ"), floor_log("..CC....WWPP...SS.....TT.JJ")]
}

test "a crew that's called away picks up where it left off" {
  logs = plan_of(1, 2, setbacks: [:called_away(:plaster, 9, 2)]).records()
  expect logs == [floor_log("CC....WWP..P...SS.....TT.JJ")]
}

expect progress.days_to_latest_record(plan_of(0, 2).records()) == 0

type Few = Int where 0 <= it <= 5
type Days = Int where 0 <= it <= 40

test "made-up records could have happened" (
  floor_count: Few,
  crews: [CrewPlan; 6],
  absences: List<(Trade, Days, Days)>,
  shortages: List<(Trade, Few, Few)>,
  seed: Int?,
) {
  away = absences.map(((trade, from, days)) => Setback.called_away(trade, from, days))
  short = shortages.map(((trade, floor, days)) => Setback.short_of_parts(trade, floor, days))
  logs = Plan { floor_count, crews, setbacks: away + short, seed }.records()
  expect logs.size == floor_count

  // No crew is on two floors at once, or on site before its start.
  visits = logs.flat_map(log => log.visits)
  expect Set.of(visits).size == visits.size
  expect visits.all(visit => visit.day >= crews[Int(visit.trade)].start)

  for floor, log in logs {
    for trade in Trade.all {
      (worked, pace) = (log.days_worked(trade).size, crews[Int(trade)].days_per_floor)
      is_short = shortages.any(((who, place, days)) => who == trade and place == floor and days > 0)
      if is_short and pace == 1 {
        expect worked == 2
      } else {
        expect (worked - pace).abs() <= (if seed is none { 0 } else { 1 })
      }
    }

    // Nobody works on a floor before it's their turn.
    expect log.visits.all(visit => log.turn(visit.day) == :open_to(visit.trade))
  }
}

test "with no mishaps, one beat wastes nothing" (crews: [CrewPlan; 6]) {
  logs = Plan { floor_count: 3, crews }.on_one_beat().records()
  for day in 0..progress.days_to_latest_record(logs) {
    expect logs.all(log => log.status_if_site_open(day).blamed() is none)
  }
}

test "every mishap shows in the records, whatever the crews' paces and luck" (
  crews: [CrewPlan; 6],
  absences: [(Trade, Days, Days); 3],
  shortages: [(Trade, Few, Days); 3],
  seed: Int?,
) {
  away = absences.map(((trade, from, days)) => Setback.called_away(trade, from, days))
  short = shortages.map(((trade, floor, days)) => Setback.short_of_parts(trade, floor, days))
  logs = Plan { floor_count: 6, crews, setbacks: away + short, seed }.records()
  for (trade, from, days) in absences {
    expect logs.all(log => log.days_worked(trade).all(day => day < from or day >= from + days))
  }

  for (trade, floor, days) in shortages {
    statuses = List.filled_by(
      progress.days_to_latest_record(logs),
      day => logs[floor].status_if_site_open(day),
    )
    expect statuses.count(status => status == :unfinished(trade)) >= days
  }
}
