// How far a job has got, and where its count ends.
import ./crews
import ./floors { Day, FloorLog, is_marked_done }
import ./survey { Survey }
import ./trades { Trade }

pub fn floors_done(logs: [FloorLog]) -> Size {
  claim result == logs.count(log => every trade: Trade { is_marked_done(log, trade) })

  logs.count(log => Trade.all.all(trade => log.is_finished_by(trade)))
}

// How many days the records cover, up to and including the last day's work.
pub fn days_to_latest_record(logs: [FloorLog]) -> Size {
  claim every log in logs {
    every visit in log.visits { visit.day < result }
  }

  claim result == 0
    or (any log in logs {
      any visit in log.visits { visit.day == result - 1 }
    })

  logs.flat_map(log => log.visits.map(visit => visit.day + 1)).max() else 0
}

// For a site that was never closed, and with no chart to fill.
pub fn survey_to_latest_record(logs: [FloorLog]) -> Survey {
  Survey(logs, days_to_latest_record(logs))
}

// The latest record ends the count. But a tower that's all done and dry by then has nothing more to
// count, so it can stand finished for the rest of the chart's days.
pub fn survey_so_far(logs: [FloorLog], chart_days: Size, closed: Set<Day> = Set()) -> Survey {
  claim result.logs == logs
  claim every log in logs {
    every visit in log.visits { visit.day < result.day_count }
  }

  // The closed days have no say in where the count ends.
  spec end = days_to_latest_record(logs)
  claim result.day_count
    == (if every log in logs { log.status_if_site_open(end) == :done } {
      max(chart_days, end)
    } else {
      end
    })

  // A closed day counts just if the records have reached it.
  claim every day: Day {
    result.closed.has(day)
      == (closed.has(day)
        and (any log in logs {
          any visit in log.visits { visit.day >= day }
        }))
  }

  // No floor-day or crew-day after the latest record can be counted, or blamed on anyone.
  claim every day in 0..result.day_count {
    if every log in logs {
      every visit in log.visits { visit.day < day }
    } {
      (every row in result.rows { row[day] == :done })
        and (every row in result.crew_rows { row[day] is (:finished | :not_started) })
    }
  }

  recorded_days = days_to_latest_record(logs)
  is_over = logs.all(log => log.status_if_site_open(recorded_days) == :done)

  // If the floors are all done by then, no crew has anything left to do on any later day.
  prove every day: Day {
    if is_over and day >= recorded_days {
      every trade: Trade {
        crews.crew_status_if_site_open(logs, trade, day) is (:finished | :not_started)
      }
    }
  }

  day_count = if is_over { max(chart_days, recorded_days) } else { recorded_days }
  Survey(logs, day_count, closed: closed.filter(day => day < recorded_days))
}
