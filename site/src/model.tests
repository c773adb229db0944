// A second way of counting, from each trade's first and last day on a floor. It shares no code with
// the survey, and only suits records in which the trades kept their order.
import ./floors { FloorLog }
import ./regions { Region }
import ./trades { Trade }

const drying_days = [4, 0, 3, 5, 1, 0]

pub data Counts {
  working: Int = 0,
  drying: Int = 0,
  unfinished: Int = 0,
  ready: Int = 0,
  blamed: [Int; 6] = [0; 6],
}

pub fn count(logs: [FloorLog], region: Region) -> Counts {
  var counts = Counts {}
  for log in logs[region.floors.first..region.floors.end] {
    var free_from: Int? = none
    for index, trade in Trade.all {
      days = log.visits.filter(visit => visit.trade == trade).map(visit => visit.day)
      (first, end) = (days[0], days[days.size - 1] + 1)
      working = days.count(day => region.days.first <= day < region.days.end)
      unfinished = days_inside(region, first, end) - working
      ready = days_inside(region, free_from else first, first)
      counts.working += working
      counts.unfinished += unfinished
      counts.ready += ready
      counts.drying += days_inside(region, end, end + drying_days[index])
      counts.blamed[index] += unfinished + ready
      free_from = end + drying_days[index]
    }
  }

  counts
}

fn days_inside(region: Region, first: Int, end: Int) -> Int {
  max(0, min(end, region.days.end) - max(first, region.days.first))
}
