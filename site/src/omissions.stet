// The `done` lines that seem to have been forgotten. Each would leave a floor waiting for good.
import ./crews { Floor }
import ./floors { Day, FloorLog, has_finished, is_marked_done }
import ./trades { Trade }

// A trade that has no `done` on a floor where a later trade has one.
pub data Omission { floor: Floor, trade: Trade }

spec fn comes_before(one: Omission, other: Omission) -> Bool {
  one.floor < other.floor or (one.floor == other.floor and Int(one.trade) < Int(other.trade))
}

pub fn find(logs: [FloorLog]) -> List<Omission> {
  claim every it: Omission {
    result.has(it)
      == (it.floor < logs.size
        and not is_marked_done(logs[it.floor], it.trade)
        and (any later: Trade {
          Int(later) > Int(it.trade) and is_marked_done(logs[it.floor], later)
        }))
  }

  // The lowest floor's earliest trade is first, and none is listed twice.
  claim every index in 1..result.size { comes_before(result[index - 1], result[index]) }

  // No trade is charged, unremarked, for a floor that the joiners have finished, unless it's still
  // to come back there.
  claim every floor, log in logs {
    every day: Day {
      if has_finished(log, :joinery, day) and log.status_if_site_open(day).blamed() is some(trade) {
        result.has(Omission { floor, trade })
          or (any visit in log.visits { visit.trade == trade and visit.day > day })
      }
    }
  }

  var found = List<Omission>()
  for floor, log in logs {
    for trade in Trade.all {
      is_passed = Trade.all.any(later => trade.comes_before(later) and log.is_finished_by(later))
      if is_passed and not log.is_finished_by(trade) { found.push(Omission { floor, trade }) }
    }
  }

  found
}
