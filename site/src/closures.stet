// What becomes of a day when the site was closed. Every day is first judged from the records of
// work alone, as if the site had been open, so closing one can't change another.
import ./crews { CrewStatus }
import ./floors { Day, FloorLog, Status }
import ./trades { Trade }

// Only a day that a trade would have answered for is changed. Closed days are waste, and required
// drying never is, so a wet floor goes on drying.
pub fn floor_status(log: FloorLog, closed: Set<Day>, day: Day) -> Status {
  claim (result == :closed)
    == (closed.has(day) and log.status_if_site_open(day) is (:unfinished(_) | :ready(_)))
  claim result == :closed or result == log.status_if_site_open(day)

  // No trade is charged with a closed day, and none makes waste of required drying.
  claim if closed.has(day) { result.blamed() is none }
  claim if floors.must_dry(log, day) { result is (:drying(_) | :working(_)) }

  if_open = log.status_if_site_open(day)
  if if_open.blamed() is not none and closed.has(day) { :closed } else { if_open }
}

pub fn crew_status(logs: [FloorLog], closed: Set<Day>, trade: Trade, day: Day) -> CrewStatus {
  claim (result == :closed) == closed.has(day)
  claim result == :closed or result == crews.crew_status_if_site_open(logs, trade, day)

  if closed.has(day) { :closed } else { crews.crew_status_if_site_open(logs, trade, day) }
}
