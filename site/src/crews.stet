// What one crew was doing on one day, worked out from the records of every floor.
import ./floors { Day, FloorLog }
import ./trades { Trade }

// Floors are counted from 0 here, and from 1 on the page.
pub type Floor = Size

pub type CrewStatus =
  | not_started
  | working(floor: Floor)
  | away(floor: Floor)                    // This floor was open to the crew, which didn't come.
  | blocked(floor: Floor, holder: Trade)  // An earlier trade kept it off its next floor.
  | waiting_to_dry(floor: Floor)
  | finished

// The trade that kept this crew standing, which is none if it only waited for something to dry.
pub fn CrewStatus.blamed(self) -> Trade? {
  if self is :blocked(_, holder) { holder } else { none }
}

// The rules for a crew's day are stated with these, which share nothing with the code below.
pub spec fn is_at_work(logs: [FloorLog], trade: Trade, day: Day) -> Bool {
  any log in logs {
    any visit in log.visits { visit.trade == trade and visit.day == day }
  }
}

pub spec fn has_started(logs: [FloorLog], trade: Trade, day: Day) -> Bool {
  any log in logs {
    any visit in log.visits { visit.trade == trade and visit.day <= day }
  }
}

// The crew has started on site and has work left, but did none that day.
pub spec fn is_idle(logs: [FloorLog], trade: Trade, day: Day) -> Bool {
  has_started(logs, trade, day)
    and not is_at_work(logs, trade, day)
    and (any log in logs { not floors.has_finished(log, trade, day) })
}

// An idle crew is only waiting if it has nowhere to go. Otherwise it's off site.
pub spec fn is_waiting(logs: [FloorLog], trade: Trade, day: Day) -> Bool {
  is_idle(logs, trade, day) and (every log in logs { not floors.is_open_to(log, trade, day) })
}

// The floor that it's waiting for is the lowest one that it hasn't finished.
pub spec fn waits_for(logs: [FloorLog], floor: Floor, trade: Trade, day: Day) -> Bool {
  floor < logs.size
    and is_waiting(logs, trade, day)
    and not floors.has_finished(logs[floor], trade, day)
    and (every lower in 0..floor { floors.has_finished(logs[lower], trade, day) })
}

pub fn crew_status(logs: [FloorLog], trade: Trade, day: Day) -> CrewStatus {
  claim (result is :working(_)) == (any log in logs { log.visits.has(floors.Visit { day, trade }) })
  claim if result is :working(floor) {
    floor < logs.size and logs[floor].visits.has(floors.Visit { day, trade })
  }

  claim (result == :not_started) == not has_started(logs, trade, day)
  claim (result == :finished)
    == (logs.size > 0 and (every log in logs { floors.has_finished(log, trade, day) }))

  // Every idle day is counted: as away if a floor was open, and otherwise as a wait.
  claim (result is :away(_)) == (is_idle(logs, trade, day) and not is_waiting(logs, trade, day))
  claim (result is (:blocked(_, _) | :waiting_to_dry(_))) == is_waiting(logs, trade, day)

  // A crew that's waiting is blocked, unless its floor is drying.
  claim every floor: Floor {
    (result is :blocked(at, _) and at == floor)
      == (waits_for(logs, floor, trade, day) and not floors.must_dry(logs[floor], day))
  }

  claim every floor: Floor {
    (result == :waiting_to_dry(floor))
      == (waits_for(logs, floor, trade, day) and floors.must_dry(logs[floor], day))
  }

  // Only a trade that's ahead of this one, and was free to work, is blamed for blocking it.
  claim if result is :blocked(floor, holder) {
    floor < logs.size
      and Int(holder) < Int(trade)
      and floors.prerequisites_met(logs[floor], holder, day)
      and not floors.must_dry(logs[floor], day)
  }

  // A crew is only called away when it had a floor to go to, and the lowest of those is named.
  claim if result is :away(floor) {
    floor < logs.size
      and floors.prerequisites_met(logs[floor], trade, day)
      and not floors.must_dry(logs[floor], day)
      and not floors.has_finished(logs[floor], trade, day)
      and (every lower in 0..floor { not floors.is_open_to(logs[lower], trade, day) })
  }

  if logs.find_where(log => log.has_visit(trade, day)) is some(floor) { return :working(floor) }
  if not logs.any(log => log.began_before(trade, day)) { return :not_started }
  next = logs.find_where(log => not log.finished_before(trade, day)) else return :finished
  if logs.find_where(log => log.is_turn_of(trade, day)) is some(floor) { return :away(floor) }

  match logs[next].turn(day) {
    :open_to(holder) => :blocked(next, source_of_delay(logs, next, holder, day))
    :drying(_) => :waiting_to_dry(next)
    :done => panic("a floor that a trade hasn't finished can't be done")
  }
}

// A crew that's at work on a floor may only be there so late because it had to wait for it. If it
// would have been done by now but for that wait, the blame goes up the line to where the delay
// began.
fn source_of_delay(logs: [FloorLog], floor: Floor, holder: Trade, day: Day) -> Trade {
  claim Int(result) <= Int(holder)

  if not logs[floor].has_visit(holder, day) { return holder }
  days_left = logs[floor].days_left(holder, day)
  source = Trade.all.last_where(trade => {
    not holder.comes_before(trade) and days_kept_waiting(logs, floor, trade) < days_left
  })

  source else holder
}

// How long a crew stood with nowhere to go, between its previous work and the day that this floor
// opened to it. That's 0 if the floor was ready before the crew came.
fn days_kept_waiting(logs: [FloorLog], floor: Floor, trade: Trade) -> Int {
  arrival = logs[floor].days_worked(trade).min() else return 0
  earlier_days = logs.flat_map(log => log.days_worked(trade)).filter(day => day < arrival)
  previous = earlier_days.max() else return 0
  if logs[floor].is_turn_of(trade, arrival - 1) { return 0 }

  var waited = 0
  for day in previous + 1..arrival {
    if not logs.any(log => log.is_turn_of(trade, day)) { waited += 1 }
  }

  waited
}
