// What one crew was doing on one day, worked out from the records of every floor.
import ./floors { Day, FloorLog }
import ./trades { Trade }

// Floors are counted from 0 here, and from 1 on the page.
pub type Floor = Size

pub type CrewStatus =
  | not_started
  | working(floor: Floor)
  | away(floor: Floor)                    // This floor was open to the crew, which didn't come.
  | blocked(floor: Floor, holder: Trade)  // An earlier trade kept it off its next floor.
  | waiting_to_dry(floor: Floor)
  | closed  // The site was closed, which only closures.stet knows.
  | finished

// The rules for a crew's day are stated with these, which share nothing with the code below.
pub spec fn is_at_work(logs: [FloorLog], trade: Trade, day: Day) -> Bool {
  any log in logs {
    any visit in log.visits { visit.trade == trade and visit.day == day }
  }
}

pub spec fn has_started(logs: [FloorLog], trade: Trade, day: Day) -> Bool {
  any log in logs {
    any visit in log.visits { visit.trade == trade and visit.day <= day }
  }
}

// The crew has started on site and has work left, but did none that day.
pub spec fn is_idle(logs: [FloorLog], trade: Trade, day: Day) -> Bool {
  has_started(logs, trade, day)
    and not is_at_work(logs, trade, day)
    and (any log in logs { not floors.has_finished(log, trade, day) })
}

// An idle crew is only waiting if it has nowhere to go. Otherwise it's off site.
pub spec fn is_waiting(logs: [FloorLog], trade: Trade, day: Day) -> Bool {
  is_idle(logs, trade, day) and (every log in logs { not floors.is_open_to(log, trade, day) })
}

// The floor that it's waiting for is the lowest one that it hasn't finished.
pub spec fn waits_for(logs: [FloorLog], floor: Floor, trade: Trade, day: Day) -> Bool {
  floor < logs.size
    and is_waiting(logs, trade, day)
    and not floors.has_finished(logs[floor], trade, day)
    and (every lower in 0..floor { floors.has_finished(logs[lower], trade, day) })
}

// The crew left its previous work after `left`, and did nothing until `came`. That was its first
// day on this floor, which hadn't been open to it the day before.
pub spec fn was_held_back(
  logs: [FloorLog],
  floor: Floor,
  trade: Trade,
  left: Day,
  came: Day,
) -> Bool {
  floor < logs.size
    and left < came
    and is_at_work(logs, trade, left)
    and (every day in left + 1..came { not is_at_work(logs, trade, day) })
    and (any visit in logs[floor].visits { visit.trade == trade and visit.day == came })
    and (every visit in logs[floor].visits { visit.trade != trade or visit.day >= came })
    and not floors.is_open_to(logs[floor], trade, came - 1)
}

// While it was held back from this floor, the crew spent at least this many days waiting.
pub spec fn has_excuse(logs: [FloorLog], floor: Floor, trade: Trade, days: Int) -> Bool {
  opaque

  any left: Day {
    any came: Day {
      was_held_back(logs, floor, trade, left, came)
        and range_list(left + 1, came).count(day => is_waiting(logs, trade, day)) >= days
    }
  }
}

// But for `trade`'s wait for this floor, all of `holder`'s work there would have come before `day`.
// Nobody can know that until the holder has finished.
pub spec fn is_excused(
  logs: [FloorLog],
  floor: Floor,
  trade: Trade,
  holder: Trade,
  day: Day,
) -> Bool {
  log = logs.get(floor) else return false
  floors.is_marked_done(log, holder)
    and (every visit in log.visits {
      if visit.trade == holder and visit.day >= day {
        has_excuse(logs, floor, trade, visit.day - day + 1)
      }
    })
}

// The floor is `holder`'s, and `blamed` answers for the crews that are kept off it. If the holder
// is at work there, that's the nearest trade up the line that isn't excused.
pub spec fn answers_for(
  logs: [FloorLog],
  floor: Floor,
  holder: Trade,
  day: Day,
  blamed: Trade,
) -> Bool {
  log = logs.get(floor) else return false
  if (any visit in log.visits { visit.trade == holder and visit.day == day })
      and (any trade: Trade {
        Int(trade) <= Int(holder) and not is_excused(logs, floor, trade, holder, day)
      }) {
    Int(blamed) <= Int(holder)
      and not is_excused(logs, floor, blamed, holder, day)
      and (every trade: Trade {
        if Int(blamed) < Int(trade) <= Int(holder) { is_excused(logs, floor, trade, holder, day) }
      })
  } else {
    blamed == holder
  }
}

// This knows nothing of closed days. For what the page shows, call `closures.crew_status`.
pub fn crew_status_if_site_open(logs: [FloorLog], trade: Trade, day: Day) -> CrewStatus {
  claim result != :closed

  // Each of the other cases is defined in turn: when it's the answer, and what it names.
  claim (result == :not_started) == not has_started(logs, trade, day)

  // A crew that was on several floors has its day on the lowest.
  claim (result is :working(_)) == is_at_work(logs, trade, day)
  claim if result is :working(floor) {
    floor < logs.size
      and (any visit in logs[floor].visits { visit.trade == trade and visit.day == day })
      and not is_at_work(logs[..floor], trade, day)
  }

  // A crew is only called away when it had a floor to go to, and the lowest of those is named.
  claim (result is :away(_)) == (is_idle(logs, trade, day) and not is_waiting(logs, trade, day))
  claim if result is :away(floor) {
    floor < logs.size
      and floors.prerequisites_met(logs[floor], trade, day)
      and not floors.must_dry(logs[floor], day)
      and not floors.has_finished(logs[floor], trade, day)
      and (every lower in 0..floor { not floors.is_open_to(logs[lower], trade, day) })
  }

  // A crew that's waiting is blocked, unless its floor is drying. The blame starts at the trade
  // whose floor it is, and only passes over crews that really waited.
  claim every floor: Floor {
    (result is :blocked(at, _) and at == floor)
      == (waits_for(logs, floor, trade, day) and not floors.must_dry(logs[floor], day))
  }

  claim if result is :blocked(floor, blamed) {
    any holder: Trade {
      floors.is_open_to(logs[floor], holder, day) and answers_for(logs, floor, holder, day, blamed)
    }
  }

  claim every floor: Floor {
    (result == :waiting_to_dry(floor))
      == (waits_for(logs, floor, trade, day) and floors.must_dry(logs[floor], day))
  }

  claim (result == :finished)
    == (logs.size > 0
      and not is_at_work(logs, trade, day)
      and (every log in logs { floors.has_finished(log, trade, day) }))

  // The claims above define the answer. This one follows from them, and states two of SPEC.md's
  // rules: only a trade that's ahead of this one, and was free to work on a dry floor, is blamed
  // for blocking it.
  claim if result is :blocked(floor, holder) {
    floor < logs.size
      and Int(holder) < Int(trade)
      and floors.prerequisites_met(logs[floor], holder, day)
      and not floors.must_dry(logs[floor], day)
  }

  if logs.find_where(log => log.has_visit(trade, day)) is some(floor) { return :working(floor) }
  if not logs.any(log => log.began_before(trade, day)) { return :not_started }
  next = logs.find_where(log => not log.finished_before(trade, day)) else return :finished
  if logs.find_where(log => log.is_turn_of(trade, day)) is some(floor) { return :away(floor) }

  // This shows that no records can reach the panic below.
  prove logs[next].turn(day) != :done
  match logs[next].turn(day) {
    :open_to(holder) => :blocked(next, source_of_delay(logs, next, holder, day))
    :drying(_) => :waiting_to_dry(next)
    :done => panic("a floor that a trade hasn't finished can't be done")
  }
}

// The next four lemmas add nothing to that definition. Each rules out a harm in plainer terms.

// No day on which a crew had nowhere to go is left uncounted, and no other day counts as a wait.
pub proof fn every_wait_is_counted(logs: [FloorLog], trade: Trade, day: Day) {
  claim (crew_status_if_site_open(logs, trade, day) is (:blocked(_, _) | :waiting_to_dry(_)))
    == is_waiting(logs, trade, day)
}

// Nobody is charged for another crew's floor if that crew would still have had it without its wait.
pub proof fn blame_only_passes_over_a_wait(logs: [FloorLog], trade: Trade, day: Day) {
  claim if crew_status_if_site_open(logs, trade, day) is :blocked(floor, blamed) {
    every visit in logs[floor].visits {
      if visit.day >= day
          and visit.trade != blamed
          and floors.is_open_to(logs[floor], visit.trade, day) {
        has_excuse(logs, floor, visit.trade, visit.day - day + 1)
      }
    }
  }
}

// A crew that hasn't finished its floor can't pass the blame for it to anyone.
pub proof fn unfinished_work_has_no_excuse(logs: [FloorLog], trade: Trade, day: Day) {
  claim if crew_status_if_site_open(logs, trade, day) is :blocked(floor, blamed) {
    every holder: Trade {
      if floors.is_open_to(logs[floor], holder, day)
          and not floors.is_marked_done(logs[floor], holder) {
        blamed == holder
      }
    }
  }
}

// A crew that was off site from one piece of work until its first day on a floor can't pass the
// blame for that floor to anyone. This goes by what the page shows, and not by `has_excuse`.
pub proof fn off_site_is_no_excuse(
  logs: [FloorLog],
  floor: Floor,
  holder: Trade,
  left: Day,
  came: Day,
  behind: Trade,
  day: Day,
) {
  require floor < logs.size and left < came
  require crew_status_if_site_open(logs, holder, left) is :working(_)
  require every between in left + 1..came {
    crew_status_if_site_open(logs, holder, between) is :away(_)
  }

  require logs[floor].has_visit(holder, came) and not logs[floor].began_before(holder, came)
  require logs[floor].turn(day) == :open_to(holder)
  claim if crew_status_if_site_open(logs, behind, day) is :blocked(at, blamed) and at == floor {
    blamed == holder
  }

  prove every between in left + 1..came {
    not is_at_work(logs, holder, between) and not is_waiting(logs, holder, between)
  }

  prove not has_excuse(logs, floor, holder, 1)
}

// A crew that's at work on a floor may only be there so late because it had to wait for it. If it
// would have been done by now but for that wait, the blame goes up the line to where the delay
// began.
fn source_of_delay(logs: [FloorLog], floor: Floor, holder: Trade, day: Day) -> Trade {
  proved require floor < logs.size
  claim Int(result) <= Int(holder)
  claim answers_for(logs, floor, holder, day, result)

  if not logs[floor].has_visit(holder, day) or not logs[floor].is_finished_by(holder) {
    return holder
  }

  last_day = logs[floor].days_worked(holder).max() else panic("the holder has a record here")
  prove last_day >= day
    and (any visit in logs[floor].visits { visit.trade == holder and visit.day == last_day })
  prove every visit in logs[floor].visits { visit.trade != holder or visit.day <= last_day }
  for trade in reverse Trade.all {
    if holder.comes_before(trade) { continue }
    waited = days_kept_waiting(logs, floor, trade)
    prove is_excused(logs, floor, trade, holder, day) == (waited > last_day - day)
    if last_day - waited >= day { return trade }
  }

  holder
}

// How long a crew stood with nowhere to go, between its previous work and the day that this floor
// opened to it. That's 0 if the floor was ready before the crew came.
fn days_kept_waiting(logs: [FloorLog], floor: Floor, trade: Trade) -> Size {
  proved require floor < logs.size
  claim every days: Size {
    if days > 0 { (result >= days) == has_excuse(logs, floor, trade, days) }
  }

  arrival = logs[floor].days_worked(trade).min() else return 0
  previous = last_day_before(logs, trade, arrival) else return 0
  prove every left: Day {
    every came: Day {
      if was_held_back(logs, floor, trade, left, came) { left == previous and came == arrival }
    }
  }

  if logs[floor].is_turn_of(trade, arrival - 1) { return 0 }

  prove was_held_back(logs, floor, trade, previous, arrival)
  var waited = 0
  for day in previous + 1..arrival {
    invariant waited == range_list(previous + 1, day).count(past => is_waiting(logs, trade, past))

    prove is_idle(logs, trade, day)
    if not logs.any(log => log.is_turn_of(trade, day)) { waited += 1 }
  }

  waited
}

fn last_day_before(logs: [FloorLog], trade: Trade, end: Day) -> Day? {
  claim if result is some(last) { last < end and is_at_work(logs, trade, last) }
  claim every day in 0..end {
    if is_at_work(logs, trade, day) { result is some(last) and day <= last }
  }

  logs.flat_map(log => log.days_worked(trade)).filter(day => day < end).max()
}
