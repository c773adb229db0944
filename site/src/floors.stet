// What one floor was doing on one day, worked out from its daily records alone.
import ./trades { Trade }

// Days are working days, counted from 0.
pub type Day = Size

// A daily record, which says that a crew spent the day on this floor, and whether it finished it.
pub data Visit { day: Day, trade: Trade, is_done: Bool = false }

// All of one floor's records, in any order. The few that are marked done are also kept apart, since
// they're looked through for every day of every wait.
pub type FloorLog { pub readonly visits: List<Visit>, finishes: List<Visit> }
  claim @finishes == @visits.filter(visit => visit.is_done)

pub fn FloorLog.new(visits: [Visit]) -> FloorLog {
  claim result.visits == visits

  FloorLog { visits, finishes: visits.filter(visit => visit.is_done) }
}

// Who may work on a floor. If it stands empty, only the trade that it's open to can be blamed.
pub type Turn = open_to(Trade) | drying(Trade) | done

pub type Status =
  | unbuilt
  | working(Trade)
  | drying(Trade)
  | unfinished(Trade)  // The trade began here and left, so the next one can't start.
  | ready(Trade)       // The floor is ready for the trade, whose crew is elsewhere.
  | closed             // The site was closed, which only closures.stet knows.
  | done

// The trade that answers for a day, which is none unless the day was wasted on an open site.
pub fn Status.blamed(self) -> Trade? {
  claim every trade: Trade {
    (result == trade) == (self == :unfinished(trade) or self == :ready(trade))
  }

  match self {
    :unfinished(trade) | :ready(trade) => trade
    else => none
  }
}

// The trade that was at work, had left something to dry, or was being waited for.
pub fn Status.trade(self) -> Trade? {
  match self {
    :working(trade) | :drying(trade) | :unfinished(trade) | :ready(trade) => trade
    :unbuilt | :closed | :done => none
  }
}

// The brief's rules are stated with these spec functions, which share nothing with the code below.
pub spec fn must_dry(log: FloorLog, day: Day) -> Bool {
  any visit in log.visits {
    visit.is_done and visit.day < day <= visit.day + visit.trade.drying_days
  }
}

// Every earlier trade has marked the floor done, and its work is dry.
pub spec fn prerequisites_met(log: FloorLog, trade: Trade, day: Day) -> Bool {
  every earlier: Trade {
    if Int(earlier) < Int(trade) {
      any visit in log.visits {
        visit.trade == earlier and visit.is_done and visit.day + earlier.drying_days < day
      }
    }
  }
}

pub spec fn has_begun(log: FloorLog, trade: Trade, day: Day) -> Bool {
  any visit in log.visits { visit.trade == trade and visit.day < day }
}

pub spec fn has_finished(log: FloorLog, trade: Trade, day: Day) -> Bool {
  any visit in log.visits { visit.trade == trade and visit.is_done and visit.day < day }
}

pub spec fn is_marked_done(log: FloorLog, trade: Trade) -> Bool {
  any visit in log.visits { visit.trade == trade and visit.is_done }
}

// The trade has work to do here, and nothing stands in its way.
pub spec fn is_open_to(log: FloorLog, trade: Trade, day: Day) -> Bool {
  prerequisites_met(log, trade, day)
    and not must_dry(log, day)
    and not has_finished(log, trade, day)
}

pub fn FloorLog.days_worked(self, trade: Trade) -> List<Day> {
  @visits.filter(visit => visit.trade == trade).map(visit => visit.day)
}

pub fn FloorLog.has_visit(self, trade: Trade, day: Day) -> Bool {
  @visits.any(visit => visit.trade == trade and visit.day == day)
}

pub fn FloorLog.began_before(self, trade: Trade, day: Day) -> Bool {
  @visits.any(visit => visit.trade == trade and visit.day < day)
}

pub fn FloorLog.finished_before(self, trade: Trade, day: Day) -> Bool {
  claim result == has_finished(self, trade, day)

  @finishes.any(visit => visit.trade == trade and visit.day < day)
}

pub fn FloorLog.is_finished_by(self, trade: Trade) -> Bool {
  claim result == is_marked_done(self, trade)

  @finishes.any(visit => visit.trade == trade)
}

fn FloorLog.is_drying(self, trade: Trade, day: Day) -> Bool {
  @finishes.any(visit => visit.trade == trade and 0 < day - visit.day <= trade.drying_days)
}

pub fn FloorLog.turn(self, day: Day) -> Turn {
  claim (result is :drying(_)) == must_dry(self, day)
  claim every trade: Trade { (result == :open_to(trade)) == is_open_to(self, trade, day) }

  // Drying comes first, so that it's respected even where trades worked out of order.
  if Trade.all.first_where(trade => @is_drying(trade, day)) is some(wet) { return :drying(wet) }
  next = Trade.all.first_where(trade => not @finished_before(trade, day)) else return :done
  :open_to(next)
}

// This is asked of every floor on a crew's idle days, so it rules most of them out cheaply.
pub fn FloorLog.is_turn_of(self, trade: Trade, day: Day) -> Bool {
  claim result == is_open_to(self, trade, day)

  if @finished_before(trade, day) { return false }
  if Trade.all.get(Int(trade) - 1) is some(ahead) and not @finished_before(ahead, day) {
    return false
  }

  @turn(day) == :open_to(trade)
}

// This knows nothing of closed days. For what the page shows, call `closures.floor_status`.
pub fn FloorLog.status_if_site_open(self, day: Day) -> Status {
  claim result != :closed

  spec is_worked = any visit in @visits { visit.day == day }
  claim (result is :working(_)) == is_worked
  claim if result is :working(trade) {
    (any visit in @visits { visit.day == day and visit.trade == trade })
      and (every visit in @visits { visit.day != day or Int(trade) <= Int(visit.trade) })
  }

  claim (result is :drying(_)) == (must_dry(self, day) and not is_worked)
  claim if result is :drying(trade) {
    any visit in @visits {
      visit.trade == trade and visit.is_done and visit.day < day <= visit.day + trade.drying_days
    }
  }

  // These two are left out of every figure, so no other day may be called either.
  claim (result == :unbuilt)
    == (not is_worked and not must_dry(self, day) and not has_begun(self, :concrete, day))
  claim (result == :done)
    == (not is_worked
      and not must_dry(self, day)
      and (every trade: Trade { has_finished(self, trade, day) }))

  // Nobody is let off. The two kinds of waste hold even for a trade that has no record here at all.
  claim every trade: Trade {
    is_awaited = not is_worked and is_open_to(self, trade, day)
    (result == :unfinished(trade)) == (is_awaited and has_begun(self, trade, day))
      and (result == :ready(trade))
        == (is_awaited and not has_begun(self, trade, day) and trade != :concrete)
  }

  // The claims above define the answer. Two of SPEC.md's rules follow from them, and are stated
  // here in their own right. Required drying time never counts as waste.
  claim if must_dry(self, day) { result.blamed() is none }

  // A crew is never blamed for days before its prerequisite work was finished.
  claim if result.blamed() is some(trade) { prerequisites_met(self, trade, day) }

  if Trade.all.first_where(trade => @has_visit(trade, day)) is some(trade) {
    return :working(trade)
  }

  match @turn(day) {
    :drying(trade) => :drying(trade)
    :open_to(trade) if @began_before(trade, day) => :unfinished(trade)
    :open_to(:concrete) => :unbuilt
    :open_to(trade) => :ready(trade)
    :done => :done
  }
}

// A day's status goes by the records up to that day, whatever their order or repeats. So adding
// records for later dates never changes it.
pub proof fn later_records_change_nothing(log: FloorLog, longer: FloorLog, day: Day) {
  require every visit in log.visits { visit.day > day or longer.visits.has(visit) }
  require every visit in longer.visits { visit.day > day or log.visits.has(visit) }
  claim longer.status_if_site_open(day) == log.status_if_site_open(day)

  prove every trade: Trade {
    longer.has_visit(trade, day) == log.has_visit(trade, day)
      and longer.began_before(trade, day) == log.began_before(trade, day)
      and longer.finished_before(trade, day) == log.finished_before(trade, day)
      and longer.is_drying(trade, day) == log.is_drying(trade, day)
  }

  prove longer.turn(day) == log.turn(day)
}
