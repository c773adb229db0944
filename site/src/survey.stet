// The status of every floor and every crew on every day. All that the page shows is read from here.
import ./closures
import ./crews { CrewStatus, Floor }
import ./floors { Day, FloorLog, Status }
import ./regions { Place, Span }
import ./trades { Trade }

pub type Survey {
  pub readonly logs: List<FloorLog>,
  pub readonly closed: Set<Day>,
  pub readonly day_count: Size,
  pub readonly rows: List<List<Status>>,
  pub readonly crew_rows: List<List<CrewStatus>>,
}
  // As SPEC.md asks, each day on each floor has exactly one status. It's the one that its records
  // give.
  claim @rows.size == @logs.size
  claim every floor, row in @rows {
    row.size == @day_count
      and (every day, status in row { status == closures.floor_status(@logs[floor], @closed, day) })
  }
  claim @crew_rows.size == Trade.all.size
  claim every index, row in @crew_rows {
    row.size == @day_count
      and (every day, status in row {
        status == closures.crew_status(@logs, @closed, Trade.all[index], day)
      })
  }

pub fn Survey.new(logs: [FloorLog], day_count: Size, closed: Set<Day> = Set()) -> Survey {
  claim never panics
  claim result.logs == logs and result.closed == closed and result.day_count == day_count

  rows = logs.map(log => List.filled_by(day_count, day => closures.floor_status(log, closed, day)))
  crew_rows = Trade.all.map(
    trade => List.filled_by(day_count, day => closures.crew_status(logs, closed, trade, day))
  )
  Survey { logs, closed, day_count, rows, crew_rows }
}

pub fn Survey.floor_status(self, floor: Floor, day: Day) -> Status {
  claim result == closures.floor_status(@logs[floor], @closed, day)

  @rows[floor][day]
}

pub fn Survey.crew_status(self, trade: Trade, day: Day) -> CrewStatus {
  claim result == closures.crew_status(@logs, @closed, trade, day)

  @crew_rows[Int(trade)][day]
}

// The crew has a record on the floor that day. One on a closed day is refused as it's read.
pub spec fn worked_on(survey: Survey, trade: Trade, floor: Int, day: Int) -> Bool {
  log = survey.logs.get(floor) else return false
  any visit in log.visits {
    visit.trade == trade and visit.day == day and not survey.closed.has(visit.day)
  }
}

// How many of the days a crew spent on any of the chosen floors, for each of which there's a Bool.
// Its status won't do for this, since that names only the lowest floor that it was on.
pub fn Survey.days_at_work(self, trade: Trade, is_chosen: [Bool], days: Span) -> Size {
  require is_chosen.size == @logs.size
  claim result == range_list(days.first, days.end).count(day => {
    any floor in 0..is_chosen.size { is_chosen[floor] and worked_on(self, trade, floor, day) }
  })

  var worked = Set<Day>()
  for floor, log in @logs {
    invariant every day: Day {
      (worked.has(day) and not @closed.has(day))
        == (any lower in 0..floor { is_chosen[lower] and worked_on(self, trade, lower, day) })
    }

    if is_chosen[floor] { worked.extend(log.days_worked(trade)) }
  }

  var count = 0
  for day in days.first..days.end {
    invariant count == range_list(days.first, day).count(past => {
      any floor in 0..is_chosen.size { is_chosen[floor] and worked_on(self, trade, floor, past) }
    })

    if worked.has(day) and not @closed.has(day) { count += 1 }
  }

  count
}

// Marking a day closed leaves nobody charged with it, and changes no other day's status or blame.
pub proof fn closing_changes_one_day(before: Survey, after: Survey, marked: Day) {
  require identical(after.logs, before.logs) and after.day_count == before.day_count
  require every day: Day {
    after.closed.has(day) == (before.closed.has(day) or day == marked)
  }

  claim every floor, row in after.rows {
    every day, status in row {
      if day == marked { status.blamed() is none } else { status == before.rows[floor][day] }
    }
  }

  claim every crew, row in after.crew_rows {
    every day, status in row {
      if day == marked { status == :closed } else { status == before.crew_rows[crew][day] }
    }
  }
}

// An unbroken run of days on which a floor had one status.
pub data Spell { floor: Floor, status: Status, first_day: Day, days: Size }

pub spec fn covers(spell: Spell, floor: Int, day: Int) -> Bool {
  spell.floor == floor and spell.first_day <= day < spell.first_day + spell.days
}

// Each day of the spell is in the survey, and has the spell's status.
pub spec fn is_true_to(spell: Spell, rows: [List<Status>]) -> Bool {
  spell.floor < rows.size
    and spell.first_day + spell.days <= rows[spell.floor].size
    and (every day in spell.first_day..spell.first_day + spell.days {
      rows[spell.floor][day] == spell.status
    })
}

// The days on either side of the spell, if there are any, have some other status.
pub spec fn is_whole_run(spell: Spell, rows: [List<Status>]) -> Bool {
  row = rows.get(spell.floor) else return false
  row.get(spell.first_day - 1) != spell.status
    and row.get(spell.first_day + spell.days) != spell.status
}

// One spell covers each place that comes before this floor and day, and none covers any other.
spec fn cover_once(spells: [Spell], day_count: Size, floor: Int, day: Int) -> Bool {
  every place: Place {
    is_covered =
      place.day < day_count and (place.floor < floor or (place.floor == floor and place.day < day))
    spells.count(it => covers(it, place.floor, place.day)) == (if is_covered { 1 } else { 0 })
  }
}

// The chart is shaded from these, so each day on each floor has exactly one status here too.
pub fn Survey.spells(self) -> List<Spell> {
  claim every place: Place {
    if place.floor < @logs.size and place.day < @day_count {
      result.count(it => covers(it, place.floor, place.day)) == 1
    }
  }

  claim every spell in result { is_true_to(spell, @rows) }

  // A spell runs for as long as its status does, so one long wait is never listed as two.
  claim every spell in result { is_whole_run(spell, @rows) }

  var spells = List<Spell>()
  for floor, row in @rows {
    var first_day = 0
    for day, status in row {
      invariant every past in first_day..day { row.get(day) == row[past] }
      invariant day == row.size or row.get(first_day - 1) != row[day]
      invariant cover_once(spells, @day_count, floor, first_day)

      if row.get(day + 1) == status { continue }
      spells.push(Spell { floor, status, first_day, days: day + 1 - first_day })
      first_day = day + 1
    }
  }

  spells
}
