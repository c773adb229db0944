// Which trade was the slowest on some floors. It takes no weeks, since within a few weeks every
// busy crew would tie.
import ./crews
import ./floors { is_marked_done }
import ./regions { Span }
import ./survey { Survey }
import ./trades { Trade }

// The days that are a crew's own doing, which leaves out all of its waiting, on the floors that it
// has finished.
pub data OwnDays { trade: Trade, working: Size, away: Size, floors: Size }

pub fn OwnDays.total(self) -> Int { Int(@working) + @away }

// The two are multiplied across, so that nothing is rounded.
fn OwnDays.is_slower_than(self, other: OwnDays) -> Bool {
  i128(@total()) * other.floors > i128(other.total()) * @floors
}

// The rule is stated with these, from the crews' rows, which the survey's claims tie to the
// records.
pub spec fn is_compared(survey: Survey, floors: Span, trade: Trade, floor: Int) -> Bool {
  floors.first <= floor < floors.end
    and floor < survey.logs.size
    and is_marked_done(survey.logs[floor], trade)
}

pub spec fn floors_finished(survey: Survey, floors: Span, trade: Trade) -> Int {
  require floors.end <= survey.logs.size

  survey.logs[floors.first..floors.end].count(log => is_marked_done(log, trade))
}

pub spec fn days_at_work(survey: Survey, floors: Span, trade: Trade) -> Int {
  survey.crew_rows[Int(trade)].count(
    it => it is :working(floor) and is_compared(survey, floors, trade, floor)
  )
}

pub spec fn days_off_site(survey: Survey, floors: Span, trade: Trade) -> Int {
  survey.crew_rows[Int(trade)].count(
    it => it is :away(floor) and is_compared(survey, floors, trade, floor)
  )
}

pub spec fn has_figures(crew: OwnDays, survey: Survey, floors: Span) -> Bool {
  require floors.end <= survey.logs.size

  crew.working == days_at_work(survey, floors, crew.trade)
    and crew.away == days_off_site(survey, floors, crew.trade)
    and crew.floors == floors_finished(survey, floors, crew.trade)
}

// The trade has more own days a floor than the other. That's never so if either has finished none.
pub spec fn is_slower(survey: Survey, floors: Span, trade: Trade, other: Trade) -> Bool {
  require floors.end <= survey.logs.size

  days = days_at_work(survey, floors, trade) + days_off_site(survey, floors, trade)
  other_days = days_at_work(survey, floors, other) + days_off_site(survey, floors, other)
  days * floors_finished(survey, floors, other)
    > other_days * floors_finished(survey, floors, trade)
}

fn own_days(survey: Survey, floors: Span, trade: Trade) -> OwnDays {
  require floors.end <= survey.logs.size
  claim result.trade == trade and has_figures(result, survey, floors)

  // No crew is made to look slow by days when it had nowhere to go, or before it came to the site.
  claim result.total() <= range_list(0, survey.day_count).count(day => {
    crews.has_started(survey.logs, trade, day) and not crews.is_waiting(survey.logs, trade, day)
  })

  finished = survey.logs.map(log => log.is_finished_by(trade))
  days = survey.crew_rows[Int(trade)]
  OwnDays {
    trade,
    working: days.count(it => it is :working(floor) and floors.has(floor) and finished[floor]),
    away: days.count(it => it is :away(floor) and floors.has(floor) and finished[floor]),
    floors: survey.logs[floors.first..floors.end].count(log => log.is_finished_by(trade)),
  }
}

// `next` has the slowest of those that didn't set the pace, which is all that remain if they tie.
pub data Standings { setters: List<OwnDays>, next: List<OwnDays>, left_out: List<Trade> = [] }

pub fn Standings.is_too_early(self) -> Bool { @setters.size + @next.size < 2 }

pub fn Standings.new(survey: Survey, floors: Span) -> Standings {
  require floors.end <= survey.logs.size
  claim never panics

  // The pace setters are exactly those with the most own days a floor, unless none has fewer.
  claim every trade: Trade {
    result.setters.any(crew => crew.trade == trade)
      == ((every other: Trade { not is_slower(survey, floors, other, trade) })
        and (any other: Trade { is_slower(survey, floors, trade, other) }))
  }

  claim every crew in result.setters + result.next {
    has_figures(crew, survey, floors) and crew.floors > 0
  }

  // Those that are said to come next didn't set the pace, and no other that didn't is slower.
  claim result.next.is_empty()
    == (every trade: Trade { floors_finished(survey, floors, trade) == 0 })
  claim every crew in result.next {
    not result.setters.any(it => it.trade == crew.trade)
      and (every other: Trade {
        result.setters.any(it => it.trade == other)
          or not is_slower(survey, floors, other, crew.trade)
      })
  }

  claim every trade: Trade {
    result.left_out.has(trade) == (floors_finished(survey, floors, trade) == 0)
  }

  claim result.is_too_early()
    == (Trade.all.count(trade => floors_finished(survey, floors, trade) > 0) < 2)

  everyone = Trade.all.map(trade => own_days(survey, floors, trade))
  compared = everyone.filter(crew => crew.floors > 0)
  left_out = Trade.all.filter(trade => everyone[Int(trade)].floors == 0)
  leaders = slowest(compared)
  rest = compared.filter(crew => not leaders.has(crew))
  if rest.is_empty() { return Standings { setters: [], next: compared, left_out } }

  Standings { setters: leaders, next: slowest(rest), left_out }
}

fn slowest(among: [OwnDays]) -> List<OwnDays> {
  among.filter(crew => not among.any(other => other.is_slower_than(crew)))
}
