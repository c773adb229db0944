// Which trade was the slowest on the brushed floors. It takes no weeks, since within a few weeks
// every busy crew would tie.
import ./crews
import ./floors { is_marked_done }
import ./regions { Span }
import ./survey { Survey, worked_on }
import ./trades { Trade }

// The days that are a crew's own doing, which leaves out all of its waiting, on the floors that it
// has finished. `finished_count` is how many of those there are.
pub data OwnDays { trade: Trade, working: Size, away: Size, finished_count: Size }

pub fn OwnDays.total(self) -> Int { Int(@working) + @away }

// The two are multiplied across, so that nothing is rounded.
fn OwnDays.is_slower_than(self, other: OwnDays) -> Bool {
  claim result == outlasts(self, other)

  i128(@total()) * other.finished_count > i128(other.total()) * @finished_count
}

spec fn outlasts(crew: OwnDays, other: OwnDays) -> Bool {
  opaque

  (crew.working + crew.away) * other.finished_count
    > (other.working + other.away) * crew.finished_count
}

// The rule is stated with these, from the records and from the crews' rows, which the survey's
// claims tie to them.
pub spec fn is_compared(survey: Survey, brushed: Span, trade: Trade, floor: Int) -> Bool {
  brushed.first <= floor < brushed.end
    and floor < survey.logs.size
    and is_marked_done(survey.logs[floor], trade)
}

pub spec fn floors_finished(survey: Survey, brushed: Span, trade: Trade) -> Int {
  require brushed.end <= survey.logs.size

  survey.logs[brushed.first..brushed.end].count(log => is_marked_done(log, trade))
}

pub spec fn days_worked_on_finished(survey: Survey, brushed: Span, trade: Trade) -> Int {
  range_list(0, survey.day_count).count(day => {
    any floor in brushed.first..brushed.end {
      is_compared(survey, brushed, trade, floor) and worked_on(survey, trade, floor, day)
    }
  })
}

pub spec fn days_off_site(survey: Survey, brushed: Span, trade: Trade) -> Int {
  survey.crew_rows[Int(trade)].count(
    it => it is :away(floor) and is_compared(survey, brushed, trade, floor)
  )
}

pub spec fn has_figures(crew: OwnDays, survey: Survey, brushed: Span) -> Bool {
  require brushed.end <= survey.logs.size

  crew.working == days_worked_on_finished(survey, brushed, crew.trade)
    and crew.away == days_off_site(survey, brushed, crew.trade)
    and crew.finished_count == floors_finished(survey, brushed, crew.trade)
}

// Both trades have finished some of the floors, and the first has more own days a floor.
pub spec fn is_slower(survey: Survey, brushed: Span, trade: Trade, other: Trade) -> Bool {
  opaque

  require brushed.end <= survey.logs.size

  days = days_worked_on_finished(survey, brushed, trade) + days_off_site(survey, brushed, trade)
  other_days =
    days_worked_on_finished(survey, brushed, other) + days_off_site(survey, brushed, other)
  (count, other_count) =
    (floors_finished(survey, brushed, trade), floors_finished(survey, brushed, other))
  count > 0 and other_count > 0 and days * other_count > other_days * count
}

fn count_own_days(survey: Survey, brushed: Span, trade: Trade) -> OwnDays {
  require brushed.end <= survey.logs.size
  claim result.trade == trade and has_figures(result, survey, brushed)

  // No crew is made to look slow by days when it had nowhere to go, before it came to the site, or
  // when the site was closed.
  claim result.total() <= range_list(0, survey.day_count).count(day => {
    crews.has_started(survey.logs, trade, day)
      and not crews.is_waiting(survey.logs, trade, day)
      and not survey.closed.has(day)
  })

  compared = List.filled_by(
    survey.logs.size,
    floor => brushed.has(floor) and survey.logs[floor].is_finished_by(trade),
  )
  days = survey.crew_rows[Int(trade)]
  OwnDays {
    trade,
    working: survey.days_at_work(trade, compared, Span.of_first(survey.day_count)),
    away: days.count(it => it is :away(floor) and compared[floor]),
    finished_count: survey.logs[brushed.first..brushed.end].count(log => log.is_finished_by(trade)),
  }
}

// `next` has the slowest of those that didn't set the pace, which is all that remain if they tie.
pub data Standings { setters: List<OwnDays>, next: List<OwnDays>, left_out: List<Trade> = [] }

pub fn Standings.is_too_early(self) -> Bool { @setters.size + @next.size < 2 }

pub fn Standings.new(survey: Survey, brushed: Span) -> Standings {
  require brushed.end <= survey.logs.size
  claim never panics

  // The pace setters are exactly those with the most own days a floor, unless none has fewer.
  claim every trade: Trade {
    result.setters.any(crew => crew.trade == trade)
      == ((every other: Trade { not is_slower(survey, brushed, other, trade) })
        and (any other: Trade { is_slower(survey, brushed, trade, other) }))
  }

  claim every crew in result.setters + result.next {
    has_figures(crew, survey, brushed) and crew.finished_count > 0
  }

  // Those that are said to come next didn't set the pace, and no other that didn't is slower.
  claim result.next.is_empty()
    == (every trade: Trade { floors_finished(survey, brushed, trade) == 0 })
  claim every crew in result.next {
    not result.setters.any(it => it.trade == crew.trade)
      and (every other: Trade {
        result.setters.any(it => it.trade == other)
          or not is_slower(survey, brushed, other, crew.trade)
      })
  }

  claim every trade: Trade {
    result.left_out.has(trade) == (floors_finished(survey, brushed, trade) == 0)
  }

  claim result.is_too_early()
    == (Trade.all.count(trade => floors_finished(survey, brushed, trade) > 0) < 2)

  everyone = Trade.all.map(trade => count_own_days(survey, brushed, trade))

  // These steps say that `everyone` and `compared` have the survey's figures, so that what `rank`
  // claims of them carries over.
  prove every trade: Trade {
    everyone[Int(trade)].trade == trade and has_figures(everyone[Int(trade)], survey, brushed)
  }

  prove every trade: Trade {
    every other: Trade {
      is_slower(survey, brushed, trade, other)
        == (everyone[Int(trade)].finished_count > 0
          and everyone[Int(other)].finished_count > 0
          and outlasts(everyone[Int(trade)], everyone[Int(other)]))
    }
  }

  compared = everyone.filter(crew => crew.finished_count > 0)
  left_out = Trade.all.filter(trade => everyone[Int(trade)].finished_count == 0)
  prove every crew in compared {
    crew == everyone[Int(crew.trade)]
      and has_figures(crew, survey, brushed)
      and crew.finished_count > 0
  }

  prove every trade: Trade {
    compared.has(everyone[Int(trade)]) == (floors_finished(survey, brushed, trade) > 0)
  }

  prove compared.size == Trade.all.count(trade => floors_finished(survey, brushed, trade) > 0)

  (setters, next) = rank(compared)
  prove every trade: Trade {
    setters.any(crew => crew.trade == trade) == setters.has(everyone[Int(trade)])
  }

  Standings { setters, next, left_out }
}

// The slowest, unless all tie, and then the slowest of the rest.
fn rank(among: [OwnDays]) -> (List<OwnDays>, List<OwnDays>) {
  proved require every crew in among { crew.finished_count > 0 }
  claim every crew in result.0 + result.1 { among.has(crew) }
  claim every crew in among {
    result.0.has(crew)
      == ((every other in among { not outlasts(other, crew) })
        and (any other in among { outlasts(crew, other) }))
  }

  claim every crew in result.1 {
    not result.0.has(crew)
      and (every other in among { result.0.has(other) or not outlasts(other, crew) })
  }

  claim result.1.is_empty() == among.is_empty()
  claim (result.0.size + result.1.size < 2) == (among.size < 2)

  leaders = slowest(among)
  rest = among.filter(crew => not leaders.has(crew))
  if rest.is_empty() { ([], among) } else { (leaders, slowest(rest)) }
}

fn slowest(among: [OwnDays]) -> List<OwnDays> {
  proved require every crew in among { crew.finished_count > 0 }
  claim every crew in result { among.has(crew) }
  claim every crew in among {
    result.has(crew) == (every other in among { not outlasts(other, crew) })
  }

  claim every crew in result {
    every other in among { result.has(other) or outlasts(crew, other) }
  }

  claim result.is_empty() == among.is_empty()

  var most = among.first() else return []
  for at, crew in among {
    invariant among.has(most) and (every other in among[..at] { not outlasts(other, most) })

    prove every other in among { is_ordered(crew, most, other) } by {
      paces_are_ordered(crew, most, other)
    }

    if crew.is_slower_than(most) { most = crew }
  }

  prove every crew in among {
    every other in among {
      is_ordered(other, crew, most) and is_ordered(most, other, crew)
    }
  }

  among.filter(crew => not most.is_slower_than(crew))
}

// Any third pace falls on one side or the other of two that differ, so there's always a slowest.
spec fn is_ordered(slow: OwnDays, quick: OwnDays, third: OwnDays) -> Bool {
  if outlasts(slow, quick) { outlasts(slow, third) or outlasts(third, quick) }
}

proof fn paces_are_ordered(slow: OwnDays, quick: OwnDays, third: OwnDays) {
  require slow.finished_count > 0 and quick.finished_count > 0 and third.finished_count > 0
  claim is_ordered(slow, quick, third)
}
