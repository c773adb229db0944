// Which trade was the slowest on some floors. It takes no weeks, since within a few weeks every
// busy crew would tie.
import ./crews
import ./regions { Region, Span }
import ./survey { Survey }
import ./tallies
import ./trades { Trade }

// The days that are a crew's own doing, which leaves out all of its waiting.
pub data OwnDays { trade: Trade, working: Int, away: Int }

pub fn OwnDays.total(self) -> Int { @working + @away }

// The rule is stated with these, from the crews' rows, which the survey's claims tie to the
// records.
pub spec fn days_at_work(survey: Survey, floors: Span, trade: Trade) -> Int {
  survey.crew_rows[Int(trade)].count(
    it => it is :working(floor) and floors.first <= floor < floors.end
  )
}

pub spec fn days_off_site(survey: Survey, floors: Span, trade: Trade) -> Int {
  survey.crew_rows[Int(trade)].count(
    it => it is :away(floor) and floors.first <= floor < floors.end
  )
}

pub spec fn days_owned(survey: Survey, floors: Span, trade: Trade) -> Int {
  days_at_work(survey, floors, trade) + days_off_site(survey, floors, trade)
}

fn own_days(survey: Survey, floors: Span, trade: Trade) -> OwnDays {
  require floors.end <= survey.logs.size
  claim result.trade == trade
  claim result.working == days_at_work(survey, floors, trade)
  claim result.away == days_off_site(survey, floors, trade)

  // No crew is made to look slow by days when it had nowhere to go, or before it came to the site.
  claim result.total() <= range_list(0, survey.day_count).count(day => {
    crews.has_started(survey.logs, trade, day) and not crews.is_waiting(survey.logs, trade, day)
  })

  crew = tallies.crew_tally(survey, Region { ..tallies.whole(survey), floors }, trade)
  OwnDays { trade, working: crew.working, away: crew.away }
}

// `next` has the slowest of those that didn't set the pace, which is all six if they tie.
pub data Standings { setters: List<OwnDays>, next: List<OwnDays> }

pub fn Standings.new(survey: Survey, floors: Span) -> Standings {
  require floors.end <= survey.logs.size
  claim never panics

  // The pace setters are exactly those with the most own days, and there's none if all six tie.
  claim every trade: Trade {
    days = days_owned(survey, floors, trade)
    result.setters.any(crew => crew.trade == trade)
      == ((every other: Trade { days_owned(survey, floors, other) <= days })
        and (any other: Trade { days_owned(survey, floors, other) < days }))
  }

  claim every crew in result.setters + result.next {
    crew.working == days_at_work(survey, floors, crew.trade)
      and crew.away == days_off_site(survey, floors, crew.trade)
  }

  // Those that are said to come next didn't set the pace, and no other that didn't is slower.
  claim result.next.size > 0
  claim every crew in result.next {
    not result.setters.any(it => it.trade == crew.trade)
      and (every other: Trade {
        result.setters.any(it => it.trade == other)
          or days_owned(survey, floors, other) <= days_owned(survey, floors, crew.trade)
      })
  }

  everyone = Trade.all.map(trade => own_days(survey, floors, trade))
  prove every trade: Trade {
    crew = everyone[Int(trade)]
    crew.trade == trade
      and crew.working == days_at_work(survey, floors, trade)
      and crew.away == days_off_site(survey, floors, trade)
  }

  leaders = slowest(everyone)
  rest = everyone.filter(crew => not leaders.has(crew))
  if rest.is_empty() { return Standings { setters: [], next: everyone } }

  prove every crew in leaders {
    days_owned(survey, floors, rest[0].trade) < days_owned(survey, floors, crew.trade)
  }

  Standings { setters: leaders, next: slowest(rest) }
}

fn slowest(among: [OwnDays]) -> List<OwnDays> {
  claim every crew in result { among.has(crew) }
  claim every crew in among {
    result.has(crew)
      == (every other in among { other.working + other.away <= crew.working + crew.away })
  }

  claim result.is_empty() == among.is_empty()

  most = among.map(crew => crew.total()).max()
  among.filter(crew => crew.total() == most)
}
