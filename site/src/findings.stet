// What a region of the survey comes to: where its days went, and who held others back.
import ./regions { Region }
import ./survey { Survey }
import ./tallies { CrewTally, FloorTally }
import ./trades { Trade }

// The days that were lost on one trade's account. A slow trade has empty floors queued up ahead of
// it, and crews standing behind it.
pub data Holdup { trade: Trade, floor_days: Int, crew_days: Int }

pub fn Holdup.days(self) -> Int { @floor_days + @crew_days }

pub data Findings { floors: FloorTally, crews: List<CrewTally>, holdups: List<Holdup> }

pub fn Findings.new(survey: Survey, region: Region) -> Findings {
  require tallies.is_inside(region, survey)
  claim never panics
  claim tallies.counts_floor_days(result.floors, survey, region.places())

  // Every wasted floor-day that isn't closed is charged to one trade, and no other day is.
  claim result.holdups.sum(holdup => holdup.floor_days)
    == result.floors.wasted() - result.floors.closed

  // However the chart is brushed, a trade's floor-days are just those that the records blame on it.
  claim result.holdups.map(holdup => holdup.trade) == Trade.all
  claim every holdup in result.holdups {
    holdup.floor_days == region.places()
      .count(place => { tallies.status_at(survey, place).blamed() == holdup.trade })
  }

  // Every crew is listed with its own days, and a trade's crew-days are those that it blocked.
  claim result.crews.map(crew => crew.trade) == Trade.all
  claim every crew in result.crews { tallies.counts_crew_days(crew, survey, region) }
  claim every holdup in result.holdups {
    holdup.crew_days
      == Trade.all.sum(behind => tallies.days_blocked(survey, region, behind, holdup.trade))
  }

  crews = Trade.all.map(trade => tallies.crew_tally(survey, region, trade))
  holdups = Trade.all.map(trade => Holdup {
    trade,
    floor_days: tallies.floor_days_blamed(survey, region, trade),
    crew_days: crews.sum(crew => crew.blocked_by[Int(trade)]),
  })

  // Each of these two sums is shown to be right by comparing the list of its terms.
  prove every trade: Trade {
    crews.sum(crew => crew.blocked_by[Int(trade)])
      == Trade.all.sum(behind => tallies.days_blocked(survey, region, behind, trade))
  } by {
    prove crews.map(crew => crew.blocked_by[Int(trade)])
      == Trade.all.map(behind => tallies.days_blocked(survey, region, behind, trade))
    prove crews.sum(crew => crew.blocked_by[Int(trade)])
      == crews.map(crew => crew.blocked_by[Int(trade)]).sum()
  }

  proof tallies.blamed_once(survey, region.places())
  prove holdups.map(it => it.floor_days)
    == Trade.all.map(trade => tallies.days_put_down_to(survey, region.places(), trade))
  prove holdups.sum(it => it.floor_days) == holdups.map(it => it.floor_days).sum()
  prove holdups.sum(it => it.floor_days)
    == Trade.all.sum(trade => tallies.days_put_down_to(survey, region.places(), trade))
  Findings { floors: tallies.floor_tally(survey, region), crews, holdups }
}

// The trades that most days were lost waiting for: several in a tie, and none if no day was lost.
pub fn most_waited_for(holdups: [Holdup]) -> List<Holdup> {
  claim every holdup in result { holdups.has(holdup) }
  claim every holdup in holdups {
    lost = holdup.floor_days + holdup.crew_days
    result.has(holdup)
      == (lost > 0 and (every other in holdups { other.floor_days + other.crew_days <= lost }))
  }

  holdups.filter(
    holdup => holdup.days() > 0 and holdups.all(other => other.days() <= holdup.days())
  )
}
