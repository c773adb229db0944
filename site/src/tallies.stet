// Counts the floor-days and the crew-days in a region of a survey.
import ./closures
import ./crews { CrewStatus }
import ./floors { Status }
import ./regions { Place, Region, Span }
import ./survey { Survey, worked_on }
import ./trades { Trade }

pub fn whole(survey: Survey) -> Region {
  Region { floors: Span.of_first(survey.logs.size), days: Span.of_first(survey.day_count) }
}

pub fn is_inside(region: Region, survey: Survey) -> Bool {
  region.floors.end <= survey.logs.size and region.days.end <= survey.day_count
}

// Days before a floor's concrete was begun, and after its joinery was done, are in none of these.
pub data FloorTally { working: Int, drying: Int, unfinished: Int, ready: Int, closed: Int }

pub fn FloorTally.wasted(self) -> Int { @unfinished + @ready + @closed }
pub fn FloorTally.empty(self) -> Int { @drying + @wasted() }
pub fn FloorTally.total(self) -> Int { @working + @empty() }

// The status that the records and the closed days give a place.
pub spec fn status_at(survey: Survey, place: Place) -> Status {
  require place.floor < survey.logs.size

  closures.floor_status(survey.logs[place.floor], survey.closed, place.day)
}

// Each cause has just the places whose records give it.
pub spec fn counts_floor_days(tally: FloorTally, survey: Survey, places: [Place]) -> Bool {
  (every it in places { it.floor < survey.logs.size })
    and tally.working == places.count(it => status_at(survey, it) is :working(_))
    and tally.drying == places.count(it => status_at(survey, it) is :drying(_))
    and tally.unfinished == places.count(it => status_at(survey, it) is :unfinished(_))
    and tally.ready == places.count(it => status_at(survey, it) is :ready(_))
    and tally.closed == places.count(it => status_at(survey, it) == :closed)
}

pub fn floor_tally(survey: Survey, region: Region) -> FloorTally {
  require is_inside(region, survey)
  claim counts_floor_days(result, survey, region.places())

  // The waste is just the days that somebody is blamed for, and the closed ones.
  claim result.wasted() - result.closed
    == region.places().count(place => status_at(survey, place).blamed() is not none)

  // So closing the site neither adds to the waste nor hides any.
  claim result.wasted() == region.places().count(place => {
    survey.logs[place.floor].status_if_site_open(place.day).blamed() is not none
  })

  // No day is left out or counted twice.
  claim result.total() == region.places().count(place => {
    survey.logs[place.floor].status_if_site_open(place.day) is not (:unbuilt | :done)
  })

  // Drying never adds to the waste.
  claim result.wasted()
    <= region.places().count(place => { not floors.must_dry(survey.logs[place.floor], place.day) })

  places = region.places()
  tally = FloorTally {
    working: places.count(it => survey.floor_status(it.floor, it.day) is :working(_)),
    drying: places.count(it => survey.floor_status(it.floor, it.day) is :drying(_)),
    unfinished: places.count(it => survey.floor_status(it.floor, it.day) is :unfinished(_)),
    ready: places.count(it => survey.floor_status(it.floor, it.day) is :ready(_)),
    closed: places.count(it => survey.floor_status(it.floor, it.day) == :closed),
  }

  // The proof is quicker if the five counts are settled before their sums.
  prove counts_floor_days(tally, survey, places)
  proof waste_is_of_three_kinds(survey, places)
  tally
}

proof fn waste_is_of_three_kinds(survey: Survey, places: [Place]) {
  require every it in places { it.floor < survey.logs.size }
  claim places.count(it => status_at(survey, it).blamed() is not none)
    == places.count(it => status_at(survey, it) is :unfinished(_))
      + places.count(it => status_at(survey, it) is :ready(_))
  claim places.count(it => survey.logs[it.floor].status_if_site_open(it.day).blamed() is not none)
    == places.count(it => status_at(survey, it).blamed() is not none)
      + places.count(it => status_at(survey, it) == :closed)

  if places.size > 0 { waste_is_of_three_kinds(survey, places[..places.size - 1]) }
}

// The days on which floors stood empty on this trade's account.
pub fn floor_days_blamed(survey: Survey, region: Region, trade: Trade) -> Int {
  require is_inside(region, survey)
  claim result == region.places().count(place => status_at(survey, place).blamed() == trade)
  claim result <= region.places().count(place => {
    floors.prerequisites_met(survey.logs[place.floor], trade, place.day)
      and not floors.must_dry(survey.logs[place.floor], place.day)
      and not survey.closed.has(place.day)
  })

  region.places().count(it => survey.floor_status(it.floor, it.day).blamed() == trade)
}

pub spec fn days_put_down_to(survey: Survey, places: [Place], trade: Trade) -> Int {
  require every it in places { it.floor < survey.logs.size }

  places.count(it => status_at(survey, it).blamed() == trade)
}

// The six trades' days add up to all the days that anybody is blamed for.
pub proof fn blamed_once(survey: Survey, places: [Place]) {
  require every it in places { it.floor < survey.logs.size }
  claim Trade.all.sum(trade => days_put_down_to(survey, places, trade))
    == places.count(it => status_at(survey, it).blamed() is not none)

  if places.size > 0 { blamed_once(survey, places[..places.size - 1]) }
}

pub data CrewTally {
  trade: Trade,
  working: Int,
  waiting_to_dry: Int,
  away: Int,
  blocked_by: List<Int>,  // There's a count for each Trade, in order.
}

pub fn CrewTally.blocked(self) -> Int { @blocked_by.sum() }
pub fn CrewTally.total(self) -> Int { @working + @waiting_to_dry + @away + @blocked() }

// The survey's own claims say that these are what the records give.
pub spec fn crew_days_in(survey: Survey, region: Region, trade: Trade) -> [CrewStatus] {
  require is_inside(region, survey)

  survey.crew_rows[Int(trade)][region.days.first..region.days.end]
}

pub spec fn days_blocked(survey: Survey, region: Region, trade: Trade, holder: Trade) -> Int {
  require is_inside(region, survey)

  crew_days_in(survey, region, trade).count(it => {
    it is :blocked(floor, blamed)
      and blamed == holder
      and region.floors.first <= floor < region.floors.end
  })
}

// A crew that worked on any of the region's floors has that day at work, exactly once. This goes by
// the records, since its status names only the lowest floor.
pub spec fn days_worked_in(survey: Survey, region: Region, trade: Trade) -> Int {
  range_list(region.days.first, region.days.end).count(day => {
    any floor in region.floors.first..region.floors.end { worked_on(survey, trade, floor, day) }
  })
}

// Each of a crew's figures has just its days of that kind, on the region's floors.
pub spec fn counts_crew_days(tally: CrewTally, survey: Survey, region: Region) -> Bool {
  require is_inside(region, survey)

  days = crew_days_in(survey, region, tally.trade)
  (first, end) = (region.floors.first, region.floors.end)
  tally.working == days_worked_in(survey, region, tally.trade)
    and tally.away == days.count(it => it is :away(floor) and first <= floor < end)
    and tally.waiting_to_dry
      == days.count(it => it is :waiting_to_dry(floor) and first <= floor < end)
    and tally.blocked_by
      == Trade.all.map(holder => days_blocked(survey, region, tally.trade, holder))
}

// A crew's day belongs to the floors that it worked on, or the one that it waited for or kept
// waiting.
pub fn crew_tally(survey: Survey, region: Region, trade: Trade) -> CrewTally {
  require is_inside(region, survey)
  claim result.trade == trade and counts_crew_days(result, survey, region)

  days = survey.crew_rows[Int(trade)][region.days.first..region.days.end]
  is_brushed = List.filled_by(survey.logs.size, floor => region.floors.has(floor))
  CrewTally {
    trade,
    working: survey.days_at_work(trade, is_brushed, region.days),
    waiting_to_dry: days.count(it => it is :waiting_to_dry(floor) and region.floors.has(floor)),
    away: days.count(it => it is :away(floor) and region.floors.has(floor)),
    blocked_by: Trade.all.map(holder => {
      Int(
        days.count(
          it => it is :blocked(floor, blamed) and blamed == holder and region.floors.has(floor)
        )
      )
    }),
  }
}
