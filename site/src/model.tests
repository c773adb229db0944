// A second way of counting, from each trade's first and last day on a floor. It shares no code with
// the survey, and only suits a finished job in which the trades kept their order. walk.tests counts
// the others.
import ./crews { CrewStatus }
import ./floors { FloorLog }
import ./regions { Region, Span }
import ./tallies { CrewTally }
import ./trades { Trade }

const drying_days = [4, 0, 3, 5, 1, 0]

pub data Counts {
  working: Int = 0,
  drying: Int = 0,
  unfinished: Int = 0,
  ready: Int = 0,
  blamed: [Int; 6] = [0; 6],
}

pub fn count(logs: [FloorLog], region: Region) -> Counts {
  var counts = Counts {}
  for log in logs[region.floors.first..region.floors.end] {
    var free_from: Int? = none
    for index, trade in Trade.all {
      days = log.visits.filter(visit => visit.trade == trade).map(visit => visit.day)
      (first, end) = (days[0], days[days.size - 1] + 1)
      working = days.count(day => region.days.first <= day < region.days.end)
      unfinished = days_inside(region, first, end) - working
      ready = days_inside(region, free_from else first, first)
      counts.working += working
      counts.unfinished += unfinished
      counts.ready += ready
      counts.drying += days_inside(region, end, end + drying_days[index])
      counts.blamed[index] += unfinished + ready
      free_from = end + drying_days[index]
    }
  }

  counts
}

fn days_inside(region: Region, first: Int, end: Int) -> Int {
  max(0, min(end, region.days.end) - max(first, region.days.first))
}

// One trade's time on one floor, which is its own from `opens` up to `end`.
data Stay { opens: Int, first: Int, end: Int, days: List<Int> }

fn stays_on(log: FloorLog) -> List<Stay> {
  var stays = List<Stay>(), opens = 0
  for index, trade in Trade.all {
    days = log.visits.filter(visit => visit.trade == trade).map(visit => Int(visit.day))
    end = days[days.size - 1] + 1
    stays.push(Stay { opens, first: days[0], end, days })
    opens = end + drying_days[index]
  }

  stays
}

// What each crew did on each day. They're written in the order of the trades, so that an excuse can
// be read from the diary of the crew ahead.
pub fn diaries(logs: [FloorLog], day_count: Size) -> List<List<CrewStatus>> {
  tower = logs.map(log => stays_on(log))
  var written = List<List<CrewStatus>>()
  for crew in 0..6 {
    diary = List.filled_by(day_count, day => entry(tower, written, crew, day))
    written.push(diary)
  }

  written
}

fn entry(tower: [List<Stay>], written: [List<CrewStatus>], crew: Int, day: Int) -> CrewStatus {
  if tower.all(stays => day < stays[crew].first) { return :not_started }
  next = tower.find_where(stays => day < stays[crew].end) else return :finished
  if tower.find_where(stays => stays[crew].days.has(day)) is some(floor) { return :working(floor) }
  open = tower.find_where(stays => stays[crew].opens <= day < stays[crew].end)
  if open is some(floor) { return :away(floor) }

  holder = tower[next].find_where(it => it.opens <= day < it.end) else return :waiting_to_dry(next)
  stay = tower[next][holder]
  var blamed = holder
  if stay.days.has(day) {
    while days_waited(written[blamed], tower[next][blamed]) >= stay.end - day { blamed -= 1 }
  }

  :blocked(next, Trade.all[blamed])
}

fn days_waited(diary: [CrewStatus], stay: Stay) -> Int {
  if stay.first > stay.opens { return 0 }
  last_work = diary[..stay.first].find_last_where(it => it is :working(_)) else return 0
  diary[last_work..stay.first].count(it => it is (:blocked(_, _) | :waiting_to_dry(_)))
}

pub fn count_crews(logs: [FloorLog], region: Region) -> List<CrewTally> {
  var counted = List<CrewTally>()
  for crew, diary in diaries(logs, region.days.end) {
    var tally = CrewTally {
      trade: Trade.all[crew],
      working: days_at_work(logs, region, Trade.all[crew]),
      waiting_to_dry: 0,
      away: 0,
      blocked_by: List.filled(6, 0),
    }

    for floor in region.floors.first..region.floors.end {
      for status in diary[region.days.first..] {
        if status == :waiting_to_dry(floor) { tally.waiting_to_dry += 1 }
        if status == :away(floor) { tally.away += 1 }
        if status is :blocked(at, blamed) and at == floor { tally.blocked_by[Int(blamed)] += 1 }
      }
    }

    counted.push(tally)
  }

  counted
}

fn days_at_work(logs: [FloorLog], region: Region, trade: Trade) -> Int {
  visits = logs[region.floors.first..region.floors.end].flat_map(log => log.visits)
  Set.of(visits.filter(visit => visit.trade == trade).map(visit => visit.day))
    .count(day => region.days.first <= day < region.days.end)
}

// The crew-days that each trade answers for, in order.
pub fn crew_days_blamed(counted: [CrewTally]) -> List<Int> {
  List.filled_by(6, blamed => counted.sum(crew => crew.blocked_by[blamed]))
}

// Each pace setter, with its days at work and off site.
pub fn pace_setters(logs: [FloorLog], floors: Span) -> List<(Trade, Int, Int)> {
  end = logs.flat_map(log => log.visits.map(visit => visit.day + 1)).max() else 0
  var counted = count_crews(logs, Region { floors, days: Span { first: 0, end } })
  counted.sort_by(crew => -(crew.working + crew.away))
  most = counted[0].working + counted[0].away
  counted.retain(crew => crew.working + crew.away == most)
  if counted.size == 6 { [] } else { counted.map(crew => (crew.trade, crew.working, crew.away)) }
}
