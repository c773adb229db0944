// Makes up daily records, by letting crews loose on a tower a day at a time. Nothing that classes a
// day or blames a crew ever sees a plan. It sees only the records that come out.
import random
import ./crews { Floor }
import ./floors { Day, FloorLog, Visit }
import ./trades { Trade }

pub const slowest_pace = 9
pub const latest_start = 100

pub type Pace = Int where 1 <= it <= slowest_pace
pub type StartDay = Int where 0 <= it <= latest_start
pub data CrewPlan { start: StartDay, days_per_floor: Pace }

pub type Setback =
  | called_away(trade: Trade, from: Day, days: Size)
  // The crew leaves the floor with one day's work to do, and can't come back for this many days.
  | short_of_parts(trade: Trade, floor: Floor, days: Size)

pub data Plan {
  floor_count: Size,
  crews: [CrewPlan; 6],  // They're in the order of Trade.
  setbacks: List<Setback> = [],
  seed: Int? = none,  // With a seed, some floors take a day more or less than the plan says.
}

pub fn Plan.crew(self, trade: Trade) -> CrewPlan { @crews[Int(trade)] }

pub fn Plan.with_crew(self, trade: Trade, crew: CrewPlan) -> Plan {
  var changed = copy self
  changed.crews[Int(trade)] = crew
  changed
}

// Every crew takes the concreters' pace, and starts on the day that the first floor should be dry.
pub fn Plan.on_one_beat(self) -> Plan {
  beat = @crew(:concrete).days_per_floor
  var changed = copy self, start = 0
  for trade in Trade.all {
    changed.crews[Int(trade)] = CrewPlan { start, days_per_floor: beat }
    start += beat + trade.drying_days
  }

  changed
}

// The luck belongs to the floor and the trade, so a replay at another pace meets the same luck.
fn Plan.luck(self, trade: Trade, floor: Floor) -> Int {
  seed = @seed else return 0
  var rng = random.stream(seed, floor * Trade.all.size + Int(trade))
  [-1, 0, 0, 0, 0, 1][rng.below(6)]
}

// However quick a crew is, it takes one day to run short of parts and another to come back.
fn Plan.days_needed(self, trade: Trade, floor: Floor) -> Int {
  fewest = if @days_without_parts(trade, floor) > 0 { 2 } else { 1 }
  max(fewest, @crew(trade).days_per_floor + @luck(trade, floor))
}

fn Plan.is_on_site(self, trade: Trade, day: Day) -> Bool {
  day >= @crew(trade).start and not @setbacks.any(setback => {
    setback is :called_away(who, from, days) and who == trade and from <= day < from + days
  })
}

fn Plan.days_without_parts(self, trade: Trade, floor: Floor) -> Int {
  @setbacks.sum(setback => match setback {
    :short_of_parts(who, place, days) if who == trade and place == floor => Int(days)
    else => 0
  })
}

// How far one floor has got. It has no trade once it's done.
type Progress {
  trade: Trade? = Trade.concrete,
  days_worked: Int = 0,
  open_from: Int = 0,
  visits: List<Visit> = [],
}

fn Progress.is_open_to(self, trade: Trade, day: Day) -> Bool {
  @trade == trade and @open_from <= day
}

fn Progress.work(edit self, plan: Plan, floor: Floor, trade: Trade, day: Day) {
  @days_worked += 1
  days_left = plan.days_needed(trade, floor) - @days_worked
  @visits.push(Visit { day, trade, is_done: days_left == 0 })
  if days_left == 1 { @open_from = day + 1 + plan.days_without_parts(trade, floor) }
  if days_left == 0 {
    @trade = Trade.all.get(Int(trade) + 1)
    @days_worked = 0
    @open_from = day + 1 + trade.drying_days
  }
}

// A crew stays where it was yesterday if it can, and otherwise takes the lowest floor open to it.
fn next_floor(tower: [Progress], trade: Trade, day: Day) -> Floor? {
  stay = tower.find_where(
    it => it.is_open_to(trade, day) and it.visits.last()?.day == day - 1 and it.days_worked > 0
  )
  if stay is not none { stay } else { tower.find_where(it => it.is_open_to(trade, day)) }
}

// The records of each floor, from the lowest up, until the whole tower is done.
pub fn Plan.records(self) -> List<FloorLog> {
  var tower = List.filled(@floor_count, Progress {}), day = 0
  while tower.any(it => it.trade is not none) {
    for trade in Trade.all {
      if @is_on_site(trade, day) and next_floor(tower, trade, day) is some(floor) {
        tower[floor].work(self, floor, trade, day)
      }
    }

    day += 1
  }

  tower.map(it => FloorLog(it.visits))
}
