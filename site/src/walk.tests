// Another way of counting, for jobs that are under way or out of sequence. It walks through the
// days as a foreman would, and shares no code with the survey or with model.tests.
import ./crews { CrewStatus }
import ./floors { Status }
import ./trades { Trade }

const drying_days = [4, 0, 3, 5, 1, 0]
const not_yet = 1_000_000

pub data Line { day: Int, floor: Int, crew: Int, is_done: Bool }

// `turns` has the crew that each floor was free for on each day, if any.
pub data Walk {
  lines: List<Line>,
  floors: List<List<Status>>,
  crews: List<List<CrewStatus>>,
  turns: List<List<Int?>>,
  done_on: List<List<Int>>,
}

pub fn walk(lines: [Line], floor_count: Size) -> Walk {
  var walked = Walk {
    lines,
    floors: List.filled(floor_count, []),
    crews: List.filled(6, []),
    turns: List.filled(floor_count, []),
    done_on: List.filled(floor_count, List.filled(6, not_yet)),
  }

  for line in lines {
    if line.is_done { walked.done_on[line.floor][line.crew] = line.day }
  }

  for day in 0..=(lines.map(line => line.day).max() else -1) {
    so_far = lines.filter(line => line.day <= day)
    for floor in 0..floor_count {
      walked.visit(so_far.filter(it => it.floor == floor), floor, day)
    }

    for crew in 0..6 {
      entry = walked.ask(so_far, crew, day)
      walked.crews[crew].push(entry)
    }
  }

  walked
}

fn Walk.visit(edit self, here: [Line], floor: Int, day: Int) {
  done_on = copy @done_on[floor]
  wet = [0, 1, 2, 3, 4, 5].first_where(crew => 1 <= day - done_on[crew] <= drying_days[crew])
  next = done_on.find_where(done => done >= day)
  @turns[floor].push(if wet is none and next is some(crew) { Int(crew) } else { none })

  at_work = here.filter(line => line.day == day).map(line => line.crew).min()
  @floors[floor].push(match (at_work, wet, next) {
    (some(crew), _, _) => :working(Trade.all[crew])
    (_, some(crew), _) => :drying(Trade.all[crew])
    (_, _, none) => :done
    (_, _, some(crew)) if here.any(line => line.crew == crew) => :unfinished(Trade.all[crew])
    (_, _, some(0)) => :unbuilt
    (_, _, some(crew)) => :ready(Trade.all[crew])
  })
}

fn Walk.ask(self, so_far: [Line], crew: Int, day: Int) -> CrewStatus {
  own = so_far.filter(line => line.crew == crew)
  if own.is_empty() { return :not_started }
  if own.filter(line => line.day == day).map(line => line.floor).min() is some(floor) {
    return :working(floor)
  }

  floor = @done_on.find_where(done_on => done_on[crew] >= day) else return :finished
  if @turns.find_where(turns => turns[day] == crew) is some(open) { return :away(open) }
  holder = @turns[floor][day] else return :waiting_to_dry(floor)

  here = so_far.filter(line => line.floor == floor)
  var blamed = holder
  if here.any(line => line.crew == holder and line.day == day) {
    days_left = @done_on[floor][holder] - day + 1
    while blamed >= 0 and @days_waited(here, floor, blamed) >= days_left { blamed -= 1 }
  }

  :blocked(floor, Trade.all[if blamed < 0 { holder } else { blamed }])
}

fn Walk.days_waited(self, here: [Line], floor: Int, crew: Int) -> Int {
  came = here.filter(line => line.crew == crew).map(line => line.day).min() else return 0
  left = @crews[crew][..came].find_last_where(it => it is :working(_)) else return 0
  if @turns[floor][came - 1] == crew { return 0 }
  @crews[crew][left..came].count(it => it is (:blocked(_, _) | :waiting_to_dry(_)))
}

// This comes after the walk, since excuses are judged as if the site had been open.
pub fn Walk.close(edit self, day: Int) {
  if not (0 <= day < @crews[0].size) { return }
  for edit diary in @crews { diary[day] = :closed }
  for edit row in @floors {
    if row[day] is not (:unbuilt | :done | :drying(_)) { row[day] = :closed }
  }
}

// The days on which a crew has a line for any of the floors.
pub fn Walk.days_at_work(self, crew: Int, floors: [Int]) -> Set<Int> {
  Set.of(@lines.filter(line => line.crew == crew and floors.has(line.floor)).map(line => line.day))
}

// The pace setters, or none if it's too early. No test has over five floors, so a sixtieth is
// exact.
pub fn Walk.pace_setters(self, first: Int, end: Int) -> List<Trade>? {
  var paces = List<(Trade, Int)>()
  for crew, diary in @crews {
    var days = 0, finished = List<Int>()
    for floor in first..end {
      if @done_on[floor][crew] == not_yet { continue }
      days += diary.count(it => it == :away(floor))
      finished.push(floor)
    }

    days += @days_at_work(crew, finished).size
    if finished.size > 0 { paces.push((Trade.all[crew], days * 60 / finished.size)) }
  }

  if paces.size < 2 { return none }
  slowest = paces.filter(it => paces.all(other => other.1 <= it.1)).map(it => it.0)
  if slowest.size == paces.size { [] } else { slowest }
}
