import random
import time
import ./pace { Standings }
import ./plans { CrewPlan, Plan }
import ./records
import ./regions { Region, Span }
import ./sketches { finished_floor, floor_log }
import ./tallies
import ./walk { Line }

test "a floor is done once all six trades have marked it so" {
  logs = [finished_floor, "C....WP...S.....T.j", "C....wP...S.....T.J", ""].map(floor_log)
  expect floors_done(logs) == 1 and floors_done([]) == 0
}

test "the count ends with the latest record, on whichever floor" {
  expect survey_so_far([floor_log("C"), floor_log("..c")], 5).day_count == 3
  expect survey_so_far([floor_log(finished_floor), floor_log("")], 20).day_count == 19
}

test "a finished tower stands to the end of the chart, unless there's drying left to count" {
  expect survey_so_far([floor_log(finished_floor)], 20).rows[0][18..] == [:working(:joinery), :done]
  expect survey_so_far([floor_log("C....WP...S.....J.T")], 20).day_count == 19
}

// A crowded job of five floors, cut off on some day. Some of its records are lost, and strays are
// added, which can be out of sequence or finish a floor early.
fn untidy_job(seed: Int) -> List<Line> {
  var rng = random.new(seed), crews = [CrewPlan { start: 0, days_per_floor: 1 }; 6]
  for edit crew in crews { crew.days_per_floor = rng.between(1, 5) }
  var lines = [Line { day: rng.below(5), floor: 0, crew: 0, is_done: false }].list()
  (latest, loss) = (rng.between(5, 90), [0.0, 0.02, 0.1][rng.below(3)])
  for floor, log in Plan { floor_count: 5, crews, seed }.records() {
    for visit in log.visits {
      if visit.day > latest or rng.chance(loss) { continue }
      lines.push(Line { day: visit.day, floor, crew: Int(visit.trade), is_done: visit.is_done })
    }
  }

  for _ in 0..rng.below(12) {
    (day, floor, crew) = (rng.below(latest), rng.below(5), rng.below(6))
    lines.push(Line { day, floor, crew, is_done: rng.chance(0.3) })
  }

  rng.shuffle(edit lines)
  accepted(lines)
}

// A record after its trade's `done` would be refused, as records.tests shows.
fn accepted(lines: [Line]) -> List<Line> {
  lines.filter(line => not lines.any(done => {
    done.is_done and (done.floor, done.crew) == (line.floor, line.crew) and done.day < line.day
  }))
}

// Its first Monday is in one year, and most of its days are in the next.
fn date_of(day: Int) -> time.Date {
  time.Date { year: 2025, month: 12, day: 22 }.plus_days(day.floor_div(5) * 7 + day.floor_mod(5))
    else panic("it's only some weeks away")
}

fn open_lines(lines: [Line], closed: [Int] = []) -> Survey {
  var text = "Untidy Yard,5"
  for day in closed { text.add("\n{date_of(day)},closed") }
  for line in lines {
    text.add("\n{date_of(line.day)},{line.floor + 1},{Trade.all[line.crew].name}")
    if line.is_done { text.add(",done") }
  }

  opened = records.read(text) catch refusal { panic("it's refused as {refusal}") }
  expect (records.read(opened.write()) catch _ { none }) == opened
  survey_so_far(opened.logs, 0, closed: opened.closed_days())
}

test "an untidy job is counted as a walk through its days counts it" (seed: Int, ends: [u8; 2]) {
  lines = untidy_job(seed)
  expect_same_count(open_lines(lines), walk.walk(lines, 5), ends)
}

// Some of the days are before week 1 or after the latest record.
test "an untidy job with closed days is counted as a walk through its days counts it" (
  seed: Int,
  ends: [u8; 2],
) {
  lines = untidy_job(seed)
  var rng = random.stream(seed, 1), closed = List<Int>(), walked = walk.walk(lines, 5)
  for day in -10..100 {
    if rng.chance(0.5) and lines.all(line => line.day != day) { closed.push(day) }
  }

  for day in closed { walked.close(day) }
  expect_same_count(open_lines(lines, closed: closed), walked, ends)
}

fn expect_same_count(tower: Survey, walked: walk.Walk, ends: [u8; 2]) {
  expect tower.rows == walked.floors and tower.crew_rows == walked.crews

  floors = Span.between(ends[0] % 5, ends[1] % 5)
  found = Standings(tower, floors)
  setters = if found.is_too_early() { none } else { found.setters.map(crew => crew.trade) }
  expect setters == walked.pace_setters(floors.first, floors.end)
}

// Half of the records are written again for some other floor, so crews are often on two at once.
test "a crew that worked in a brush has that day at work, exactly once" (seed: Int, ends: [u8; 4]) {
  var rng = random.stream(seed, 2), lines = untidy_job(seed)
  for line in copy lines {
    if rng.chance(0.5) {
      lines.push(Line { ..line, floor: rng.below(5), is_done: false })
    }
  }

  lines = accepted(lines)
  (tower, walked) = (open_lines(lines), walk.walk(lines, 5))
  expect_same_count(tower, walked, [ends[0], ends[1]])

  floors = Span.between(ends[0] % 5, ends[1] % 5)
  days = Span.between(Int(ends[2]) % tower.day_count, Int(ends[3]) % tower.day_count)
  for crew, trade in Trade.all {
    worked = walked.days_at_work(crew, List.filled_by(floors.size(), up => floors.first + up))
    expect tallies.crew_tally(tower, Region { floors, days }, trade).working
      == worked.count(day => days.has(day))
  }
}

test "later records change no status on a day that was counted" (seed: Int, last_day: u8) {
  lines = untidy_job(seed)
  before = open_lines(lines.filter(line => line.day <= 4 + last_day % 80))
  expect before.rows == open_lines(lines).rows.map(row => row[..before.day_count].list())
}

// It has 40 floors and 104 weeks. The electricians wait a year for the concrete and then take a
// year over every floor at once, so each day behind them is judged against the whole of that wait.
test "the longest wait that the limits allow is counted in good time" {
  var visits = List<floors.Visit>()
  for day in 0..=250 {
    visits.push(floors.Visit { day, trade: :concrete, is_done: day == 250 })
  }

  for day in 255..520 {
    visits.push(floors.Visit { day, trade: :wiring, is_done: day == 519 })
  }

  early = Trade.all[1..].map(trade => floors.Visit { day: 0, trade })
  tower = survey_so_far(List.filled(39, FloorLog(visits)) + [FloorLog(visits + early)], 520)
  expect tower.crew_status(:joinery, 265) == :blocked(0, :wiring)
  expect tower.crew_status(:joinery, 266) == :blocked(0, :concrete)
}
