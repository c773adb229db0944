// A site's daily records, and the text that they're read from and saved as.
import time
import unicode
import ./calendar { Calendar }
import ./crews { Floor }
import ./floors { Day, FloorLog, Visit }
import ./trades { Trade }

pub const most_floors = 40
pub const most_weeks = 104

// The days when the site was closed are kept as dates, since they may come before week 1.
pub data Records {
  name: Text,
  dates: Calendar,
  logs: List<FloorLog>,
  closed_dates: Set<time.Date> = Set(),
}

// What can be wrong with one line.
pub type Fault =
  | malformed_heading
  | impossible_tower
  | malformed
  | unknown_trade
  | outside_tower(floor_count: Size)
  | impossible_date
  | weekend
  | after_done(done_line: Int)
  | work_while_closed(closed_line: Int)

// Lines are numbered from 1, blank ones included.
pub type Refusal =
  | bad_line(line: Int, fault: Fault)
  | no_records
  | too_long(weeks: Size, earliest_line: Int, latest_line: Int)

// A line of records that makes sense by itself.
data Entry { line: Int, date: time.Date, floor: Floor, trade: Trade, is_done: Bool }

type Line = work(Entry) | closed(time.Date)

pub fn read(text: Str) -> Records fails Refusal {
  lines = text.lines()
  top = lines.find_where(line => not fields_of(line).is_empty()) else fail Refusal.no_records
  (name, floor_count) = read_heading(fields_of(lines[top])) catch fault {
    fail Refusal.bad_line(top + 1, fault)
  }

  // Reading goes on past a bad line, since a `done` or a `closed` below it may show that one above
  // it is bad.
  var entries = List<Entry>(), faults = List<(Int, Fault)>()
  var closed_lines = Map<time.Date, Int>()
  for index in top + 1..lines.size {
    fields = fields_of(lines[index])
    if fields.is_empty() { continue }
    parsed = read_line(index + 1, fields, floor_count) catch fault {
      faults.push((index + 1, fault))
      continue
    }

    match parsed {
      :work(entry) => entries.push(entry)
      :closed(date) => if not closed_lines.has(date) { closed_lines[date] = index + 1 }
    }
  }

  faults.append(after_done(entries))
  faults.append(work_while_closed(entries, closed_lines))
  if faults.min_by(it => it.0) is some((line, fault)) { fail Refusal.bad_line(line, fault) }

  earliest = entries.min_by(entry => entry.date) else fail Refusal.no_records
  latest = entries.max_by(entry => entry.date) else fail Refusal.no_records
  dates = Calendar.from_week_of(earliest.date)
  weeks = calendar.week_of(dates.day_of(latest.date)) + 1
  if weeks > most_weeks { fail Refusal.too_long(weeks, earliest.line, latest.line) }
  Records {
    name,
    dates,
    logs: logs_of(entries, dates, floor_count),
    closed_dates: Set.of(closed_lines.keys()),
  }
}

// Empty fields at the end are dropped, so a line of nothing but commas is blank.
fn fields_of(line: Str) -> List<Str> {
  var fields = line.split(',').list().map(field => unicode.trim(field))
  while fields.last() == "" { _ = fields.pop() }
  fields
}

fn read_heading(fields: [Str]) -> (Text, Size) fails Fault {
  if fields.size < 2 or fields.has("") { fail Fault.malformed_heading }
  floor_count = fields[fields.size - 1].to_int() else fail Fault.malformed_heading
  if not (1 <= floor_count <= most_floors) { fail Fault.impossible_tower }
  (fields[..fields.size - 1].join(", "), floor_count)
}

fn read_line(line: Int, fields: [Str], floor_count: Size) -> Line fails Fault {
  is_closed = fields.size == 2 and fields[0] != "" and fields[1].equals_no_case_ascii("closed")
  if not is_closed { return :work(read_entry(line, fields, floor_count)) }
  date = time.Date.parse(fields[0]) else fail Fault.impossible_date
  if calendar.is_weekend(date) { fail Fault.weekend }
  :closed(date)
}

fn read_entry(line: Int, fields: [Str], floor_count: Size) -> Entry fails Fault {
  is_done = fields.size == 4 and fields[3].equals_no_case_ascii("done")
  if not (fields.size == 3 or is_done) or fields.has("") { fail Fault.malformed }
  floor = fields[1].to_int() else fail Fault.malformed
  date = time.Date.parse(fields[0]) else fail Fault.impossible_date
  trade = Trade.from_name(fields[2].lower_ascii()) else fail Fault.unknown_trade
  if not (1 <= floor <= floor_count) { fail Fault.outside_tower(floor_count) }
  if calendar.is_weekend(date) { fail Fault.weekend }
  Entry { line, date, floor: floor - 1, trade, is_done }
}

// The lines that are dated after their trade's earliest `done` on their floor.
fn after_done(entries: [Entry]) -> List<(Int, Fault)> {
  var finishes = Map<(Floor, Trade), Entry>()
  for entry in entries {
    if not entry.is_done { continue }
    edit finish = finishes.get_or_insert((entry.floor, entry.trade), entry)
    if entry.date < finish.date { finish = entry }
  }

  entries.filter_map(entry => {
    finish = try finishes.get((entry.floor, entry.trade))
    if entry.date > finish.date { (entry.line, Fault.after_done(finish.line)) } else { none }
  })
}

fn work_while_closed(entries: [Entry], closed_lines: Map<time.Date, Int>) -> List<(Int, Fault)> {
  entries.filter_map(
    entry => (entry.line, Fault.work_while_closed(try closed_lines.get(entry.date)))
  )
}

// Each floor's records are put in order of day and trade, and repeats are dropped.
fn logs_of(entries: [Entry], dates: Calendar, floor_count: Size) -> List<FloorLog> {
  var tower = List.filled(floor_count, List<Visit>())
  for entry in entries.sorted_by(it => (it.date, Int(it.trade), not it.is_done)) {
    visit = Visit { day: dates.day_of(entry.date), trade: entry.trade, is_done: entry.is_done }
    edit visits = tower[entry.floor]
    is_repeat = visits.last() is some(last) and last.day == visit.day and last.trade == visit.trade
    if not is_repeat { visits.push(visit) }
  }

  tower.map(visits => FloorLog(visits))
}

// A date before week 1 has no number, so it's left out.
pub fn Records.closed_days(self) -> Set<Day> {
  first = @dates.date(0)
  Set.of(@closed_dates.filter(date => date >= first).map(date => @dates.day_of(date)))
}

// The records are in order of date, floor and trade, with the closed days among them.
pub fn Records.write(self) -> Text {
  var placed = List<(Floor, Visit)>()
  for floor, log in @logs {
    placed.append(log.visits.map(visit => (Floor(floor), visit)))
  }

  placed.sort_by(((floor, visit)) => (visit.day, floor, Int(visit.trade)))

  var text = "{@name},{@logs.size}\n"
  var closed = @closed_dates.keys().sorted().reversed()
  for (floor, visit) in placed {
    date = @dates.date(visit.day)
    while closed.last() is some(earlier) and earlier < date {
      text.add("{earlier},closed\n")
      _ = closed.pop()
    }

    mark = if visit.is_done { ",done" } else { "" }
    text.add("{date},{floor + 1},{visit.trade.label}{mark}\n")
  }

  for later in reverse closed { text.add("{later},closed\n") }

  text
}
