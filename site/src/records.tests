import ./plans { CrewPlan, Plan }
import ./findings { Findings }
import ./progress
import ./site_texts { dock_street, quay_lane }
import ./sites { Site }
import ./tallies
import ./sketches { floor_log }

fn refusal_of(text: Str) -> Refusal? {
  _ = read(text) catch refusal { return refusal }
  none
}

test "week 1 is the earliest record's week, and weekends are skipped" {
  found = read(quay_lane)
  expect found.name == "Quay Lane" and found.dates.day_name(0) == "Mon 1 Sep 2025"
  expect found.logs == ["..CC....WWW.PP", "....CC.....w", "...............c"].map(floor_log)
}

test "order, repeats, capitals, blank lines, spaces, commas, line ends and a byte-order mark are ignored" {
  lines = quay_lane.lines()[1..]
  records = each(
    lines.reversed().join("\n"),
    (lines + lines).join("\n"),
    "2025-09-04,1,Concrete\n{lines.join("\n")}\n2025-09-18,1,Plaster",
    lines.join("\n").upper_ascii(),
    lines.join("\n\n \t\n,,,\n"),
    lines.join(" \n\u{a0}").replace(",", " ,\t"),
    lines.join(",, ,\n"),
    lines.join("\r\n") + "\r\n",
  )
  heading = each("Quay Lane,3\n", "\u{feff}Quay Lane,3,,\r\n", "\u{feff}\n,\n Quay Lane , 3\n")
  expect read(heading + records) == read(quay_lane)
}

test "a bad line is refused with its number, and why" {
  (line, fault) = each(
    ("2025-09-20,3,Concrete", Fault.weekend),
    ("2025-09-21,3,Concrete", Fault.weekend),
    ("2025-09-31,3,Concrete", Fault.impossible_date),
    ("2026-02-29,3,Concrete", Fault.impossible_date),
    ("23/09/2025,3,Concrete", Fault.impossible_date),
    ("2025-09-23,4,Concrete", Fault.outside_tower(3)),
    ("2025-09-23,0,Concrete", Fault.outside_tower(3)),
    ("2025-09-23,2,Tiling", Fault.unknown_trade),
    ("2025-09-23,2,Wiring,nearly", Fault.malformed),
    ("2025-09-23,2,Wiring,done,done", Fault.malformed),
    ("2025-09-23,2,Wiring,,done", Fault.malformed),
    ("2025-09-23,2.5,Wiring", Fault.malformed),
    ("2025-09-23,2", Fault.malformed),
    ("2025-09-23,2,,done", Fault.malformed),
    ("2025-09-19,1,Wiring", Fault.after_done(8)),
    ("2025-09-19,1,Wiring,done", Fault.after_done(8)),
  )
  expect refusal_of("{quay_lane}\n{line}") == :bad_line(13, fault)
}

test "the first bad line is named, even if it's only bad because of a line further down" {
  late = "2025-09-05,1,Concrete"
  (tiling, done) = ("2025-09-05,1,Tiling", "2025-09-04,1,Concrete,done")
  expect refusal_of("A,1\n\n{late}\n{tiling}\n{done}") == :bad_line(3, :after_done(5))
  expect refusal_of("A,1\n{tiling}\n{late}\n{done}") == :bad_line(2, :unknown_trade)
  expect refusal_of("A,1\n{late},done\n{done}") == :bad_line(2, :after_done(3))
}

// With so few dates, floors and trades, lines often meet. The 6th is a Saturday, and there's no
// floor 3.
type Few = Int where 1 <= it <= 3

test "of any lines, the first that breaks a rule is the one that's refused" (
  rows: List<(Few, Few, Bool, Bool)>,
) {
  lines = rows.map(((day, floor, is_paint, is_done)) => {
    "2025-09-0{day + 3},{floor},{if is_paint { "Paint" } else { "Screed" }},{if is_done { "done" } else { "" }}"
  })

  first_bad = rows.find_where(((day, floor, is_paint, _)) => {
    day == 3
      or floor == 3
      or rows.any(done => done.3 and done.0 < day and (done.1, done.2) == (floor, is_paint))
  })

  refusal = refusal_of("A,2\n{lines.join("\n")}")
  if first_bad is some(index) {
    expect refusal is some(:bad_line(line, _)) and line == index + 2
  } else {
    expect refusal == if rows.is_empty() { Refusal.no_records } else { none }
  }
}

test "the first line has a name, and from 1 to 40 floors" {
  record = "2025-09-03,1,Concrete"
  expect read("A,1\n{record}").logs.size == 1 and read("A,40\n{record}").logs.size == 40
  expect read("Block B, Quay Lane,3\n{record}").name == "Block B, Quay Lane"
  expect refusal_of("A,{each(0, 41, -1)}\n{record}") == :bad_line(1, :impossible_tower)
  for heading in ["Quay Lane", "3", ",3", "Quay Lane,three", record] {
    expect refusal_of("\n{heading}\n{record}") == :bad_line(2, :malformed_heading)
  }
}

test "a text with no records is refused" {
  expect refusal_of(each("", " \n,\n", "Quay Lane,3", "Quay Lane,3\n\n")) == :no_records
}

test "records can reach week 104, and no further" {
  expect progress.days_to_latest_record(read("{quay_lane}\n2027-08-27,3,Concrete").logs) == 520
  expect refusal_of("{quay_lane}\n2027-08-30,3,Concrete") == :too_long(105, 2, 13)
  expect refusal_of("A,1\n9999-12-31,1,Paint\n0000-01-03,1,Paint") == :too_long(521_775, 3, 2)
}

test "the first and last working days that can be written are read" {
  expect read("A,1\n0000-01-03,1,Paint").logs == [floor_log("t")]
  expect read("A,1\n9999-12-31,1,Paint").logs == [floor_log("....t")]
}

test "damaged text is read or refused, and never panics" (at: u8, cut: u8, junk: Text) {
  from = min(Int(at), quay_lane.size)
  rest = quay_lane[min(from + Int(cut) % 8, quay_lane.size)..]
  text = "{quay_lane[..from]}{junk}{rest}"
  if refusal_of(text) is some(:bad_line(line, _)) { expect 1 <= line <= text.lines().size }
}

test "records are saved once each, by date, floor and trade" {
  text = "A, B,2\n2026-01-02,1,paint\n2025-12-31,2,wiring\n2025-12-31,1,JOINERY,Done\n"
  expect read("{text}2025-12-31,1,Screed\n2025-12-31,1,Joinery").write() == """
    A, B,2
    2025-12-31,1,Screed
    2025-12-31,1,Joinery,done
    2025-12-31,2,Wiring
    2026-01-02,1,Paint

    """
  expect read(quay_lane).write() == "{quay_lane}\n"
}

test "a closed line may be as untidy as any other, and come anywhere" {
  lines = dock_street.lines()[1..]
  records = each(
    lines.reversed().join("\n"),
    (lines + lines).join("\r\n"),
    lines.join("\n").upper_ascii(),
    lines.join(",, ,\n\n").replace(",", " ,\t"),
  )
  expect read("Dock Street,4\n{records}").write() == "{dock_street}\n"
}

test "a closed line's date is checked, and nobody can have worked on it" {
  (added, line, fault) = each(
    ("2026-12-25,3,Wiring", 20, Fault.work_while_closed(17)),
    ("2026-12-26,closed", 20, Fault.weekend),
    ("2026-12-32,closed", 20, Fault.impossible_date),
    ("2026-12-29,2,closed", 20, Fault.unknown_trade),
    ("2026-12-29,closed,done", 20, Fault.malformed),
    ("2026-12-29,shut", 20, Fault.malformed),
    (",closed", 20, Fault.malformed),
    ("2026-12-30,closed", 19, Fault.work_while_closed(20)),
    ("2026-12-26,closed\n2026-12-30,closed\n2026-12-30,closed", 19, Fault.work_while_closed(21)),
  )
  expect refusal_of("{dock_street}\n{added}") == :bad_line(line, fault)
}

test "of any lines of work and closed lines, the first bad one is refused" (
  rows: List<(Few, Bool)>,
) {
  lines = rows.map(
    ((day, is_closed)) => "2025-09-0{day + 3},{if is_closed { "closed" } else { "1,Paint" }}"
  )
  first_bad =
    rows.find_where(((day, is_closed)) => day == 3 or (not is_closed and rows.has((day, true))))
  refusal = refusal_of("A,1\n{lines.join("\n")}")
  if first_bad is some(index) {
    expect refusal is some(:bad_line(line, _)) and line == index + 2
  } else {
    expect refusal == if rows.all(row => row.1) { Refusal.no_records } else { none }
  }
}

test "closed lines alone are no records" {
  expect refusal_of("Dock Street,4\n{dock_street.lines()[15..18].join("\n")}") == :no_records
}

test "closed days that are far outside the records move nothing, and are kept" {
  (first, last) = ("0000-01-03,closed", "9999-12-31,closed")
  (plain, found) = (read(dock_street), read("{dock_street}\n{last}\n{first}"))
  expect found.dates == plain.dates and found.logs == plain.logs
  expect found.write().lines() == ["Dock Street,4", first] + dock_street.lines()[1..] + [last]
}

// The work is on the Wednesdays of the second and third weeks.
type Weekday = Int where 0 <= it < 20

test "any closed days are saved once each, in date order, and open again" (days: List<Weekday>) {
  work = [7, 12].map(day => "{calendar.made_up.date(day)},1,Paint")
  closed =
    days.filter(day => day != 7 and day != 12).map(day => "{calendar.made_up.date(day)},closed")
  opened = read("A,1\n{(closed + work).join("\n")}")
  expect opened.write() == "A,1\n{Set.of(closed + work).keys().sorted().join("\n")}\n"
  expect read(opened.write()) == opened
}

// A replay that starts late has a later week 1 when it's opened again, so this goes by dates.
fn expect_same_when_reopened(saved: Records) {
  opened = read(saved.write())
  expect opened.name == saved.name
  before = progress.survey_to_latest_record(saved.logs)
  after = progress.survey_to_latest_record(opened.logs)
  skipped = saved.dates.day_of(opened.dates.date(0))
  expect before.rows == after.rows.map(row => List.filled(skipped, floors.Status.unbuilt) + row)
  expect Findings(before, tallies.whole(before)) == Findings(after, tallies.whole(after))
}

test "any site that's saved opens with the same statuses on the same dates" (number: Int) {
  expect_same_when_reopened(sites.numbered(number).records())
}

test "any replay that's saved opens with the same statuses on the same dates" (
  number: u8,
  crews: [CrewPlan; 6],
) {
  site = sites.numbered(number)
  expect_same_when_reopened(Site { ..site, plan: Plan { ..site.plan, crews } }.records())
}

test "the slowest replays aren't too long to open again" {
  site = sites.numbered(each(1..=40))
  var crews = [CrewPlan { start: plans.latest_start, days_per_floor: plans.slowest_pace }; 6]
  crews[0].start = 0
  expect refusal_of(Site { ..site, plan: Plan { ..site.plan, crews } }.records().write()) is none
}
