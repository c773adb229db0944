// The page's sentences and figures.
import ./crews { CrewStatus }
import ./findings { Holdup }
import ./omissions { Omission }
import ./pace { OwnDays, Standings }
import ./records { Fault, Refusal }
import ./regions { Place, Span }
import ./survey { Survey }
import ./tallies { CrewTally }
import ./trades { Trade }

// It's rounded to the nearest whole percent, and nothing out of nothing is 0%.
pub fn percent(part: Int, whole: Int) -> Text {
  if whole == 0 { "0%" } else { "{(200 * part + whole) / (2 * whole)}%" }
}

// The width of a bar, as a percentage of the longest that it could be.
pub fn bar_width(part: Int, whole: Int) -> F64 {
  if whole == 0 { 0.0 } else { 100.0 * F64(part) / F64(whole) }
}

pub fn listed(items: [Text]) -> Text {
  last = items.last() else return ""
  if items.size == 1 { last } else { "{items[..items.size - 1].join(", ")} and {last}" }
}

pub fn days(count: Int) -> Text { count.with_noun("day", "days") }
pub fn floor_days(count: Int) -> Text { count.with_noun("floor-day", "floor-days") }
pub fn crew_days(count: Int) -> Text { count.with_noun("crew-day", "crew-days") }

pub fn change_in_days(change: Int) -> Text {
  if change == 0 { return "as recorded" }
  "{if change < 0 { "−" } else { "+" }}{days(change.abs())}"
}

// As in "floor 3" or "weeks 2–5", counting from 1.
pub fn span_name(noun: Str, span: Span) -> Text {
  if span.size() == 1 { "{noun} {span.end}" } else { "{noun}s {span.first + 1}–{span.end}" }
}

pub fn region_name(floors: Span, weeks: Span) -> Text {
  "{span_name("floor", floors)}, {span_name("week", weeks)}"
}

pub fn trade_names(named: [Trade]) -> Text { listed(named.map(trade => "{trade.label}")) }

pub fn pace_verdict(standings: Standings) -> Text {
  if standings.is_too_early() { return "Too early to say who set the pace" }
  names = trade_names(standings.setters.map(crew => crew.trade))
  match standings.setters.size {
    0 => "No trade was slower than the rest"
    1 => "{names} set the pace"
    else => "{names} tied for setting the pace"
  }
}

pub fn pace_evidence(standings: Standings) -> Text {
  (setters, next) = (standings.setters, standings.next)
  if setters.is_empty() {
    return "Every crew spent {days(next[0].total())} at work or off site."
  }

  spent = if setters.size > 1 and setters.all(crew => crew.away == setters[0].away) {
    "Each spent {at_work_and_off_site(setters[0])}."
  } else {
    setters.map(crew => "The {crew.trade.crew} spent {at_work_and_off_site(crew)}.").join(" ")
  }

  names = trade_names(next.map(crew => crew.trade))
  if next.size == 1 {
    return "{spent} {names} is next, with {at_work_and_off_site(next[0])}."
  }

  "{spent} {names} are next, with {days(next[0].total())} each."
}

fn at_work_and_off_site(crew: OwnDays) -> Text {
  "{days(crew.working)} at work and {if crew.away == 0 { "none" } else { "{crew.away}" }} off site"
}

// While a job is under way, its trades have finished different floors, so their totals can't be
// compared.
pub fn pace_evidence_so_far(standings: Standings) -> Text {
  (setters, next, left_out) = (standings.setters, standings.next, standings.left_out)
  if next.is_empty() { return "No trade has finished any of these floors." }

  names = trade_names(next.map(crew => crew.trade))
  if standings.is_too_early() { return "Only {names} has finished any of these floors." }

  compared = if setters.is_empty() {
    "{names} each took {days_a_floor(next[0])} days a floor."
  } else {
    who = if setters.size == 1 { "The {setters[0].trade.crew}" } else { "Each" }
    "{who} took {days_a_floor(setters[0])} days a floor. {names} {is_or_are(next.size)} next, at {days_a_floor(next[0])}."
  }

  if left_out.is_empty() { return compared }
  "{compared} {trade_names(left_out)} {is_or_are(left_out.size)} left out, with no floor finished here."
}

// It's rounded to the nearest tenth.
fn days_a_floor(crew: OwnDays) -> Text {
  tenths = (20 * crew.total() + crew.finished_count) / (2 * crew.finished_count)
  "{tenths / 10}.{tenths % 10}"
}

fn is_or_are(count: Size) -> Str {
  if count == 1 { "is" } else { "are" }
}

pub fn holdup_verdict(waited_for: [Holdup]) -> Text {
  if waited_for.is_empty() { return "Nobody held anyone up" }
  "Most days were lost waiting for {trade_names(waited_for.map(holdup => holdup.trade))}"
}

pub fn holdup_evidence(holdup: Holdup) -> Text {
  crew = holdup.trade.crew
  waited = "Floors stood empty for {floor_days(holdup.floor_days)} waiting for the {crew}"
  lost = crew_days(holdup.crew_days)
  if holdup.days() == 0 { return "No day was lost waiting for the {crew}." }
  if holdup.crew_days == 0 { return "{waited}." }
  if holdup.floor_days == 0 { return "The trades behind the {crew} lost {lost}." }
  "{waited}, and the trades behind them lost {lost}."
}

pub fn floor_story(survey: Survey, place: Place) -> Text {
  match survey.floor_status(place.floor, place.day) {
    :unbuilt => "It wasn't built yet."
    :working(trade) => "The {trade.crew} were at work."
    :drying(trade) => "The {trade.name} was drying, which isn't waste."
    :unfinished(trade) =>
      "The {trade.crew} had left it unfinished, and {whereabouts(survey, trade, place)}."
    :ready(trade) => "It was ready for the {trade.crew}, who {whereabouts(survey, trade, place)}."
    :closed => "The site was closed, which is put down to no trade."
    :done => "It was finished."
  }
}

fn whereabouts(survey: Survey, trade: Trade, place: Place) -> Text {
  match survey.crew_status(trade, place.day) {
    :working(floor) => "were on floor {floor + 1}"
    :not_started => "hadn't started on site"
    :away(_) => "were off site"
    else => panic("a crew with a floor open to it is neither waiting nor finished")
  }
}

pub fn crew_record(status: CrewStatus) -> Text {
  match status {
    :not_started => "Not started on site"
    :working(floor) => "At work on floor {floor + 1}"
    :away(floor) => "Off site, with floor {floor + 1} waiting"
    :blocked(floor, holder) => "Kept off floor {floor + 1} by the {holder.crew}"
    :waiting_to_dry(floor) => "Waiting for floor {floor + 1} to dry"
    :closed => "Site closed"
    :finished => "Finished"
  }
}

pub fn crew_summary(crew: CrewTally, is_whole_job: Bool) -> Text {
  if crew.total() == 0 { return "No days here." }
  if crew.total() == crew.working {
    return "Worked {days(crew.working)}, and {if is_whole_job { "never stopped" } else { "lost none here" }}."
  }

  var stops = List<(Int, Text)>()
  for index, count in crew.blocked_by {
    stops.push((count, "blocked by the {Trade.all[index].crew}"))
  }

  stops.push((crew.waiting_to_dry, "waiting on drying"))
  stops.push((crew.away, "off site"))
  stops.retain(stop => stop.0 > 0)

  var spent = stops.map(((count, how)) => "{count} {how}")
  if crew.working > 0 {
    return "Worked {days(crew.working)}, and spent {listed(spent)}."
  }

  // Only the sentence's first figure says that these are days.
  spent[0] = "{days(stops[0].0)} {stops[0].1}"
  "Did no work here, and spent {listed(spent)}."
}

pub fn missing_done(first: Omission, more: Size) -> Text {
  said = "Floor {first.floor + 1} has no “done” for {first.trade.label}, though a later trade has one. The findings may be wrong until it's added."
  if more == 0 { said } else { "{said} There {is_or_are(more)} {more} more like it." }
}

pub fn refusal(why: Refusal) -> Text {
  match why {
    :bad_line(line, fault) => "Line {line} {fault_in_line(fault)}."
    :no_records => "There are no records here. After the site's name and floors, give a line for each day's work."
    :too_long(weeks, earliest, latest) => "These records are too long. From the date on line {earliest} to the one on line {latest} is {weeks.with_commas()} weeks, and the most is {records.most_weeks}."
  }
}

fn fault_in_line(fault: Fault) -> Text {
  match fault {
    :malformed_heading => "should be the site's name and its floors, as in “Elm Wharf,4”"
    :impossible_tower => "should give the tower from 1 to {records.most_floors} floors"
    :malformed => "should be “date,floor,trade” or “date,floor,trade,done”, or else “date,closed”"
    :unknown_trade => "has an unknown trade. The trades are {trade_names(Trade.all)}"
    :outside_tower(count) =>
      "has a floor outside the tower, which has {count.with_noun("floor", "floors")}"
    :impossible_date => "has an impossible date. Write the year, month and day, as in 2026-09-07"
    :weekend => "is dated on a weekend, and only Monday to Friday are counted"
    :after_done(line) => "is dated after that trade was done on that floor, on line {line}"
    :work_while_closed(line) => "records work on a day that line {line} marks as closed"
  }
}
