// Gives working days their dates. Weekends aren't counted or drawn, so a week has five days.
import time
import zone
import ./floors { Day }
import ./regions { Span }

pub const days_in_week = 5

const first_monday = time.Date { year: 2026, month: 3, day: 2 }

fn date(day: Day) -> time.Date {
  first_monday.plus_days(week_of(day) * 7 + day % days_in_week) else panic("no job is that long")
}

pub fn week_of(day: Day) -> Size { day / days_in_week }

pub fn weeks_to_cover(day_count: Size) -> Size { day_count.ceil_div(days_in_week) }

pub fn days_of(weeks: Span) -> Span {
  Span { first: weeks.first * days_in_week, end: weeks.end * days_in_week }
}

// A replay can last over a year, so a date after the first year says which it's in.
pub fn day_name(day: Day) -> Text {
  name = zone.format("%a %-d %b", date(day).start_of_day())
  if date(day).year > first_monday.year { "{name} {date(day).year}" } else { name }
}

expect day_name(0) == "Mon 2 Mar" and day_name(4) == "Fri 6 Mar" and day_name(5) == "Mon 9 Mar"
expect day_name(22) == "Wed 1 Apr"
expect weeks_to_cover(10) == 2 and weeks_to_cover(11) == 3
expect days_of(Span.between(1, 2)) == Span { first: 5, end: 15 }
