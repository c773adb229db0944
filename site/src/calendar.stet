// Gives working days their dates. Weekends aren't counted or drawn, so a week has five days.
import time
import zone
import ./floors { Day }
import ./regions { Span }

pub const days_in_week = 5

const usual_year = 2026

// Day 0 is the Monday of a job's first week.
pub type Calendar { first_monday: time.Date }

pub const made_up = Calendar { first_monday: time.Date { year: usual_year, month: 3, day: 2 } }

pub fn Calendar.from_week_of(date: time.Date) -> Calendar {
  Calendar { first_monday: date.monday() }
}

pub fn is_weekend(date: time.Date) -> Bool { date.weekday() > days_in_week }

pub fn Calendar.date(self, day: Day) -> time.Date {
  @first_monday.plus_days(week_of(day) * 7 + day % days_in_week) else panic("no job is that long")
}

pub fn Calendar.day_of(self, date: time.Date) -> Day {
  require @first_monday <= date and not is_weekend(date)

  elapsed = time.days_between(@first_monday, date)
  elapsed / 7 * days_in_week + elapsed % 7
}

pub fn week_of(day: Day) -> Size { day / days_in_week }

pub fn weeks_to_cover(day_count: Size) -> Size { day_count.ceil_div(days_in_week) }

pub fn days_of(weeks: Span) -> Span {
  Span { first: weeks.first * days_in_week, end: weeks.end * days_in_week }
}

pub fn Calendar.day_name(self, day: Day) -> Text {
  date = @date(day)
  name = zone.format("%a %-d %b", date.start_of_day())
  if date.year == usual_year { name } else { "{name} {date.year}" }
}

expect [0, 4, 5, 22].map(day => made_up.day_name(day))
  == ["Mon 2 Mar", "Fri 6 Mar", "Mon 9 Mar", "Wed 1 Apr"]

expect weeks_to_cover(10) == 2 and weeks_to_cover(11) == 3
expect days_of(Span.between(1, 2)) == Span { first: 5, end: 15 }
