// It's checked against a walk through the calendar, for far longer than any job lasts.
test "each working day has its date, with the year unless that's 2026" {
  var today = time.Date { year: 2024, month: 12, day: 30 }
  dates = Calendar.from_week_of(time.Date { year: 2025, month: 1, day: each(1, 2, 3) })
  for day in 0..1500 {
    expect dates.date(day) == today and dates.day_of(today) == day
    parts = dates.day_name(day).split(' ').list()
    expect parts[1] == "{today.day}"
    expect parts[3..].join(" ") == if today.year == 2026 { "" } else { "{today.year}" }
    today = today.plus_days(if parts[0] == "Fri" { 3 } else { 1 }) else panic("it's only six years")
  }
}
