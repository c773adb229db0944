// It's checked against a walk through the calendar, for far longer than any replay lasts.
test "a date gives its year just if that's after 2026" {
  var today = time.Date { year: 2026, month: 3, day: 2 }
  for day in 0..1000 {
    parts = day_name(day).split(' ').list()
    expect parts[1] == "{today.day}"
    expect parts[3..].join(" ") == if today.year == 2026 { "" } else { "{today.year}" }
    today =
      today.plus_days(if parts[0] == "Fri" { 3 } else { 1 }) else panic("it's only four years")
  }
}
