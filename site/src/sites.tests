import ./progress

expect numbered(1).name == "Harbor Point" and numbered(3).name == "Linden Court"

test "any number makes up a tower that gets finished" (number: Int) {
  logs = numbered(number).plan.records()
  expect logs.size >= 10
  expect logs.all(log => log.status_if_site_open(progress.days_to_latest_record(logs)) == :done)
}
