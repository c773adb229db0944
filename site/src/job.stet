// The survey of whichever records are open, and the size of the chart that shows it.
import ./calendar
import ./causes { Cause }
import ./findings { Findings }
import ./omissions
import ./opened
import ./progress
import ./records { Records }
import ./regions { Region, Span }
import ./tallies

// While the form is asking for the first records, the job has no floors or days, and isn't drawn.
const no_records = Records { name: "", dates: calendar.made_up, logs: [] }

pub live records = opened.records else no_records
pub live dates = @records.dates
live logs = @records.logs
pub live floor_count = @logs.size
pub live floors_done = progress.floors_done(@logs)
pub live is_under_way = @floors_done < @floor_count
pub live missing_dones = omissions.find(@logs)

// The job has three lengths, and each is at least as long as the one before. The first is the days
// from week 1's Monday to the latest record, which in a replay is the replay's.
pub live days_to_latest_record = progress.days_to_latest_record(@logs)

// The days that have a status. There are more only where a finished tower stands to the chart's
// end.
pub live counted_days = @shown.day_count

// The chart's width, which is whole weeks.
pub live chart_days = @chart_weeks * calendar.days_in_week

// The chart never shrinks below the records, so that a quicker replay is seen to end sooner.
pub live chart_weeks = if opened.is_replay and opened.days_without_replay is some(days) {
  calendar.weeks_to_cover(max(@days_to_latest_record, days))
} else {
  calendar.weeks_to_cover(@days_to_latest_record)
}

pub live shown = progress.survey_so_far(@logs, @chart_days, closed: @records.closed_days())
pub live spells = @shown.spells()
pub live overall = Findings(@shown, tallies.whole(@shown))

// The fifth cause is only shown for a site that has a closed day in its count.
pub live has_closed_days = not @shown.closed.is_empty()
pub live shown_causes = Cause.all.filter(cause => cause != :closed or @has_closed_days)
pub live idle_causes = @shown_causes.filter(cause => cause != :working)

// The chart has whole weeks, but the count may end partway through the last.
pub fn region_of(floors: Span, weeks: Span) -> Region {
  Region { floors, days: calendar.days_of(weeks).before(@counted_days) }
}

// These give a place on the chart as a percentage of its width or its height.
pub fn across(days: Int) -> F64 { 100.0 * F64(days) / F64(@chart_days) }
pub fn up(floors: Int) -> F64 { 100.0 * F64(floors) / F64(@floor_count) }
