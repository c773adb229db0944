// The site that's open, and the survey of its records or of a replay with changed crews. The
// foreman's own records stand in for the made-up site while they're chosen.
import ./calendar
import ./causes { Cause }
import ./findings { Findings }
import ./my_records
import ./omissions
import ./plans { CrewPlan, Plan }
import ./progress
import ./regions { Region, Span }
import ./sites { Site }
import ./survey { Survey }
import ./tallies
import ./trades { Trade }

pub var site_number = 1
pub var is_mine = false
var changed_plan: Plan? = none

pub live site = sites.numbered(@site_number)
pub live plan = @changed_plan else @site.plan
pub live is_replay = @plan != @site.plan

live recorded_logs = @site.plan.records()
pub live recorded = Survey(@recorded_logs, plans.duration(@recorded_logs))
pub live recorded_overall = Findings(@recorded, tallies.whole(@recorded))

live own_records = if @is_mine { my_records.kept } else { none }
pub live needs_records = @is_mine and @own_records is none

pub live records = @own_records else Site { ..@site, plan: @plan }.records()
pub live dates = @records.dates
live logs = @records.logs
pub live floor_count = @logs.size
pub live floors_done = progress.floors_done(@logs)
pub live is_under_way = @floors_done < @floor_count
pub live missing_dones = omissions.find(@logs)
pub live duration = plans.duration(@logs)

// The chart never shrinks below the records, so that a quicker replay is seen to end sooner.
pub live week_count =
  calendar.weeks_to_cover(if @is_replay { max(@duration, @recorded.day_count) } else { @duration })

pub live day_count = @week_count * calendar.days_in_week
pub live shown = progress.survey_so_far(@logs, @day_count, closed: @records.closed_days())
pub live spells = @shown.spells()
pub live overall = Findings(@shown, tallies.whole(@shown))

// The fifth cause is only shown for a site that has a closed day in its count.
pub live has_closed_days = not @shown.closed.is_empty()
pub live shown_causes = Cause.all.filter(cause => cause != :closed or @has_closed_days)
pub live idle_causes = @shown_causes.filter(cause => cause != :working)

pub fn open(number: Int) {
  (@site_number, @is_mine, @changed_plan) = (number, false, none)
}

pub fn open_mine() { (@is_mine, @changed_plan) = (true, none) }

pub fn is_open(number: Int) -> Bool { not @is_mine and @site_number == number }

pub fn change_crew(trade: Trade, crew: CrewPlan) { @changed_plan = @plan.with_crew(trade, crew) }

pub fn change_crews(crews: [CrewPlan; 6]) { @changed_plan = Plan { ..@plan, crews } }

pub fn keep_one_beat() { @changed_plan = @plan.on_one_beat() }

pub fn end_replay() { @changed_plan = none }

// The chart has whole weeks, but the count may end partway through the last.
pub fn region_of(floors: Span, weeks: Span) -> Region {
  Region { floors, days: calendar.days_of(weeks).before(@shown.day_count) }
}

// These give a place on the chart as a percentage of its width or its height.
pub fn across(days: Int) -> F64 { 100.0 * F64(days) / F64(@day_count) }
pub fn up(floors: Int) -> F64 { 100.0 * F64(floors) / F64(@floor_count) }
