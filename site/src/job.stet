// The site that's open, and the survey of its records.
import ./calendar
import ./findings { Findings }
import ./plans
import ./sites
import ./survey { Survey }
import ./tallies

pub var site_number = 1

pub live site = sites.numbered(@site_number)
pub live floor_count = @site.plan.floor_count

live logs = @site.plan.records()

pub live week_count = calendar.weeks_to_cover(plans.duration(@logs))
pub live day_count = @week_count * calendar.days_in_week
pub live shown = Survey(@logs, @day_count)
pub live spells = @shown.spells()
pub live overall = Findings(@shown, tallies.whole(@shown))

pub fn open(number: Int) { @site_number = number }

// These give a place on the chart as a percentage of its width or its height.
pub fn across(days: Int) -> F64 { 100.0 * F64(days) / F64(@day_count) }
pub fn up(floors: Int) -> F64 { 100.0 * F64(floors) / F64(@floor_count) }
