// The brushed floors and weeks, and the findings for them.
import ./choices { Axes, Choice, Drag }
import ./findings { Findings }
import ./job
import ./opened
import ./pace { Standings }
import ./regions { Place }

var settled = Choice {}

// A drag is shown as it goes, and only replaces the settled choice when it's let go.
var drag: Drag? = none

live choice = if @drag is some(drag) { @settled.after(drag) } else { @settled }

pub live floors = choices.fitted(@choice.floors, job.floor_count)
pub live weeks = choices.fitted(@choice.weeks, job.chart_weeks)
pub live is_whole = @floors.size() == job.floor_count and @weeks.size() == job.chart_weeks
pub live is_dragging = @drag is not none
pub live region = job.region_of(@floors, @weeks)
pub live found = Findings(job.shown, @region)
pub live standings = Standings(job.shown, @floors)

// With no records there's no chart to fit a link's brush to, so it waits for another tab to keep
// some.
pub live is_waiting = opened.needs_records and @settled != Choice {}

fn as_shown(choice: Choice) -> Choice {
  if opened.needs_records { return choice }
  Choice {
    floors: choices.unless_all(choice.floors, job.floor_count),
    weeks: choices.unless_all(choice.weeks, job.chart_weeks),
  }
}

// A replay or another tab's records can shrink the chart, and the brush goes on from what's left.
task keep_to_chart {
  restart on job.floor_count, job.chart_weeks

  @settled = as_shown(@settled)
}

pub fn choose(choice: Choice) { (@drag, @settled) = (none, as_shown(choice)) }

pub fn clear() { choose(Choice {}) }

pub fn choose_floors(span: regions.Span) { choose(Choice { ..@settled, floors: span }) }

pub fn choose_weeks(span: regions.Span) { choose(Choice { ..@settled, weeks: span }) }

pub fn click(axes: Axes, place: Place) { choose(@settled.after_click(axes, place)) }

pub fn move_drag(moved: Drag) { @drag = moved }

pub fn finish_drag() { choose(@choice) }

pub fn cancel_drag() { @drag = none }
