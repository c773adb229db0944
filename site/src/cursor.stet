// The day that the tower shows, which can be pointed at, set with a slider or played through.
import ./floors { Day }
import ./job
import ./opened
import ./regions { Place }
import ./tallies

const time_per_day = 120ms

var chosen_day: Day? = none
var pointer: Place? = none
pub var is_playing = false

pub live last_day = job.counted_days - 1

// Until a day is chosen, it's the latest of a job that's under way. In one that's over, it's the
// middle, when there's the most to see.
live opening_day = if job.is_under_way { @last_day } else { job.chart_days / 2 }
pub live resting_day: Day = min(@chosen_day else @opening_day, @last_day)

live whole_chart = tallies.whole(job.shown)

// A replay or another site can shrink the chart from under a pointer that hasn't moved.
pub live pointed = if @pointer is some(place) and @whole_chart.has(place) and not @is_playing {
  @pointer
} else {
  none
}

pub live day: Day = @pointed?.day else @resting_day

// What a shrinking chart has cut off doesn't come back if it grows again.
task keep_to_chart {
  run while not opened.needs_records
  restart on @whole_chart

  if @chosen_day is not none { @chosen_day = @resting_day }
  @pointer = @pointed
}

pub fn point_at(place: Place?) { @pointer = place }

pub fn choose(day: Day) { (@chosen_day, @pointer, @is_playing) = (day, none, false) }

pub fn reset() { (@chosen_day, @pointer, @is_playing) = (none, none, false) }

pub fn play_or_pause() {
  if not @is_playing and (@chosen_day is none or @resting_day == @last_day) { @chosen_day = 0 }
  (@pointer, @is_playing) = (none, not @is_playing)
}

task play {
  run while @is_playing and not opened.needs_records

  while @resting_day < @last_day {
    await sleep(time_per_day)
    @chosen_day = @resting_day + 1
  }

  @is_playing = false
}
