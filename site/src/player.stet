// The controls that move the cursor through the job's days.
import icons { Icon }
import ./cursor
import ./job

pub view Player() {
  <button class="primary small play" on.click={cursor.play_or_pause()}>
    if cursor.is_playing {
      <Icon name={icons.pause}/> "Pause"
    } else {
      <Icon name={icons.play}/> "Play"
    }
  </button>
  <input
    type="range"
    aria-label="Day"
    aria-valuetext={job.dates.day_name(cursor.resting_day)}
    min="0"
    max={cursor.last_day}
    style.--reach={F64(job.counted_days) / F64(job.chart_days)}
    value={cursor.resting_day}
    on.input={cursor.choose(value)}
  />
  <b class="date">{job.dates.day_name(cursor.day)}</b>
}
