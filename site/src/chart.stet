// Lays out the plot with its axes and its key.
import ./causes { Cause }
import ./job
import ./plot { Plot }

pub view Chart() {
  <div class="chart">
    <ul class="key" aria-label="Shading">
      for cause in causes.idle {
        <li><span class="swatch" data-cause={cause.name}></span>{cause.label}</li>
      }
    </ul>
    <Plot/>
    <WeekNumbers/>
  </div>
}

view WeekNumbers() {
  live step = job.week_count.ceil_div(12)

  <div class="week-numbers" aria-hidden="true">
    for week in 0..job.week_count {
      <span>
        if week % @step == 0 { "{week + 1}" }
      </span>
    }
  </div>
}
