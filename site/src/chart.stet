// Lays out the plot with its axes and its key.
import ./causes
import ./job
import ./player { Player }
import ./plot { Plot }
import ./scope { Scope }
import ./tower { Tower }

pub view Chart() {
  <div class="chart-heading">
    <ul class="key" aria-label="Shading">
      for cause in causes.idle {
        <li><span class="swatch" data-cause={cause.name}></span>{cause.label}</li>
      }
    </ul>
    <small>"Drag across the chart to brush floors and weeks."</small>
  </div>
  <div class="chart">
    <Tower/>
    <Plot/>
    <WeekNumbers/>
    <Player/>
  </div>
  <Scope/>
}

view WeekNumbers() {
  live step = job.week_count.ceil_div(12)

  <div class="week-numbers" aria-hidden="true">
    for week in 0..job.week_count {
      <span>
        if week % @step == 0 { "{week + 1}" }
      </span>
    }
  </div>
}
