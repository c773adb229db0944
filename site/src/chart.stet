// Lays out the plot with its axes and its key.
import ./job
import ./margins { FloorBars, WeekBars }
import ./player { Player }
import ./plot { Plot }
import ./scope { Scope }
import ./tower { Tower }

pub view Chart() {
  <div class="chart-heading">
    <ul class="key" aria-label="Shading">
      for cause in job.idle_causes {
        <li><span class="swatch" data-cause={cause.name}></span>{cause.label}</li>
      }
    </ul>
    <small>"Drag across the chart to brush floors and weeks."</small>
  </div>
  <div class="chart" style.--floors={job.floor_count}>
    <Tower/>
    <Plot/>
    <FloorBars/>
    <WeekBars/>
    <Player/>
  </div>
  <Scope/>
}
