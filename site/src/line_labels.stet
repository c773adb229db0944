// The trades' names along the top of the plot. Each has a stem from the end of its line, since it
// may have had to make room for another.
import browser
import ./job
import ./lines
import ./trades { Trade }

pub view LineLabels() {
  var width: Size = 0
  var gap: Size = 0

  live named = Trade.all.filter_map(trade => (trade, (try lines.tip(job.shown.logs, trade)).day))
  live roof_days = @named.map(it => it.1)
  live ends = @roof_days.map(day => day * @width / job.day_count)
  live places = lines.spread(@ends, @gap, @width)

  // The gap between names is the strip's height, so that it grows with the size of the text.
  fn measure(strip: HTMLElement) {
    ResizeObserver(_ => (@width, @gap) = (strip.client_width, strip.client_height)).observe(strip)
  }

  <div class="line-labels" on.mount={measure(element)}>
    for index, (trade, _) in @named key trade {
      <LineLabel trade={trade} day={@roof_days[index]} shift={@places[index] - @ends[index]}/>
    }
  </div>
}

view LineLabel(trade: Trade, day: Int, shift: Int) {
  <svg class="stem" data-trade={trade.name} style.left="{job.across(day)}%" aria-hidden="true">
    <line x1="0" y1="100%" x2={shift} y2="0"/>
  </svg>
  <span
    class="line-label"
    data-trade={trade.name}
    style.left="{job.across(day)}%"
    style.margin-left="{shift}px"
  >
    {trade.label}
  </span>
}
