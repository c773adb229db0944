// The trades' names. Those of lines that have reached the roof stand along the top of the plot, and
// the rest are beside where their lines stop. Each has a stem from the end of its line, since it
// may have had to make room for another.
import browser
import ./job
import ./lines { Point }
import ./trades { Trade }

data Tip { key trade: Trade, at: Point }

pub view LineLabels() {
  var width: Size = 0
  var gap: Size = 0

  live tips = Trade.all.filter_map(trade => Tip { trade, at: try lines.tip(job.shown.logs, trade) })
  live roof = F64(job.floor_count)
  live at_roof = @tips.filter(tip => tip.at.height == @roof).sorted_by(tip => tip.at.day)
  live ends = @at_roof.map(tip => tip.at.day * @width / job.chart_days)
  live places = lines.spread(@ends, @gap, @width)

  // The gap between names is the strip's height, so that it grows with the size of the text.
  fn measure(strip: HTMLElement) {
    ResizeObserver(_ => (@width, @gap) = (strip.client_width, strip.client_height)).observe(strip)
  }

  <div class="line-labels" on.mount={measure(element)}>
    for index, tip in @at_roof {
      <LineLabel trade={tip.trade} day={tip.at.day} shift={@places[index] - @ends[index]}/>
    }
  </div>
  <TipLabels tips={@tips.filter(tip => tip.at.height < @roof)} gap={@gap}/>
}

view LineLabel(trade: Trade, day: Int, shift: Int) {
  <svg class="stem" data-trade={trade.name} style.left="{job.across(day)}%" aria-hidden="true">
    <line x1="0" y1="100%" x2={shift} y2="0"/>
  </svg>
  <span
    class="line-label"
    data-trade={trade.name}
    style.left="{job.across(day)}%"
    style.margin-left="{shift}px"
  >
    {trade.label}
  </span>
}

// Many lines stop on the same day, so these names are spread upward, where those above are
// sideways.
view TipLabels(tips: List<Tip>, gap: Size) {
  var height: Size = 0

  live rising = tips.sorted_by(tip => tip.at.height)
  live ends = @rising.map(tip => (share_of_tower(tip) * F64(@height)).to_int_clamped(0, @height))
  live places = lines.spread(@ends, gap, max(@height - gap / 2, 0))

  fn measure(sheet: HTMLElement) {
    ResizeObserver(_ => @height = sheet.client_height).observe(sheet)
  }

  <div class="tip-labels" on.mount={measure(element)}>
    for index, tip in @rising {
      <TipLabel tip={tip} rise={@places[index] - @ends[index]}/>
    }
  </div>
}

fn share_of_tower(tip: Tip) -> F64 { tip.at.height / F64(job.floor_count) }

// It's on the side that's toward the middle of the plot, where there's room for it.
view TipLabel(tip: Tip, rise: Int) {
  live is_leftward = tip.at.day > job.chart_days / 2

  <div
    class="tip"
    data-trade={tip.trade.name}
    style.left="{job.across(tip.at.day)}%"
    style.bottom="{100.0 * share_of_tower(tip)}%"
  >
    <svg aria-hidden="true">
      <line x1="0" y1="0" x2={if @is_leftward { -10 } else { 10 }} y2={-rise}/><circle r="3.5"/>
    </svg>
    <span class="tip-label" class.leftward={@is_leftward} style.bottom="{rise}px">
      {tip.trade.label}
    </span>
  </div>
}
