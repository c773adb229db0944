// The middle of the chart, where each trade's line climbs over the shaded days of the floors.
import ./brush
import ./causes
import ./job
import ./lines
import ./surface { Surface }
import ./survey { Spell }
import ./trades { Trade }

pub view Plot() {
  <div class="plot" style.--floors={job.floor_count} style.--weeks={job.week_count}>
    for i, spell in job.spells key i { <Shading spell={spell}/> }
    <svg
      class="lines"
      viewBox="0 -{job.floor_count} {job.day_count} {job.floor_count}"
      preserveAspectRatio="none"
      role="img"
      aria-label="Each trade's climb through the floors, week by week"
    >
      for trade in Trade.all { <Line spells={job.spells} trade={trade}/> }
    </svg>
    for trade in Trade.all { <LineLabel trade={trade}/> }
    if not brush.is_whole { <BrushFrame/> }
    <Surface axes={:both}/>
  </div>
}

view BrushFrame() {
  <div class="veil">
    <div
      class="brush"
      style.left="{job.across(brush.region.days.first)}%"
      style.width="{job.across(brush.region.days.size())}%"
      style.bottom="{job.up(brush.floors.first)}%"
      style.height="{job.up(brush.floors.size())}%"
    ></div>
  </div>
}

view Shading(spell: Spell) {
  if causes.cause_of(spell.status) is some(cause) {
    <div
      class="spell"
      data-cause={cause.name}
      data-trade={spell.status.trade()?.name}
      style.left="{job.across(spell.first_day)}%"
      style.width="{job.across(spell.days)}%"
      style.bottom="{job.up(spell.floor)}%"
    ></div>
  }
}

view Line(spells: List<Spell>, trade: Trade) {
  live strokes = lines.climb(spells, trade)

  <g data-trade={trade.name}>
    <path class="break" d={lines.path(lines.breaks(@strokes))}/>
    <path class="climb" d={lines.path(@strokes)}/>
  </g>
}

view LineLabel(trade: Trade) {
  live highest = lines.climb(job.spells, trade).max_by(stroke => stroke.to.height)

  if @highest is some(stroke) {
    <span class="line-label" data-trade={trade.name} style.left="{job.across(stroke.to.day)}%">
      {trade.label}
    </span>
  }
}
