// The middle of the chart, where each trade's line climbs over the shaded days of the floors.
import ./brush
import ./causes
import ./cursor
import ./job
import ./line_labels { LineLabels }
import ./lines
import ./opened
import ./regions { Place }
import ./spotlight
import ./surface { Surface }
import ./survey { Spell }
import ./trades { Trade }
import ./words

pub view Plot() {
  <div class="plot" style.--weeks={job.chart_weeks}>
    for i, spell in job.spells key i { <Shading spell={spell}/> }
    <svg
      class="lines"
      viewBox="0 -{job.floor_count} {job.chart_days} {job.floor_count}"
      preserveAspectRatio="none"
      role="img"
      aria-label="Each trade's climb through the floors, week by week"
    >
      if opened.is_replay { <RecordedLines/> }
      for trade in Trade.all { <Line trade={trade}/> }
    </svg>
    <LineLabels/>
    if not brush.is_whole { <BrushFrame/> }
    <DayCursor/>
    if cursor.pointed is some(place) and not brush.is_dragging { <Readout place={place}/> }
    <Surface axes={:both}/>
  </div>
}

view DayCursor() {
  if cursor.is_playing {
    <div class="future" style.left="{job.across(cursor.day + 1)}%"></div>
  }
  <div
    class="day-cursor"
    style.left="{job.across(cursor.day)}%"
    style.width="{job.across(1)}%"
  ></div>
}

// It opens toward the middle of the plot, where there's room for it.
view Readout(place: Place) {
  <div
    class="pointed"
    style.left="{job.across(place.day)}%"
    style.width="{job.across(1)}%"
    style.bottom="{job.up(place.floor)}%"
  >
    <p class="readout" class.leftward={place.day > job.chart_days / 2}>
      <b>"Floor {place.floor + 1} · {job.dates.day_name(place.day)} "</b>
      {words.floor_story(job.shown, place)}
    </p>
  </div>
}

view BrushFrame() {
  <div class="veil">
    <div
      class="brush"
      style.left="{job.across(brush.region.days.first)}%"
      style.width="{job.across(brush.region.days.size())}%"
      style.bottom="{job.up(brush.floors.first)}%"
      style.height="{job.up(brush.floors.size())}%"
    ></div>
  </div>
}

view Shading(spell: Spell) {
  if causes.cause_of(spell.status) is some(cause) {
    <div
      class="spell"
      class.dim={spotlight.dims(spell.status)}
      data-cause={cause.name}
      data-trade={spell.status.trade()?.name}
      style.left="{job.across(spell.first_day)}%"
      style.width="{job.across(spell.days)}%"
      style.bottom="{job.up(spell.floor)}%"
    ></div>
  }
}

view Line(trade: Trade) {
  live strokes = lines.climb(job.shown.logs, trade)

  <g data-trade={trade.name} class.dim={spotlight.dims_line(trade)}>
    <path class="break" d={lines.path(lines.breaks(@strokes))}/>
    <path class="climb" d={lines.path(@strokes)}/>
  </g>
}

view RecordedLines() {
  logs = opened.logs_without_replay else return

  for trade in Trade.all {
    <path class="recorded" data-trade={trade.name} d={lines.path(lines.climb(logs, trade))}/>
  }
}
