// The job as the crews saw it: how their brushed days went, and their records for the cursor's day.
import ./brush
import ./calendar
import ./cursor
import ./job
import ./opened
import ./tallies { CrewTally }
import ./trades { Trade }
import ./words

pub view CrewDays() {
  live longest = brush.found.crews.map(crew => crew.total()).max() else 0

  <header>
    <h2>"Who was blocked"</h2>
    <ul class="key">
      <li><span class="swatch" data-cause="working"></span>"At work"</li>
      <li><span class="swatch" data-cause="blocked"></span>"Blocked"</li>
      <li><span class="swatch" data-cause="drying"></span>"Waiting on drying"</li>
      <li><span class="swatch" data-cause="away"></span>"Off site"</li>
    </ul>
  </header>
  <p class="muted">"Each crew's days on {words.region_name(brush.floors, brush.weeks)}."</p>
  <ul class="rows">
    for crew in brush.found.crews key crew.trade { <CrewBar crew={crew} longest={@longest}/> }
  </ul>
}

view CrewBar(crew: CrewTally, longest: Int) {
  <li class="crew" data-trade={crew.trade.name}>
    <span class="trade-name">{crew.trade.label}</span>
    <span class="bar">
      <span data-cause="working" style.width="{words.bar_width(crew.working, longest)}%"></span>
      <span data-cause="blocked" style.width="{words.bar_width(crew.blocked(), longest)}%"></span>
      <span
        data-cause="drying"
        style.width="{words.bar_width(crew.waiting_to_dry, longest)}%"
      ></span>
      <span data-cause="away" style.width="{words.bar_width(crew.away, longest)}%"></span>
    </span>
    <span class="summary">{words.crew_summary(crew, brush.is_whole)}</span>
  </li>
}

pub view DailyRecord() {
  <header>
    <h2>
      if opened.is_replay { "Replayed day" } else { "Daily record" }
    </h2>
  </header>
  <p class="muted">
    "{job.dates.day_name(cursor.day)}, in week {calendar.week_of(cursor.day) + 1}."
  </p>
  <ul class="rows">
    for trade in Trade.all {
      <li class="record" data-trade={trade.name}>
        <span class="trade-name">{trade.label}</span>
        <span>{words.crew_record(job.shown.crew_status(trade, cursor.day))}</span>
      </li>
    }
  </ul>
}
