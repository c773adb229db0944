// The panel beside the chart, which says who set the pace, who held others back, and why floors
// stood empty.
import ./brush
import ./findings { Holdup }
import ./job
import ./spotlight
import ./tallies { FloorTally }
import ./words

pub view Verdict() {
  <div class="verdict">
    <WhoSetThePace/>
    <WhoHeldOthersBack/>
    <Holdups holdups={brush.found.holdups}/>
    <Causes tally={brush.found.floors}/>
  </div>
}

view WhoSetThePace() {
  live setters = brush.standings.setters

  <div class="finding pace" role="status">
    <h3>"{words.span_name("floor", brush.floors)}, all weeks"</h3>
    <h2 data-trade={if @setters.size == 1 { @setters[0].trade.name }}>
      {words.pace_verdict(brush.standings)}
    </h2>
    if job.is_under_way {
      <p>{words.pace_evidence_so_far(brush.standings)}</p>
    } else {
      <p>{words.pace_evidence(brush.standings)}</p>
    }
  </div>
}

view WhoHeldOthersBack() {
  live waited_for = findings.most_waited_for(brush.found.holdups)

  <div class="finding held-back" role="status">
    <h3>{words.region_name(brush.floors, brush.weeks)}</h3>
    <h2 data-trade={if @waited_for.size == 1 { @waited_for[0].trade.name }}>
      {words.holdup_verdict(@waited_for)}
    </h2>
    for holdup in @waited_for key holdup.trade { <p>{words.holdup_evidence(holdup)}</p> }
    if brush.found.floors.total() == 0 {
      <p>"None of these floors was under way in these weeks."</p>
    } else if @waited_for.is_empty() and brush.found.floors.closed > 0 {
      <p>"The only days lost here were those when the site was closed."</p>
    } else if @waited_for.is_empty() {
      <p>"Every day here was spent working or drying."</p>
    }
  </div>
}

view Holdups(holdups: List<Holdup>) {
  live longest = holdups.map(holdup => holdup.days()).max() else 0

  <div class="holdups">
    <h3>"Days lost waiting for each trade"</h3>
    for holdup in holdups key holdup.trade { <HoldupBar holdup={holdup} longest={@longest}/> }
    <ul class="key">
      <li><span class="swatch floor-days"></span>"Empty floors"</li>
      <li><span class="swatch" data-cause="blocked"></span>"Crews blocked behind it"</li>
    </ul>
  </div>
}

view HoldupBar(holdup: Holdup, longest: Int) {
  <button
    class="plain holdup"
    data-trade={holdup.trade.name}
    data-tip="{words.holdup_evidence(holdup)} Click to pick them out on the chart."
    aria-pressed={spotlight.trade == holdup.trade}
    on.click={spotlight.toggle(holdup.trade)}
  >
    <span class="trade-name">{holdup.trade.label}</span>
    <span class="bar">
      <span class="floor-days" style.width="{words.bar_width(holdup.floor_days, longest)}%"></span>
      <span data-cause="blocked" style.width="{words.bar_width(holdup.crew_days, longest)}%"></span>
    </span>
    <span class="number">" {holdup.floor_days}" <small>" + {holdup.crew_days}"</small></span>
  </button>
}

view Causes(tally: FloorTally) {
  <div class="causes">
    <h3>"Where {words.floor_days(tally.total())} went"</h3>
    <div class="bar">
      for cause in job.shown_causes {
        <span
          data-cause={cause.name}
          style.width="{words.bar_width(cause.days_in(tally), tally.total())}%"
        ></span>
      }
    </div>
    for cause in job.shown_causes {
      <div class="cause">
        <span class="swatch" data-cause={cause.name}></span>
        <span>{cause.label} <small>" {cause.meaning}"</small></span>
        <b class="number">" {cause.days_in(tally).with_commas()}"</b>
        <small class="number">" {words.percent(cause.days_in(tally), tally.total())}"</small>
      </div>
    }
    <p class="waste">
      "Wasted, leaving out drying: " <b>{words.floor_days(tally.wasted())}</b>
    </p>
  </div>
}
