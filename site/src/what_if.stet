// Replays the job with crews that work at another pace or start on another day.
import ./findings { Findings }
import ./job
import ./opened { MadeUp }
import ./plans { CrewPlan }
import ./trades { Trade }
import ./words

pub view WhatIf() {
  match opened.source {
    :made_up(made_up) => <Replay made_up={made_up}/>
    :mine => <p class="what-if">
      "Replays need a made-up site. Records say what each crew did, and not what it would have done at another pace or start."
    </p>
  }
}

view Replay(made_up: MadeUp) {
  plan = made_up.plan

  <div class="what-if">
    <p>"Change a crew, and the whole job is replayed with the same mishaps."</p>
    <div>
      for trade in Trade.all {
        <CrewSliders
          trade={trade}
          crew={plan.crew(trade)}
          recorded={made_up.site.plan.crew(trade)}
        />
      }
    </div>
    <div class="row">
      <button
        class="small"
        data-tip="Sizes every crew to match the concreters' pace, and starts each as soon as it can."
        disabled={plan == plan.on_one_beat()}
        on.click={opened.keep_one_beat()}
      >
        "Put all on one beat"
      </button>
    </div>
    <Outcomes/>
  </div>
}

view CrewSliders(trade: Trade, crew: CrewPlan, recorded: CrewPlan) {
  <div class="crew-sliders" data-trade={trade.name}>
    <span class="trade-name">{trade.label}</span>
    <label class.changed={crew.days_per_floor != recorded.days_per_floor}>
      "{words.days(crew.days_per_floor)} a floor"
      <input
        type="range"
        aria-label="{trade.label}, days a floor"
        min="1"
        max={plans.slowest_pace}
        value={crew.days_per_floor}
        on.input={opened.change_crew(trade, CrewPlan { ..crew, days_per_floor: value })}
      />
    </label>
    <label class.changed={crew.start != recorded.start}>
      "From {job.dates.day_name(crew.start)}"
      <input
        type="range"
        aria-label="{trade.label}, earliest start"
        aria-valuetext={job.dates.day_name(crew.start)}
        min="0"
        max={plans.latest_start}
        value={crew.start}
        on.input={opened.change_crew(trade, CrewPlan { ..crew, start: value })}
      />
    </label>
  </div>
}

fn blocked_days(found: Findings) -> Int { found.crews.sum(crew => crew.blocked()) }

view Outcomes() {
  days_without_replay = opened.days_without_replay else return
  without_replay = opened.findings_without_replay else return

  <dl class="outcomes" aria-live="polite">
    <Outcome
      label="Last day's work"
      figure={job.dates.day_name(job.days_to_latest_record - 1)}
      change={job.days_to_latest_record - days_without_replay}
    />
    <Outcome
      label="Floor-days wasted"
      figure={job.overall.floors.wasted().with_commas()}
      change={job.overall.floors.wasted() - without_replay.floors.wasted()}
    />
    <Outcome
      label="Crew-days blocked"
      figure={blocked_days(job.overall).with_commas()}
      change={blocked_days(job.overall) - blocked_days(without_replay)}
    />
  </dl>
}

view Outcome(label: Str, figure: Str, change: Int) {
  <div>
    <dt>{label}</dt>
    <dd><b>{figure}</b></dd>
    <dd class.success={change < 0} class.danger={change > 0}>{words.change_in_days(change)}</dd>
  </div>
}
