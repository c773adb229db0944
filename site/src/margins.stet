// The bars along the plot's edges. Each floor's counts the brushed weeks, and each week's counts
// the brushed floors.
import ./brush
import ./causes
import ./job
import ./regions { Span }
import ./surface { Surface }
import ./tallies { FloorTally }
import ./words

fn tally_of(floors: Span, weeks: Span) -> FloorTally {
  tallies.floor_tally(job.shown, job.region_of(floors, weeks))
}

fn most_empty(counts: [FloorTally]) -> Int { counts.map(tally => tally.empty()).max() else 0 }

pub view FloorBars() {
  live counts =
    List.filled_by(job.floor_count, floor => tally_of(Span.between(floor, floor), brush.weeks))
  live longest = most_empty(@counts)

  <div class="floor-bars">
    <small class="caption">"Days empty"</small>
    for floor, tally in @counts key floor {
      <div class="floor-bar" class.outside={not brush.floors.has(floor)}>
        <IdleParts tally={tally} longest={@longest}/>
        <span class="count">"{tally.empty()}"</span>
      </div>
    }
    <Surface axes={:floors}/>
  </div>
}

pub view WeekBars() {
  live counts =
    List.filled_by(job.chart_weeks, week => tally_of(brush.floors, Span.between(week, week)))
  live longest = most_empty(@counts)
  live label_every = job.chart_weeks.ceil_div(11)

  <div class="week-captions">
    <small>"Week"</small>
    <small>"Empty floor-days, at most {@longest} a week"</small>
  </div>
  <div class="week-bars">
    for week, tally in @counts key week {
      <div class="week-bar" class.outside={not brush.weeks.has(week)}>
        <span class="count">
          if week % @label_every == 0 { "{week + 1}" }
        </span>
        <IdleParts tally={tally} longest={@longest}/>
      </div>
    }
    <Surface axes={:weeks}/>
  </div>
}

view IdleParts(tally: FloorTally, longest: Int) {
  <div class="parts">
    for cause in job.idle_causes {
      <span
        data-cause={cause.name}
        style.flex-basis="{words.bar_width(cause.days_in(tally), longest)}%"
      ></span>
    }
  </div>
}
