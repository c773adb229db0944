// What the page has open, and all that exists only for a made-up site.
import ./findings { Findings }
import ./my_records
import ./plans { CrewPlan, Plan }
import ./progress
import ./records { Records }
import ./sites { Site }
import ./tallies
import ./trades { Trade }

pub type Source = made_up(MadeUp) | mine

// Only a made-up site has a plan, so only it can be replayed. `plan` is the site's own until a crew
// is changed.
pub data MadeUp { number: Int, site: Site, plan: Plan }

pub fn MadeUp.new(number: Int) -> MadeUp {
  site = sites.numbered(number)
  MadeUp { number, site, plan: site.plan }
}

pub fn Source.numbered(number: Int) -> Source { :made_up(MadeUp(number)) }

// The foreman's own site has none.
pub fn Source.site_number(self) -> Int? {
  if self is :made_up(made_up) { made_up.number } else { none }
}

pub const first_site = 1

pub var source = Source.numbered(first_site)

// There are none if the foreman has chosen his own, and has none kept that can be opened.
pub live records: Records? = match @source {
  :made_up(made_up) => Site { ..made_up.site, plan: made_up.plan }.records()
  :mine => my_records.kept_records
}

pub live needs_records = @source == :mine and my_records.kept_records is none

pub fn open(chosen: Source) { @source = chosen }

// A replay of a site counts as that site.
pub fn is_showing(other: Source) -> Bool { @source.site_number() == other.site_number() }

// The rest is only for a made-up site. With the foreman's own records, each value is false or none,
// and each function does nothing.

pub live is_replay = @source is :made_up(made_up) and made_up.plan != made_up.site.plan

live made_up_site: Site? = if @source is :made_up(made_up) { made_up.site } else { none }

// The site as it was recorded, which a replay is drawn over and compared with.
pub live logs_without_replay = @made_up_site.map(site => site.plan.records())

pub live days_without_replay =
  @logs_without_replay.map(logs => progress.days_to_latest_record(logs))

pub live findings_without_replay = @logs_without_replay.map(logs => {
  recorded = progress.survey_to_latest_record(logs)
  Findings(recorded, tallies.whole(recorded))
})

pub fn change_crew(trade: Trade, crew: CrewPlan) {
  if edit @source is :made_up(made_up) { made_up.plan = made_up.plan.with_crew(trade, crew) }
}

pub fn keep_one_beat() {
  if edit @source is :made_up(made_up) { made_up.plan = made_up.plan.on_one_beat() }
}

pub fn end_replay() {
  if edit @source is :made_up(made_up) { made_up.plan = made_up.site.plan }
}
