// The sentence above the chart, with what the site is and any warnings about its records.
import ./calendar
import ./job
import ./my_records
import ./opened
import ./records_form
import ./sites { Site }
import ./words

pub view Headline() {
  live crews = job.overall.crews
  live busy = words.percent(@crews.sum(crew => crew.working), @crews.sum(crew => crew.total()))
  live empty = words.percent(job.overall.floors.empty(), job.overall.floors.total())

  <hgroup class="headline">
    <h2>
      "The crews worked " <b>{@busy}</b> " of their days. The floors stood empty for "
      <mark>{@empty}</mark> " of theirs."
    </h2>
    match opened.source {
      :mine => <AboutMyRecords/>
      :made_up(made_up) => <AboutMadeUpSite site={made_up.site}/>
    }
  </hgroup>
}

view AboutMadeUpSite(site: Site) {
  if opened.is_replay {
    <p>
      "This is a replay of {site.name} with your changes. The thin lines are what was recorded. "
      <button class="link" on.click={opened.end_replay()}>"Back to the records"</button>
    </p>
  } else {
    <p>"{site.name} is a made-up tower of {job.floor_count} floors. {site.story}"</p>
  }
}

view AboutMyRecords() {
  live floors = job.floor_count.with_noun("floor", "floors")

  <p>
    "{job.records.name} is a tower of {@floors}, from your own records. "
    <button class="link" id="edit-records" on.click={records_form.start_editing()}>
      "Edit records"
    </button>
  </p>
  if job.is_under_way {
    latest = job.days_to_latest_record - 1
    <p class="under-way">
      <span class="badge warning">"Under way"</span>
      " Counted up to {job.dates.day_name(latest)}, in week {calendar.week_of(latest) + 1}, with {job.floors_done} of {@floors} done."
    </p>
  }
  if job.missing_dones.first() is some(first) {
    <p class="alert warning missing-done" role="alert">
      {words.missing_done(first, job.missing_dones.size - 1)}
    </p>
  }
  if my_records.is_unsaved {
    <p class="alert warning" role="alert">
      "This browser couldn't keep these records, so a reload will lose them. Use “Save records” to keep a copy."
    </p>
  }
}
