import icons { Icon }
import widgets/dialog
import widgets/tabs
import widgets/tooltips
import ./address
import ./brush
import ./calendar
import ./chart { Chart }
import ./crew_days { CrewDays, DailyRecord }
import ./cursor
import ./empty_rooms { EmptyRooms }
import ./job
import ./method { Method }
import ./my_records
import ./opened { Source }
import ./records_form { RecordsForm }
import ./sites { Site }
import ./spotlight
import ./verdict { Verdict }
import ./what_if { WhatIf }
import ./words

// Nothing can write over the kept records without going through the check in `keep`.
claim never uses Storage.set except [my_records.keep]

var is_editing = false

fn start_afresh() {
  @is_editing = false
  brush.clear()
  cursor.reset()
  spotlight.clear()
}

fn switch_to(source: Source) {
  if opened.is_showing(source) { return }
  opened.open(source)
  start_afresh()
}

fn edit_records() {
  @is_editing = true
  Window.focus("records")
}

fn stop_editing() {
  @is_editing = false
  Window.focus("edit-records")
}

fn open_random_site() { switch_to(Source.numbered(100 + Random.below(9900))) }

fn save_records() {
  text = job.records.write()
  Files.download(Files.from_bytes("{job.records.name}.csv", "text/csv", text))
}

fn escape() {
  if brush.is_dragging { return brush.cancel_drag() }
  brush.clear()
  spotlight.clear()
}

view Page() {
  <main on.keydown.escape={escape()}>
    <header class="masthead">
      <h1>"Floors Waiting for Trades"</h1>
      <SitePicker/>
      <button class="small" disabled={opened.needs_records} on.click={save_records()}>
        <Icon name={icons.download}/> "Save records"
      </button>
    </header>
    if @is_editing or opened.needs_records {
      <section class="panel" aria-label="Your records">
        // A form that has been typed in stays open, even if another tab keeps the first records.
        <RecordsForm
          on.change={@is_editing = true}
          on.open={
            start_afresh()
            stop_editing()
          }
          on.cancel={stop_editing()}
        />
      </section>
    }
    if not opened.needs_records { <Dashboard/> }
    <Method/>
    <tooltips.Tooltips/>
    <dialog.ConfirmDialog/>
  </main>
}

view Dashboard() {
  <Headline/>
  <div class="board">
    <section class="panel" id="chart" aria-label="Chart"><Chart/></section>
    <section class="panel" aria-label="Findings"><SidePanel/></section>
    <section class="panel" aria-label="Who was blocked"><CrewDays/></section>
    <section class="panel" aria-label="Daily record"><DailyRecord/></section>
  </div>
  <section class="panel" aria-label="Where rooms stood empty"><EmptyRooms/></section>
}

view Headline() {
  live crews = job.overall.crews
  live busy = words.percent(@crews.sum(crew => crew.working), @crews.sum(crew => crew.total()))
  live empty = words.percent(job.overall.floors.empty(), job.overall.floors.total())

  <hgroup class="headline">
    <h2>
      "The crews worked " <b>{@busy}</b> " of their days. The floors stood empty for "
      <mark>{@empty}</mark> " of theirs."
    </h2>
    match opened.source {
      :mine => <AboutMyRecords/>
      :made_up(made_up) => <AboutMadeUpSite site={made_up.site}/>
    }
  </hgroup>
}

view AboutMadeUpSite(site: Site) {
  if opened.is_replay {
    <p>
      "This is a replay of {site.name} with your changes. The thin lines are what was recorded. "
      <button class="link" on.click={opened.end_replay()}>"Back to the records"</button>
    </p>
  } else {
    <p>"{site.name} is a made-up tower of {job.floor_count} floors. {site.story}"</p>
  }
}

view AboutMyRecords() {
  live floors = job.floor_count.with_noun("floor", "floors")

  <p>
    "{job.records.name} is a tower of {@floors}, from your own records. "
    <button class="link" id="edit-records" on.click={edit_records()}>"Edit records"</button>
  </p>
  if job.is_under_way {
    latest = job.duration - 1
    <p class="under-way">
      <span class="badge warning">"Under way"</span>
      " Counted up to {job.dates.day_name(latest)}, in week {calendar.week_of(latest) + 1}, with {job.floors_done} of {@floors} done."
    </p>
  }
  if job.missing_dones.first() is some(first) {
    <p class="alert warning missing-done" role="alert">
      {words.missing_done(first, job.missing_dones.size - 1)}
    </p>
  }
  if my_records.is_unsaved {
    <p class="alert warning" role="alert">
      "This browser couldn't keep these records, so a reload will lose them. Use “Save records” to keep a copy."
    </p>
  }
}

view SitePicker() {
  live number = opened.source.site_number()

  <div class="segmented" role="group" aria-label="Site">
    for index, site in sites.samples key index {
      <button aria-pressed={@number == index + 1} on.click={switch_to(Source.numbered(index + 1))}>
        {site.name}
      </button>
    }
    <button
      aria-pressed={@number is some(number) and number > sites.samples.size}
      on.click={open_random_site()}
    >
      <Icon name={icons.dices}/> "Random"
    </button>
    <button aria-pressed={opened.source == :mine} on.click={switch_to(:mine)}>"My records"</button>
  </div>
}

table Side | label: Str {
  findings | "Findings"
  what_if  | "What if…"
}

view SidePanel() {
  var side = Side.findings

  <tabs.Tabs
    id="side"
    aria-label="Side panel"
    items={Side.all}
    selected={@side}
    on.select={@side = value}
  >
    view label(tab) { "{tab.label}" }
  </tabs.Tabs>
  <tabs.Panel id="side">
    match @side {
      :findings => <Verdict/>
      :what_if => <WhatIf/>
    }
  </tabs.Panel>
}
