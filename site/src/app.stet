import icons { Icon }
import widgets/tabs
import widgets/tooltips
import ./address
import ./brush
import ./chart { Chart }
import ./crew_days { CrewDays, DailyRecord }
import ./cursor
import ./empty_rooms { EmptyRooms }
import ./job
import ./method { Method }
import ./sites
import ./spotlight
import ./verdict { Verdict }
import ./what_if { WhatIf }
import ./words

fn open_site(number: Int) {
  if number == job.site_number { return }
  job.open(number)
  brush.clear()
  cursor.reset()
  spotlight.clear()
}

fn open_random_site() { open_site(100 + Random.below(9900)) }

fn save_records() {
  text = job.records.write()
  Files.download(Files.from_bytes("{job.records.name}.csv", "text/csv", text))
}

fn escape() {
  if brush.is_dragging { return brush.cancel_drag() }
  brush.clear()
  spotlight.clear()
}

view Page() {
  <main on.keydown.escape={escape()}>
    <header class="masthead">
      <h1>"Floors Waiting for Trades"</h1>
      <SitePicker/>
      <button class="small" on.click={save_records()}>
        <Icon name={icons.download}/> "Save records"
      </button>
    </header>
    <Headline/>
    <div class="board">
      <section class="panel" id="chart" aria-label="Chart"><Chart/></section>
      <section class="panel" aria-label="Findings"><SidePanel/></section>
      <section class="panel" aria-label="Who was blocked"><CrewDays/></section>
      <section class="panel" aria-label="Daily record"><DailyRecord/></section>
    </div>
    <section class="panel" aria-label="Where rooms stood empty"><EmptyRooms/></section>
    <Method/>
    <tooltips.Tooltips/>
  </main>
}

view Headline() {
  live crews = job.overall.crews
  live busy = words.percent(@crews.sum(crew => crew.working), @crews.sum(crew => crew.total()))
  live empty = words.percent(job.overall.floors.empty(), job.overall.floors.total())

  <hgroup class="headline">
    <h2>
      "The crews worked " <b>{@busy}</b> " of their days. The floors stood empty for "
      <mark>{@empty}</mark> " of theirs."
    </h2>
    if job.is_replay {
      <p>
        "This is a replay of {job.site.name} with your changes. The thin lines are what was recorded. "
        <button class="link" on.click={job.end_replay()}>"Back to the records"</button>
      </p>
    } else {
      <p>"{job.site.name} is a made-up tower of {job.floor_count} floors. {job.site.story}"</p>
    }
  </hgroup>
}

view SitePicker() {
  <div class="segmented" role="group" aria-label="Site">
    for index, site in sites.samples key index {
      <button aria-pressed={job.site_number == index + 1} on.click={open_site(index + 1)}>
        {site.name}
      </button>
    }
    <button aria-pressed={job.site_number > sites.samples.size} on.click={open_random_site()}>
      <Icon name={icons.dices}/> "Random"
    </button>
  </div>
}

table Side | label: Str {
  findings | "Findings"
  what_if  | "What if…"
}

view SidePanel() {
  var side = Side.findings

  <tabs.Tabs
    id="side"
    aria-label="Side panel"
    items={Side.all}
    selected={@side}
    on.select={@side = value}
  >
    view label(tab) { "{tab.label}" }
  </tabs.Tabs>
  <tabs.Panel id="side">
    match @side {
      :findings => <Verdict/>
      :what_if => <WhatIf/>
    }
  </tabs.Panel>
}
