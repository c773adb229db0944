import icons { Icon }
import widgets/dialog
import widgets/tabs
import widgets/tooltips
import ./address
import ./brush
import ./chart { Chart }
import ./crew_days { CrewDays, DailyRecord }
import ./cursor
import ./empty_rooms { EmptyRooms }
import ./headline { Headline }
import ./job
import ./method { Method }
import ./my_records
import ./opened { Source }
import ./records_form { RecordsForm }
import ./sites
import ./spotlight
import ./verdict { Verdict }
import ./what_if { WhatIf }

// Nothing can write over the kept records without going through the check in `keep`.
claim never uses Storage.set except [my_records.keep]

fn start_afresh() {
  brush.clear()
  cursor.reset()
  spotlight.clear()
}

fn switch_to(source: Source) {
  if opened.is_showing(source) { return }
  opened.open(source)
  records_form.stop_editing()
  start_afresh()
}

fn open_random_site() { switch_to(Source.numbered(100 + Random.below(9900))) }

fn save_records() {
  text = job.records.write()
  Files.download(Files.from_bytes("{job.records.name}.csv", "text/csv", text))
}

fn escape() {
  if brush.is_dragging { return brush.cancel_drag() }
  brush.clear()
  spotlight.clear()
}

view Page() {
  <main on.keydown.escape={escape()}>
    <header class="masthead">
      <h1>"Floors Waiting for Trades"</h1>
      <SitePicker/>
      <button class="small" disabled={opened.needs_records} on.click={save_records()}>
        <Icon name={icons.download}/> "Save records"
      </button>
    </header>
    if records_form.is_open {
      <section class="panel" aria-label="Your records">
        <RecordsForm on.open={start_afresh()}/>
      </section>
    }
    if not opened.needs_records { <Dashboard/> }
    <Method/>
    <tooltips.Tooltips/>
    <dialog.ConfirmDialog/>
  </main>
}

view Dashboard() {
  <Headline/>
  <div class="board">
    <section class="panel" id="chart" aria-label="Chart"><Chart/></section>
    <section class="panel" aria-label="Findings"><SidePanel/></section>
    <section class="panel" aria-label="Who was blocked"><CrewDays/></section>
    <section class="panel" aria-label="Daily record"><DailyRecord/></section>
  </div>
  <section class="panel" aria-label="Where rooms stood empty"><EmptyRooms/></section>
}

view SitePicker() {
  live number = opened.source.site_number()

  <div class="segmented" role="group" aria-label="Site">
    for index, site in sites.samples key index {
      <button aria-pressed={@number == index + 1} on.click={switch_to(Source.numbered(index + 1))}>
        {site.name}
      </button>
    }
    <button
      aria-pressed={@number is some(number) and number > sites.samples.size}
      on.click={open_random_site()}
    >
      <Icon name={icons.dices}/> "Random"
    </button>
    <button aria-pressed={opened.source == :mine} on.click={switch_to(:mine)}>"My records"</button>
  </div>
}

table Side | label: Str {
  findings | "Findings"
  what_if  | "What if…"
}

view SidePanel() {
  var side = Side.findings

  <tabs.Tabs
    id="side"
    aria-label="Side panel"
    items={Side.all}
    selected={@side}
    on.select={@side = value}
  >
    view label(tab) { "{tab.label}" }
  </tabs.Tabs>
  <tabs.Panel id="side">
    match @side {
      :findings => <Verdict/>
      :what_if => <WhatIf/>
    }
  </tabs.Panel>
}
