import ./chart { Chart }
import ./job
import ./sites

view Page() {
  <main>
    <header class="masthead">
      <h1>"Floors Waiting for Trades"</h1>
      <SitePicker/>
    </header>
    <section class="panel" aria-label="Chart"><Chart/></section>
  </main>
}

view SitePicker() {
  <div class="segmented" role="group" aria-label="Site">
    for index, site in sites.samples key index {
      <button aria-pressed={job.site_number == index + 1} on.click={job.open(index + 1)}>
        {site.name}
      </button>
    }
  </div>
}
