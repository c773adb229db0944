// Keeps the site, the replay and the brush in the page's address, so that a finding can be sent.
// It never holds the foreman's records.
import router
import ./brush
import ./choices { Choice }
import ./job
import ./links

task restore {
  if router.query("site")?.to_int() is some(number) and number >= 1 { job.open(number) }
  if links.read_crews(router.query("crews") else "") is some(crews) { job.change_crews(crews) }
  if router.query("site") == "mine" { job.open_mine() }
  brush.choose(Choice {
    floors: links.read_span(router.query("floors") else ""),
    weeks: links.read_span(router.query("weeks") else ""),
  })
}

// Browsers limit how often an address may change, so this waits for the controls to come to rest.
task save {
  restart on job.site_number, job.is_mine, job.plan, brush.region

  await sleep(400ms)
  site = if job.is_mine { "mine" } else { "{job.site_number}" }
  crews = links.write_crews(job.plan.crews)
  (floors, weeks) = (links.write_span(brush.floors), links.write_span(brush.weeks))
  router.replace(match (job.is_replay, brush.is_whole) {
    (false, true) => "?site={site}"
    (false, false) => "?site={site}&floors={floors}&weeks={weeks}"
    (true, true) => "?site={site}&crews={crews}"
    (true, false) => "?site={site}&crews={crews}&floors={floors}&weeks={weeks}"
  })
}
