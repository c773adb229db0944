// Keeps the site and the brush in the page's address, so that a finding can be sent to someone.
import router
import ./brush
import ./choices { Choice }
import ./job
import ./links

task restore {
  if router.query("site")?.to_int() is some(number) and number >= 1 { job.open(number) }
  brush.choose(Choice {
    floors: links.read_span(router.query("floors") else ""),
    weeks: links.read_span(router.query("weeks") else ""),
  })
}

// Browsers limit how often an address may change, so this waits for the brush to come to rest.
task save {
  restart on job.site_number, brush.region

  await sleep(400ms)
  (floors, weeks) = (links.write_span(brush.floors), links.write_span(brush.weeks))
  if brush.is_whole {
    router.replace("?site={job.site_number}")
  } else {
    router.replace("?site={job.site_number}&floors={floors}&weeks={weeks}")
  }
}
