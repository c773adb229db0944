// Keeps the site, the replay and the brush in the page's address, so that a finding can be sent.
// It never holds the foreman's records.
import router
import ./brush
import ./choices { Choice }
import ./links
import ./opened { MadeUp, Source }

// Only a made-up site can be replayed, so a link to own records has its crews ignored.
fn linked_source() -> Source {
  site = router.query("site") else ""
  if site == "mine" { return :mine }
  number = if site.to_int() is some(given) and given >= 1 { given } else { opened.first_site }
  var made_up = MadeUp(number)
  if links.read_crews(router.query("crews") else "") is some(crews) { made_up.plan.crews = crews }
  :made_up(made_up)
}

// The brush is fitted to the chart, so the site has to be opened first.
task restore {
  opened.open(linked_source())
  brush.choose(Choice {
    floors: links.read_span(router.query("floors") else ""),
    weeks: links.read_span(router.query("weeks") else ""),
  })
}

// Browsers limit how often an address may change, so this waits for the controls to come to rest.
task save {
  // A brush that's waiting for records stays in the address as it was given.
  run while not brush.is_waiting
  restart on opened.source, brush.region

  await sleep(400ms)
  (site, crews) = match opened.source {
    :made_up(made_up) => ("{made_up.number}", links.write_crews(made_up.plan.crews))
    :mine => ("mine", "")
  }

  (floors, weeks) = (links.write_span(brush.floors), links.write_span(brush.weeks))
  router.replace(match (opened.is_replay, brush.is_whole) {
    (false, true) => "?site={site}"
    (false, false) => "?site={site}&floors={floors}&weeks={weeks}"
    (true, true) => "?site={site}&crews={crews}"
    (true, false) => "?site={site}&crews={crews}&floors={floors}&weeks={weeks}"
  })
}
