// The foreman's own records, which are kept in this browser just as he wrote them.
import storage
import widgets/dialog
import ./drafts { Draft }
import ./records { Records }

live slot = storage.slot("records", "", shows_notice: false)

pub live text = @slot.value
pub live is_unsaved = @slot.has_failed

// Only a text that was accepted is ever kept, but storage can be changed by hand.
pub live kept: Records? = records.read(@text) catch _ { none }

// Returns false if the foreman was asked, and declined. That changes nothing, and nor does a text
// that's refused, which fails here.
pub fn keep(offered: Draft) -> Bool {
  // A tab that was frozen may have missed another's save.
  @slot.read_again()
  draft = offered.following(@text)
  _ = records.read(draft.text)

  // A yes only covers the text that he was asked about, and another tab may save while he thinks.
  var given_up: Text? = none
  while not draft.may_replace(@text) and given_up != @text {
    given_up = @text
    if not await agrees_to_replace(draft) { return false }
    @slot.read_again()
  }

  @slot.set(draft.text)
  true
}

fn agrees_to_replace(draft: Draft) -> Bool {
  title = if @kept is some(site) {
    "Replace the kept records of {site.name}?"
  } else {
    "Replace the kept records?"
  }

  detail = if draft.basis is none {
    "This browser keeps one site's records, so the file would take their place for good."
  } else {
    "They've changed since you began editing, and those changes would be lost."
  }

  await dialog.confirm(
    title,
    detail: detail,
    accept: "Replace them",
    decline: "Keep them",
    is_destructive: true,
  )
}
