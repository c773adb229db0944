// The foreman's own records, which are kept in this browser just as he wrote them.
import storage
import widgets/dialog
import ./drafts { Draft, Question }
import ./records { Records }

live slot = storage.slot("records", "", shows_notice: false)

pub live kept_text: Text? = if @slot.value == "" { none } else { @slot.value }
pub live is_unsaved = @slot.has_failed

// Only a text that was accepted is ever kept, but storage can be changed by hand. So there may be a
// kept text and no records.
pub live kept_records: Records? = if @kept_text is some(text) {
  records.read(text) catch _ { none }
} else {
  none
}

// Returns false if the foreman was asked, and declined. That changes nothing, and nor does a text
// that's refused, which fails here.
pub fn keep(offered: Draft) -> Bool {
  // A tab that was frozen may have missed another's save. The form has then had no chance to follow
  // it, so that's done here too, or an unchanged field would offer to put the older text back.
  @slot.read_again()
  draft = offered.following(@kept_text)
  _ = records.read(draft.text)

  // A yes only covers the text that he was asked about, and another tab may save while he thinks.
  var given_up: Text? = none
  while draft.question(@kept_text) is some(question) and given_up != @kept_text {
    given_up = @kept_text
    if not await agrees(question) { return false }
    @slot.read_again()
  }

  @slot.set(draft.text)
  true
}

fn agrees(question: Question) -> Bool {
  title = if @kept_records is some(site) {
    "Replace the kept records of {site.name}?"
  } else {
    "Replace the kept records?"
  }

  detail = match question {
    :file_would_replace =>
      "This browser keeps one site's records, so the file would take their place for good."
    :changed_since_editing_began =>
      "They've changed since you began editing, and those changes would be lost."
  }

  await dialog.confirm(
    title,
    detail: detail,
    accept: "Replace them",
    decline: "Keep them",
    is_destructive: true,
  )
}
