// The foreman's own records, which are kept in this browser just as he wrote them.
import storage
import ./records { Records }

live slot = storage.slot("records", "", shows_notice: false)

pub live text = @slot.value
pub live is_unsaved = @slot.has_failed

// Only a text that was accepted is ever kept, but storage can be changed by hand.
pub live kept: Records? = records.read(@text) catch _ { none }

// A text that's refused fails here, before anything has changed.
pub fn keep(written: Str) {
  _ = records.read(written)
  @slot.set(written)
}
