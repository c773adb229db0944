// A text that's offered in place of the kept one, and when the page asks before keeping it. Here
// and in my_records.stet, `kept_text` is none if the browser keeps none.

// A file stays a file, however it's corrected in the field.
pub type Origin = field(began_as: Text) | file

pub type Draft { pub text: Text, pub readonly origin: Origin }

// The field begins as the kept text, or else empty.
pub fn Draft.of_kept(kept_text: Str?) -> Draft {
  text = kept_text else ""
  Draft { text, origin: :field(text) }
}

pub fn Draft.of_file(text: Str) -> Draft { Draft { text, origin: :file } }

pub fn Draft.is_changed(self) -> Bool { @origin != :field(@text) }

// A draft that has nothing of its own starts again from the kept text.
pub fn Draft.following(self, kept_text: Str?) -> Draft {
  spec newest = kept_text else ""
  claim result.text == (if @origin == :field(@text) { newest } else { @text })

  // Lines that were typed over one text never come to pass for an edit of another.
  claim result.origin == @origin or (result.origin == :field(newest) and result.text == newest)

  fresh = Draft.of_kept(kept_text)
  if @is_changed() and @text != fresh.text { self } else { fresh }
}

// Why the foreman has to agree before a draft is kept.
pub type Question = file_would_replace | changed_since_editing_began

// It's none if the draft can be kept without asking.
pub fn Draft.question(self, kept_text: Str?) -> Question? {
  at_stake = try kept_text
  if at_stake == @text { return none }
  match @origin {
    :file => :file_would_replace
    :field(began_as) if began_as != at_stake => :changed_since_editing_began
    :field(_) => none
  }
}

// Whatever is typed, and whatever other tabs keep meanwhile, it only replaces the very text that
// was edited without asking.
pub proof fn newer_text_is_safe(began: Str, typed: Str, meanwhile: Str?, kept_text: Str?) {
  require typed != began and typed != (meanwhile else "")

  spec asked =
    Draft { ..Draft.of_kept(began), text: typed }.following(meanwhile).question(kept_text)
  claim (asked is none) == (kept_text is none or kept_text == began or kept_text == typed)
  claim asked != :file_would_replace
}

// A file never replaces a different text without asking, even once it's been corrected.
pub proof fn files_are_no_edits(chosen: Str, corrected: Str, meanwhile: Str?, kept_text: Str?) {
  require corrected != (meanwhile else "")

  spec asked =
    Draft { ..Draft.of_file(chosen), text: corrected }.following(meanwhile).question(kept_text)
  claim (asked is none) == (kept_text is none or kept_text == corrected)
  claim asked != :changed_since_editing_began
}
