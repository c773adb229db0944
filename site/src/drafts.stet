// A text that's offered in place of the kept one, and whether that needs the foreman's yes.

// `basis` is the kept text that it began as. A file has none, however it's corrected.
pub type Draft { pub text: Text, pub readonly basis: Text? }

pub fn Draft.of_kept(kept: Str) -> Draft { Draft { text: kept, basis: kept } }

pub fn Draft.of_file(text: Str) -> Draft { Draft { text, basis: none } }

pub fn Draft.is_changed(self) -> Bool { @basis != @text }

// A draft that has nothing of its own starts again from the kept text.
pub fn Draft.following(self, kept: Str) -> Draft {
  claim result.text == (if @basis == @text { kept } else { @text })

  // Lines that were typed over one text never come to pass for an edit of another.
  claim result.basis == @basis or (result.basis == kept and result.text == kept)

  if @is_changed() and @text != kept { self } else { Draft.of_kept(kept) }
}

// Whether it can be kept without asking.
pub fn Draft.may_replace(self, kept: Str) -> Bool { kept == "" or kept == @text or @basis == kept }

// Whatever is typed, and whatever other tabs keep meanwhile, it only replaces the very text that
// was edited without asking.
pub proof fn newer_text_is_safe(began: Str, typed: Str, meanwhile: Str, kept: Str) {
  require typed != began and typed != meanwhile
  claim Draft { ..Draft.of_kept(began), text: typed }.following(meanwhile).may_replace(kept)
    == (kept == began or kept == typed or kept == "")
}

// A file never replaces a different text without asking, even once it's been corrected.
pub proof fn files_are_no_edits(chosen: Str, corrected: Str, meanwhile: Str, kept: Str) {
  require corrected != meanwhile
  claim Draft { ..Draft.of_file(chosen), text: corrected }.following(meanwhile).may_replace(kept)
    == (kept == corrected or kept == "")
}
