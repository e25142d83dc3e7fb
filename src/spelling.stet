// Removes the differences between two spellings that their reader wouldn't notice.

import unicode

// Returns the text's words, with one space between them and no invisible characters. Text that's
// pasted from a PDF or a web page often has a soft hyphen, a zero-width space or a direction mark.
pub fn plain(typed: Str) -> Text {
  var visible = ""
  for c in typed.chars {
    if not unicode.is_default_ignorable(c) { visible.push_char(c) }
  }

  unicode.words(visible).join(" ")
}
