// The rules for a line of text, which sheets and boards share.

import unicode

// What doesn't count at the ends of a board's lines. A spreadsheet pads short rows with tabs.
pub const padding = ascii_set(" \t")

// Unicode's line breaks besides LF. An editor may write one for Shift-Return or a page break.
const other_line_breaks: List<Text> = [
  "\r\n",
  "\r",
  "\u{b}",
  "\u{c}",
  "\u{85}",
  "\u{2028}",
  "\u{2029}",
]

pub fn starts_with_line_break(bytes: [u8]) -> Bool {
  bytes.starts_with("\n") or other_line_breaks.any(line_break => bytes.starts_with(line_break))
}

// Returns the contents with an LF for each line break. If one were taken for a space, a comment or
// a name would swallow the line after it. This works on bytes, since a board needn't be all UTF-8.
pub fn with_plain_line_breaks(contents: [u8]) -> List<u8> {
  var plain = copy contents
  for line_break in other_line_breaks {
    if plain.contains(line_break) { plain = plain.replace(line_break, "\n") }
  }

  plain
}

pub fn has_control_character(text: Str) -> Bool {
  text.chars.any(c => unicode.category(c) is :control)
}
