// Removes the differences between two spellings that their reader wouldn't notice.

import unicode

// Returns the text as a typewriter would have it, with one space between its words.
pub fn plain(typed: Str) -> Text {
  var text = ""
  for c in typed.chars {
    match c {
      // Some editors put these in as one types, and others don't.
      '\u{2018}'..='\u{201b}' => text.push('\'')
      '\u{201c}'..='\u{201f}' => text.push('"')
      '\u{2010}'..='\u{2015}' => text.push('-')
      '\u{2026}' => text.add("...")
      // Pasted text often has a soft hyphen, a zero-width space or a direction mark.
      _ if unicode.is_default_ignorable(c) => {}
      else => text.push_char(c)
    }
  }

  unicode.words(text).join(" ")
}

// A name is prose, so its marks vary more than a label's: French has angle quotes with spaces
// inside them, and a dash may be typed as two hyphens.
pub fn plain_name(typed: Str) -> Text {
  var text = ""
  for c in plain(typed).chars {
    match c {
      '"' | '«' | '»' => add_quote(edit text, '"')
      '\'' | '‹' | '›' => add_quote(edit text, '\'')
      ' ' if text.ends_with("\"") or text.ends_with("'") => {}
      '-' if text.ends_with("-") => {}
      else => text.push_char(c)
    }
  }

  text
}

fn add_quote(edit text: Text, quote: Char) {
  if text.ends_with(" ") { _ = text.pop() }
  text.push_char(quote)
}
