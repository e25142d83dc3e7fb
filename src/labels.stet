// Scene numbers and element IDs: how they're spelled, and how they're ordered.

import unicode
import ./spelling

// A run of digits without its leading zeros, or a run of other characters. Runs of digits come
// first, and the shorter of two comes before the longer, which puts 9 before 10 however many digits
// there are.
pub data Run { is_text: Bool, digit_count: Int, bytes: List<u8> }

pub Run is Ordered

// Returns true if the text can be a scene number or an ID. In a board's file, a tab, a line break
// or a comma would split one in two, and a # could turn its line into a comment.
//
// This isn't a type, since a caller who searched a list of them for other text would then panic.
pub fn is_label(text: Str) -> Bool {
  not text.is_empty() and text.bytes.all(byte => byte is not '\t' | '\n' | '\r' | ',' | '#')
}

// Returns the standard spelling of a scene number or an ID, so that 012a and 12A are the same one.
// Returns none for anything but one word without = that makes a label.
pub fn parse(text: Str) -> Text? {
  claim if result is some(label) { is_label(label) }

  word = spelling.plain(text)
  if word.has(' ') { return none }

  // A = may be an element's, which would be lost. Below, a combining mark could turn it into ≠.
  if word.has('=') { return none }

  // The key comes first, since a letter can have two capitals, as ß has SS and ẞ.
  upper = unicode.nfc(unicode.upper(unicode.name_key(word)))
  (prefix, number) = split_at_first_digit(upper)
  (zeros, rest) = unicode.split_prefix_where(number, c => c == '0')
  is_zero = not zeros.is_empty() and not starts_with_digit(rest)
  label = "{prefix}{if is_zero { "0" } else { "" }}{rest}"
  if is_label(label) { label } else { none }
}

// Returns a key that sorts 2 before 10, and P2 before P10. Spelling decides between 1.05 and 1.5.
pub fn natural_key(label: Str) -> (List<Run>, Text) { (runs_of(label), label) }

// Returns a key that sorts scenes as a script does. A scene that's inserted before 12 is A12, and
// one that's inserted after it is 12A.
pub fn script_key(scene_number: Str) -> (List<Run>, Bool, Text, Text) {
  (prefix, number) = split_at_first_digit(scene_number)
  (runs_of(number), prefix.is_empty(), prefix, number)
}

fn runs_of(label: Str) -> List<Run> {
  label.bytes.chunks_by(byte => byte.is_digit()).map(run => {
    bytes = run[run.skip(0, "0")..]
    is_text = not run.any(byte => byte.is_digit())
    Run { is_text, digit_count: bytes.count(byte => byte.is_digit()), bytes }
  })
}

fn split_at_first_digit(text: Str) -> (Str, Str) {
  unicode.split_prefix_where(text, c => c is not '0'..='9')
}

pub fn starts_with_digit(text: Str) -> Bool { text.get(0) is some(byte) and byte.is_digit() }
