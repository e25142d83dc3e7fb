// Reads the director's strips, day breaks and comments from a board. README.md describes the
// format.

import unicode
import ./board_file
import ./labels
import ./scene { Setting, Time }
import ./schedule
import ./text_lines { has_control_character, padding, with_plain_line_breaks }

// `number` has its standard spelling, and `details` are the other four fields as they were typed.
pub data OldStrip { number: Text, details: List<Text> }

pub type Entry = strip(OldStrip) | day_break | comment(Text)

pub spec fn strips_on(entries: [Entry]) -> [OldStrip] {
  entries.filter_map(entry => if entry is :strip(strip) { strip } else { none })
}

// True if no scene has two strips, and each comment can be written back as it is.
pub spec fn are_valid(entries: [Entry]) -> Bool {
  strips_on(entries).all_distinct(strip => strip.number) and every entry in entries {
    if entry is :comment(text) { schedule.is_comment(text) }
  }
}

pub fn strips_in(entries: [Entry]) -> List<OldStrip> {
  claim result == strips_on(entries)

  entries.filter_map(entry => if entry is :strip(strip) { strip } else { none })
}

pub type BoardMistake =
  | unknown_line
  | not_utf8
  | repeated_scene(Repeat)
  | no_strips_heading
  | no_elements_heading
  | outside_headings

// A scene that has two strips, and the line of the first.
pub data Repeat { scene: Text, first_line: Int }

// `line` counts from 1, and is none if a heading is missing.
pub data BadBoard { file: Text, line: Int?, mistake: BoardMistake }

pub BoardMistake is Shown {
  fn text(self) -> Text {
    match self {
      :unknown_line =>
        "expected a strip (just a scene number, a color, INT or EXT, DAY or NIGHT, and eighths)"
          + ", \"end of day\" or a # comment"
      :not_utf8 => "the line isn't UTF-8"
      :repeated_scene(repeat) =>
        "scene {repeat.scene} already has a strip on line {repeat.first_line}"
      :no_strips_heading => "the {board_file.strips_heading} heading is missing"
      :no_elements_heading => "the {board_file.elements_heading} heading is missing"
      :outside_headings =>
        "a strip or a day break can't be outside the {board_file.strips_heading} and "
          + "{board_file.elements_heading} headings"
    }
  }
}

pub BadBoard is Shown {
  fn text(self) -> Text {
    if @line is some(line) { "{@file}:{line}: {@mistake}" } else { "{@file}: {@mistake}" }
  }
}

const letters = ascii_set_where(c => c is 'a'..='z' | 'A'..='Z')
const digits = ascii_set("0123456789")
const digits_and_padding = ascii_set("0123456789 \t")

// What the lines so far have said, and the line that each scene's strip is on.
type Draft { entries: List<Entry> = [], strip_lines: Map<Text, Int> = Map() }
  claim are_valid(@entries)
  claim every strip in strips_on(@entries) { @strip_lines.has(strip.number) }

// Returns the strips, day breaks and comments in a board's file, in their order.
pub fn parse(file: Str, contents: [u8]) -> List<Entry> {
  claim if succeeds { are_valid(result) }

  // No strip or day break is lost, wherever it is in the file.
  claim if succeeds {
    without_comments(result) == schedule_on(with_plain_line_breaks(contents).parts('\n'))
  }

  plain = with_plain_line_breaks(contents)
  (top, bottom) = find_headings(plain) catch mistake { fail BadBoard { file, line: none, mistake } }

  var draft = Draft {}
  for index, padded in plain.split('\n') {
    invariant without_comments(draft.entries) + schedule_on(_rest.remaining())
      == schedule_on(plain.parts('\n'))

    line = index + 1
    bytes = padded.trim_chars(padding)
    {
      if top < index < bottom { draft.add_line(bytes, line) } else { check_outside_line(bytes) }
    } catch mistake {
      fail BadBoard { file, line, mistake }
    }
  }

  draft.entries
}

spec fn without_comments(entries: [Entry]) -> [Entry] {
  entries.filter(entry => entry is not :comment(_))
}

// The strips and day breaks on these lines.
spec fn schedule_on(lines: [[u8]]) -> [Entry] {
  lines.filter_map(line => strip_or_day_break(line.trim_chars(padding)))
}

// Returns the indexes of the lines that have the first [strips] and the next [elements].
fn find_headings(plain: [u8]) -> (Int, Int) {
  var strips_at: Int? = none
  for index, padded in plain.split('\n') {
    line = padded.trim_chars(padding)
    if strips_at is some(top) {
      if line == board_file.elements_heading { return (top, index) }
    } else if line == board_file.strips_heading {
      strips_at = index
    }
  }

  fail if strips_at is none {
    BoardMistake.no_strips_heading
  } else {
    BoardMistake.no_elements_heading
  }
}

// An update doesn't keep what's outside the headings, so none of the schedule may be there.
fn check_outside_line(line: [u8]) {
  if strip_or_day_break(line) is not none { fail BoardMistake.outside_headings }
}

// Adds a line from between the headings, unless it's a scene's second strip.
fn Draft.add_line(edit self, bytes: [u8], line: Int) {
  claim if succeeds {
    without_comments(@entries)
      == without_comments(old @entries) + [bytes].filter_map(strip_or_day_break)
  }

  entry = parse_inside_line(bytes) else return
  if entry is :strip(strip) {
    if @strip_lines.get(strip.number) is some(first_line) {
      fail BoardMistake.repeated_scene(Repeat { scene: strip.number, first_line })
    }

    @strip_lines[strip.number] = line
  }

  @entries.push(entry)
}

// Tells what a line between the headings is. Returns none for one that's passed over.
fn parse_inside_line(line: [u8]) -> Entry? {
  if strip_or_day_break(line) is some(entry) { return entry }
  if is_passed_over(line) { return none }

  text = line.utf8() else fail BoardMistake.not_utf8
  if text.starts_with("#") { return comment(text) }

  // An unknown line is refused, since skipping it would lose what the director wrote.
  fail BoardMistake.unknown_line
}

fn is_passed_over(line: [u8]) -> Bool {
  line.is_empty() or line == board_file.instruction or line == board_file.strip_columns
}

// A comment is written back as it is, so the proofs about the saved file need to know that it's one
// line. No input can cause this panic, but that isn't proved, so they rely on the check.
fn comment(text: Str) -> Entry {
  if text.has('\n') or text.has('\r') { panic("the file was split at every line break") }
  :comment(text)
}

// This is inline for speed, since it looks at every line of the file.
inline fn strip_or_day_break(line: [u8]) -> Entry? {
  claim result is not some(:comment(_))

  if is_day_break(line) { return :day_break }
  if line.count(byte => byte == '\t') != 4 { return none }

  (typed_number, some(rest)) = (try line.utf8()).cut('\t') else return none
  details = rest.split('\t').list()
  if not have_strip_form(details) or has_control_character(typed_number) { return none }
  number = try labels.parse(typed_number)
  :strip(OldStrip { number, details: details.map(field => copy field) })
}

// Returns true if these could follow the number on any scene's strip. A strip is written afresh, so
// anything in them besides their values would be erased.
fn have_strip_form(fields: [Str]) -> Bool {
  fields.map(field => unicode.trim(field)) is [color, setting, time, eighths]
    and is_run_of(color, letters)
    and Setting.all.any(known => setting.equals_no_case_ascii(known.label))
    and Time.all.any(known => time.equals_no_case_ascii(known.label))
    and is_run_of(eighths, digits)
}

fn is_run_of(field: [u8], allowed: AsciiSet) -> Bool {
  not field.is_empty() and field.all(byte => allowed.has(byte))
}

fn is_day_break(line: [u8]) -> Bool {
  line.trim_end_chars(digits_and_padding).equals_no_case_ascii(board_file.end_of_day)
}
