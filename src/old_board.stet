// Reads what the director left between a board's headings. README.md describes the format.

import unicode
import ./board_file
import ./labels
import ./scene { Setting, Time }
import ./schedule
import ./sheet

// `number` has its standard spelling, and `details` are the other four fields as they were typed.
pub data OldStrip { number: Text, details: List<Text> }

pub type Entry = strip(OldStrip) | day_break | comment(Text)

pub spec fn strips_on(entries: [Entry]) -> [OldStrip] {
  entries.filter_map(entry => if entry is :strip(strip) { strip } else { none })
}

// True if no scene has two strips, and each comment can be written back as it is.
pub spec fn are_valid(entries: [Entry]) -> Bool {
  strips_on(entries).all_distinct(strip => strip.number) and every entry in entries {
    if entry is :comment(text) { schedule.is_comment(text) }
  }
}

pub fn strips_in(entries: [Entry]) -> List<OldStrip> {
  claim result == strips_on(entries)

  entries.filter_map(entry => if entry is :strip(strip) { strip } else { none })
}

pub type BoardMistake =
  | unknown_line
  | not_utf8
  | repeated_scene(Repeat)
  | no_strips_heading
  | no_elements_heading

// A scene that has two strips, and the line of the first.
pub data Repeat { scene: Text, first_line: Int }

// `line` counts from 1, and is none if a heading is missing.
pub data BadBoard { file: Text, line: Int?, mistake: BoardMistake }

pub BoardMistake is Shown {
  fn text(self) -> Text {
    match self {
      :unknown_line =>
        "expected a strip (just a scene number, a color, INT or EXT, DAY or NIGHT, and eighths)"
          + ", \"end of day\" or a # comment"
      :not_utf8 => "the line isn't UTF-8"
      :repeated_scene(repeat) =>
        "scene {repeat.scene} already has a strip on line {repeat.first_line}"
      :no_strips_heading => "the {board_file.strips_heading} heading is missing"
      :no_elements_heading => "the {board_file.elements_heading} heading is missing"
    }
  }
}

pub BadBoard is Shown {
  fn text(self) -> Text {
    if @line is some(line) { "{@file}:{line}: {@mistake}" } else { "{@file}: {@mistake}" }
  }
}

const padding = ascii_set(" \t")
const letters = ascii_set_where(c => c is 'a'..='z' | 'A'..='Z')
const digits = ascii_set("0123456789")
const digits_and_padding = ascii_set("0123456789 \t")

// Returns the strips, day breaks and comments in a board's file, in their order.
pub fn parse(file: Str, contents: [u8]) -> List<Entry> {
  claim if succeeds { are_valid(result) }

  // No strip or day break is lost, wherever it is in the file.
  claim if succeeds {
    without_comments(result) == schedule_on(with_plain_line_breaks(contents).parts('\n'))
  }

  plain = with_plain_line_breaks(contents)
  lines = directors_lines(plain) catch mistake { fail BadBoard { file, line: none, mistake } }

  var entries = List<Entry>(), first_lines = Map<Text, Int>()
  for (line, bytes) in lines {
    invariant every strip in strips_on(entries) { first_lines.has(strip.number) }

    entry = parse_line(bytes) catch mistake { fail BadBoard { file, line, mistake } }
    if entry is :strip(strip) {
      if first_lines.get(strip.number) is some(first_line) {
        repeat = Repeat { scene: strip.number, first_line }
        fail BadBoard { file, line, mistake: :repeated_scene(repeat) }
      }

      first_lines[strip.number] = line
    }

    entries.push(entry)
  }

  entries
}

spec fn without_comments(entries: [Entry]) -> [Entry] {
  entries.filter(entry => entry is not :comment(_))
}

// The strips and day breaks on these lines.
spec fn schedule_on(lines: [[u8]]) -> [Entry] {
  lines.filter_map(line => strip_or_day_break(line.trim_chars(padding)))
}

// Unlike a sheet, a board needn't be UTF-8 throughout, so this works on bytes.
fn with_plain_line_breaks(contents: [u8]) -> List<u8> {
  var plain = copy contents
  for line_break in sheet.other_line_breaks {
    if plain.contains(line_break) { plain = plain.replace(line_break, "\n") }
  }

  plain
}

// Returns the lines between the headings that aren't passed over, trimmed and with their numbers.
fn directors_lines(plain: [u8]) -> List<(Int, [u8])> {
  var lines = List<(Int, [u8])>(), has_begun = false
  for index, padded in plain.split('\n') {
    line = padded.trim_chars(padding)
    if not has_begun {
      has_begun = line == board_file.strips_heading
    } else if line == board_file.elements_heading {
      return lines
    } else if not is_passed_over(line) {
      lines.push((index + 1, line))
    }
  }

  fail if has_begun { BoardMistake.no_elements_heading } else { BoardMistake.no_strips_heading }
}

fn is_passed_over(line: [u8]) -> Bool {
  line.is_empty() or line == board_file.instruction or line == board_file.strip_columns
}

// An unknown line is refused, since skipping it would lose what the director wrote.
fn parse_line(bytes: [u8]) -> Entry {
  claim if succeeds and result is :comment(text) { schedule.is_comment(text) }

  line = bytes.utf8() else fail BoardMistake.not_utf8
  if line.has('\n') or line.has('\r') { panic("the file was split at every line break") }
  if line.starts_with("#") { return :comment(line) }
  strip_or_day_break(bytes) else fail BoardMistake.unknown_line
}

fn strip_or_day_break(line: [u8]) -> Entry? {
  claim result is not some(:comment(_))

  if is_day_break(line) { return :day_break }
  if line.count(byte => byte == '\t') != 4 { return none }

  (typed_number, some(rest)) = (try line.utf8()).cut('\t') else return none
  details = rest.split('\t').list()
  if not are_details(details) or sheet.has_control_character(typed_number) { return none }
  number = try labels.parse(typed_number)
  :strip(OldStrip { number, details: details.map(field => copy field) })
}

// A strip is written afresh, so anything in these fields besides their values would be erased.
fn are_details(fields: [Str]) -> Bool {
  fields.map(field => unicode.trim(field)) is [color, setting, time, eighths]
    and is_run_of(color, letters)
    and Setting.all.any(known => setting.equals_no_case_ascii(known.label))
    and Time.all.any(known => time.equals_no_case_ascii(known.label))
    and is_run_of(eighths, digits)
}

fn is_run_of(field: [u8], allowed: AsciiSet) -> Bool {
  not field.is_empty() and field.all(byte => allowed.has(byte))
}

fn is_day_break(line: [u8]) -> Bool {
  line.trim_end_chars(digits_and_padding).equals_no_case_ascii(board_file.end_of_day)
}
