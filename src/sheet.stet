// Reads the text of one breakdown sheet. README.md describes the format.

import unicode
import ./element { Category, Element, fits_on_a_line }
import ./labels
import ./scene { Eighths, Scene, Setting, Time }
import ./spelling
import ./text_lines { has_control_character, with_plain_line_breaks }

// The most that a sheet's file may hold.
pub const max_bytes = 1_048_576

// `file` is the sheet's path inside the folder, and `earlier_number` is from its Was line.
pub type Sheet {
  pub readonly file: Text,
  pub readonly scene: Scene,
  pub readonly earlier_number: Text?,
  pub readonly elements: List<Element>,
}
  // Nothing on a sheet could break a line of the board's file.
  claim labels.is_label(@scene.number) and @elements.all(fits_on_a_line)

// What a sheet may say only once. It has to say each of them but `was`.
pub type Field = scene | eighths | setting | time | was

pub type Mistake =
  | unknown_line
  | control_character
  | missing(Field)
  | repeated(Field)
  | invalid(Field)
  | invalid_element
  | second_element
  | comment_after_element
  | too_large

// `line` counts from 1, and is none if the mistake is a missing field or the file's size.
pub data BadSheet { file: Text, line: Int?, mistake: Mistake }

table hint(field: Field) -> Str {
  :scene   => "one word without , or # or =, such as 12A"
  :eighths => "a whole number of eighths, such as 11"
  :setting => "INT or EXT"
  :time    => "DAY or NIGHT"
  :was     => "the scene's earlier number, as one word without , or # or ="
}

pub Mistake is Shown {
  fn text(self) -> Text {
    match self {
      :unknown_line => "expected Scene:, Eighths:, Setting:, Time:, Was:, Cast:, Prop: or Vehicle:"
      :control_character => "the line has a control character"
      :missing(field) => "the {field.name} line is missing"
      :repeated(field) => "the sheet already has a line for {field.name}"
      :invalid(field) => "{field.name} must be {hint(field)}"
      :invalid_element => "expected a one-word ID without , or # and a name, as in P4 = Brass key"
      :second_element => "a name can't have =, since each element needs a line of its own"
      :comment_after_element => "this # begins a comment, and each comment needs a line of its own"
      :too_large => "a sheet may have at most {max_bytes.with_commas()} bytes"
    }
  }
}

pub BadSheet is Shown {
  fn text(self) -> Text {
    if @line is some(line) { "{@file}:{line}: {@mistake}" } else { "{@file}: {@mistake}" }
  }
}

// What the lines so far have said.
type Draft {
  number: Text? = none,
  eighths: Eighths? = none,
  setting: Setting? = none,
  time: Time? = none,
  earlier_number: Text? = none,
  elements: List<Element> = [],
}
  claim if @number is some(number) { labels.is_label(number) }
  claim @elements.all(fits_on_a_line)

pub fn parse(file: Str, text: Str) -> Sheet {
  claim if succeeds { result.file == file }

  plain = with_plain_line_breaks(text).into_text() else panic("only whole characters were replaced")
  var draft = Draft {}
  for index, line in plain.lines() {
    draft.add_line(line) catch mistake { fail BadSheet { file, line: index + 1, mistake } }
  }

  scene = draft.scene() catch mistake { fail BadSheet { file, line: none, mistake } }
  Sheet { file, scene, earlier_number: draft.earlier_number, elements: draft.elements }
}

fn Draft.add_line(edit self, typed: Str) {
  line = unicode.words(typed).join(" ")
  if line.is_empty() or line.starts_with("#") { return }
  if has_control_character(line) { fail Mistake.control_character }

  // An unknown line is refused, since skipping a misspelled one would leave a prop off the board.
  (label, some(rest)) = line.cut(':') else fail Mistake.unknown_line
  key = label.trim().lower_ascii()
  value = rest.trim()
  if Category.from_name(key) is some(category) {
    @elements.push(parse_element(category, value))
    return
  }

  field = Field.from_name(key) else fail Mistake.unknown_line
  match field {
    :scene => set_once(edit @number, field, labels.parse(value))
    :eighths => set_once(edit @eighths, field, parse_eighths(value))
    :setting => set_once(edit @setting, field, parse_setting(value))
    :time => set_once(edit @time, field, Time.from_name(value.lower_ascii()))
    :was => set_once(edit @earlier_number, field, labels.parse(value))
  }
}

fn Draft.scene(self) -> Scene {
  Scene {
    number: @number else fail Mistake.missing(:scene),
    eighths: @eighths else fail Mistake.missing(:eighths),
    setting: @setting else fail Mistake.missing(:setting),
    time: @time else fail Mistake.missing(:time),
  }
}

fn set_once<T: Owned>(edit slot: T?, field: Field, take parsed: T?) {
  if slot is not none { fail Mistake.repeated(field) }
  if parsed is none { fail Mistake.invalid(field) }
  slot = parsed
}

fn parse_eighths(value: Str) -> Eighths? { try value.bytes.parse_digits(10) }

fn parse_setting(value: Str) -> Setting? {
  match value.lower_ascii() {
    "int" | "int." | "interior" => :interior
    "ext" | "ext." | "exterior" => :exterior
    else => none
  }
}

// Without the =, a forgotten ID would turn "Old Tom" into Tom with the ID OLD.
fn parse_element(category: Category, value: Str) -> Element {
  (typed_id, some(name)) = value.cut('=') else fail Mistake.invalid_element
  id = labels.parse(typed_id) else fail Mistake.invalid_element
  parsed = Element { id, category, name: name.trim() }
  visible_name = spelling.plain(name)
  if visible_name.is_empty() or not fits_on_a_line(parsed) { fail Mistake.invalid_element }

  // As part of the name, a second element would be lost, and a comment could hide a conflict.
  if visible_name.has('=') { fail Mistake.second_element }
  if visible_name.split(' ').any(begins_comment) { fail Mistake.comment_after_element }
  parsed
}

// A # before a digit is a number sign, as in "Guard #2".
fn begins_comment(word: Str) -> Bool {
  word.strip_prefix("#") is some(rest) and not labels.starts_with_digit(rest)
}
