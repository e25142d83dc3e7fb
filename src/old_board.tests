import /tests/helpers/text { OnOneLine, line_breaks, message_of }

const top = "stripboard 1\n[strips]\n"

// The first of these lines is line 3 of the file.
fn parse_between_headings(lines: [u8]) -> List<Entry> {
  parse("board", concat([top, lines, "\n[elements]\n"]))
}

fn strip(number: Str) -> Entry {
  :strip(OldStrip { number, details: ["red", "INT", "DAY", "8"] })
}

fn refusal(contents: [u8]) -> Text { message_of(() => parse("board", contents)) }

test "strips, day breaks and comments come back in their order, whatever ends or pads a line" {
  lines = [
    "stripboard 1",
    "[strips]",
    "# Move these lines into shooting order.",
    "2\tred\tINT\tDAY\t8",
    "",
    "# scene\tcolor\tsetting\ttime\teighths",
    "end of day",
    "#  Pier\t\t4\u{a0}",
    "1\tred\tINT\tDAY\t8",
    "[elements]",
  ]
  pad = each("", " ", "\t \t")
  ending = each(line_breaks)
  text = lines.map(line => "{pad}{line}{pad}").join(ending)
  expect parse("board", text)
    == [strip("2"), :day_break, :comment("#  Pier\t\t4\u{a0}"), strip("1")]
  expect parse("board", text.replace("end of day", "Lunch")) fails BadBoard { line: 7, .. }
}

fn would_be_scheduled(line: [u8]) -> Bool {
  (parse_between_headings(line) is [:strip(_) | :day_break]) catch BadBoard(_) { false }
}

test "outside the headings, only a strip or a day break matters" (
  before: List<u8>,
  after: List<u8>,
) {
  // An earlier [strips] would be the heading, unless it shares its line.
  above = before.replace("[strips]", "see [strips]")
  contents = concat([above, "\n[elements]\n[strips]\n# Pier\n[elements]\n", after, "\n[strips]\nx"])
  plain = with_plain_line_breaks(contents)
  if plain.split('\n').list().find_where(line => would_be_scheduled(line)) is some(index) {
    expect refusal(contents).starts_with("board:{index + 1}: a strip or a day break can't be")
  } else {
    expect parse("board", contents) == [:comment("# Pier")]
  }
}

expect parse("board", "[strips]\n[elements]\n[strips]\n# Pier\n[elements]\n") == []

test "a day break may be in any case, with any digits after it" {
  line = each("end of day", "END OF DAY", "End Of Day7", "end of day\t1\t2\t3\t4", "end of day 1 2")
  expect parse_between_headings(line) == [:day_break]
  expect parse_between_headings(line + "9".repeat(40)) == [:day_break]
}

test "a strip's scene number may be spelled as a sheet's may" {
  number = each("12a", "012A", "12A ", "\u{a0}12A", "1\u{200b}2a", "\u{feff}12A")
  expect parse_between_headings("{number}\tred\tINT\tDAY\t8") == [strip("12A")]
}

test "a strip's other fields are kept as they were typed" {
  expect parse_between_headings("1\tPink \t int\tday\t08")
    == [:strip(OldStrip { number: "1", details: ["Pink ", " int", "day", "08"] })]
}

const strip_fields: List<Text> = ["3", "green", "EXT", "NIGHT", "18"]

// Returns true if the line is a strip with this text as one of its fields, or false if it's
// refused.
fn is_strip_with(column: Int, field: Str) -> Bool {
  var fields = copy strip_fields
  fields[column] = field
  entries = parse_between_headings(fields.join("\t")) catch BadBoard { line: 3, .. } {
    return false
  }

  expect entries is [:strip(_)]
  true
}

// A strip's line is written afresh, so whatever else it was allowed to hold would be erased.
test "words beside any of a strip's fields are refused" (words: OnOneLine) {
  for column, field in strip_fields {
    expect not is_strip_with(column, "{field} x{words}")
    expect not is_strip_with(column, "x{words} {field}")
  }
}

test "a strip's values take only their own characters, and spaces around them" {
  signs = List.filled_by(95, at => Char(u8(32 + at)))
  for c in signs + "\0\u{a0}\u{e9}\u{212a}\u{662}\u{ff11}\u{200b}".char_list() {
    for column in 1..5 {
      field = strip_fields[column]
      belongs = (column == 1 and c is 'a'..='z' | 'A'..='Z') or (column == 4 and c is '0'..='9')
      expect is_strip_with(column, "{c}") == belongs
      for at in 0..=field.size {
        is_padding = c is ' ' | '\u{a0}' and (at == 0 or at == field.size)
        expect is_strip_with(column, "{field[..at]}{c}{field[at..]}") == (belongs or is_padding)
      }
    }
  }
}

test "a strip's setting and time are the board's own words, in any case" {
  word = each("INT", "ext", "Day", "nIGHT", "", "INT.", "interior", "INT/EXT", "DUSK", "\u{131}nt")
  expect is_strip_with(2, word) == (word is "INT" | "ext")
  expect is_strip_with(3, word) == (word is "Day" | "nIGHT")
}

test "a strip's length may have any number of digits" { expect is_strip_with(4, "9".repeat(40)) }

test "any other line is refused" {
  line = each(
    "Lunch",
    "7",
    "[strips]",
    "[Elements]",
    "end of days",
    "end  of day",
    "end of day #1",
    "end of day \u{ff11}",
    "1 end of day",
    "\u{a0}",
    "\u{a0}# Pier",
    "1 red INT DAY 8",
    "1\tred\tINT\tDAY\t",
    "1\t\tINT\tDAY\t8",
    "1\t\t INT\t#\t08",
    "1\ta\tb\tc\td",
    "\tred\tINT\tDAY\t8",
    "1\tred\tINT\tDAY\t8\te",
    "1 A\tred\tINT\tDAY\t8",
    "1,2\tred\tINT\tDAY\t8",
    "1#\tred\tINT\tDAY\t8",
    "1\u{1}\tred\tINT\tDAY\t8",
    "\u{200b}\tred\tINT\tDAY\t8",
  )

  expect parse_between_headings(line) fails BadBoard { line: 3, mistake: :unknown_line, .. }
}

test "the first bad line is the one that's named" {
  repeat = "01\tred\tINT\tDAY\t8\n"
  start = "{top}1\tred\tINT\tDAY\t8\n\n"
  expect refusal(concat([start, repeat, "Lunch\n[elements]"]))
    == "board:5: scene 1 already has a strip on line 3"
  expect refusal(concat([start, "# Caf", [0xe9], "\n", repeat, "[elements]"]))
    == "board:5: the line isn't UTF-8"
  expect refusal(concat([start, "Lunch\n", [0xe9], "\n[elements]"]))
    .starts_with("board:5: expected a strip")
}

test "a missing heading is reported before any line" {
  expect refusal(each("stripboard 1", "stripboard 1\nLunch\n[elements]"))
    == "board: the [strips] heading is missing"
  expect refusal(each(top, "{top}1\tcast\tMara\t1", "stripboard 1\n[elements]\n[strips]"))
    == "board: the [elements] heading is missing"
}
