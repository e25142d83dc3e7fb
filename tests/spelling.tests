// Which spellings are the same name, ID or scene number. The proofs about conflicts take that as
// given, so it's tested here, by what a caller gets for two sheets.

import stripboard
import system { FakeDisk }
import unicode
import ./helpers/disk { read_folder }

with Fs, Disk, FileInfo, FileControl = FakeDisk.new()

// Returns the kind of conflict between two sheets, or else how many rows their table has.
fn outcome(first: Str, second: Str) -> Text {
  Fs.write_file("a", "Eighths: 8\nSetting: INT\nTime: DAY\n{first}")
  Fs.write_file("b", "Eighths: 8\nSetting: INT\nTime: DAY\n{second}")
  board = read_folder() catch stripboard.Conflict(conflict) {
    return match conflict {
      :one_id_for_two_elements(_, _) => "one ID"
      :two_ids_for_one_element(_, _) => "two IDs"
      :one_scene_on_two_sheets(_, _, _) => "one scene"
    }
  }

  board.element_table().size.with_noun("row", "rows")
}

fn outcome_of_props(first: Str, second: Str) -> Text {
  outcome("Scene: 1\nProp: {first}", "Scene: 2\nProp: {second}")
}

fn expect_same_name(a: Str, b: Str) {
  expect outcome_of_props("1 = {a}", "1 = {b}") == "1 row"
  expect outcome_of_props("1 = {a}", "2 = {b}") == "two IDs"
}

fn expect_same_label(a: Str, b: Str) {
  expect outcome_of_props("{a} = Key", "{b} = Key") == "1 row"
  expect outcome_of_props("{a} = Key", "{b} = Map") == "one ID"
  expect outcome("Scene: {a}", "Scene: {b}") == "one scene"
}

fn chars_where(is_wanted: fn(Char) -> Bool) -> List<Char> {
  var found = List<Char>()
  for code in 0..=0x10ffff {
    if Char.of(u32(code)) is some(c) and is_wanted(c) { found.push(c) }
  }

  found
}

const invisible: List<Char> = chars_where(c => unicode.is_default_ignorable(c))

// Puts the character before, between and after all of the text's own.
fn scattered(text: Str, extra: Char) -> Text {
  "{extra}" + text.char_list().map(c => "{c}{extra}").join("")
}

test "what can't be seen never makes another name, ID or scene" {
  for c in invisible {
    expect_same_name("Ren\u{e9}e's hat", scattered(" Rene\u{301}e's  hat ", c))
    expect_same_label("P10", scattered(" p010 ", c))
  }
}

test "what can't be seen isn't a name, an ID or a scene number" {
  for c in invisible {
    for lines in ["Scene: {c}", "Scene: 1\nProp: {c} = Key", "Scene: 1\nProp: 1 = {c} {c}"] {
      expect outcome(lines, "Scene: 2") fails stripboard.BadSheet { file: "a", .. }
    }
  }
}

test "a letter's case never makes another name, ID or scene" {
  letters = unicode.case_pairs().filter_map(code => Char.of(u32(code)))
  for pair in letters.chunks(2) {
    expect_same_name("{pair[0]}", "{pair[1]}")
    expect_same_label("{pair[0]}", "{pair[1]}")
  }
}

// What's typed, and what an editor may put in its place, in English or in German.
table Keystroke  | typed: Str | typeset: Str {
  letter         | "a"        | "a"
  digit          | "7"        | "7"
  apostrophe     | "'"        | "\u{2019}"
  opening_single | "'"        | "\u{2018}"
  low_single     | "'"        | "\u{201a}"
  opening_double | "\""       | "\u{201c}"
  closing_double | "\""       | "\u{201d}"
  low_double     | "\""       | "\u{201e}"
  hyphen         | "-"        | "\u{2010}"
  fixed_hyphen   | "-"        | "\u{2011}"
  en_dash        | "-"        | "\u{2013}"
  em_dash        | "-"        | "\u{2014}"
  ellipsis       | "..."      | "\u{2026}"
}

test "the same keystrokes are the same name, ID or scene in any editor" (keys: List<Keystroke>) {
  typed = "x" + keys.map(key => key.typed).join("")
  typeset = "x" + keys.map(key => key.typeset).join("")
  expect_same_name(typed, typeset)
  expect_same_label(typed, typeset)
}

test "names, IDs and scenes that differ by a letter, a digit or a sign are different" {
  signs = chars_where(c => c is '!'..='~' and c is not 'a'..='z' | ',' | '#' | '=')
  for at, a in signs {
    for b in signs[..at] {
      expect outcome("Scene: 1{a}\nProp: 1{a} = Key {a}", "Scene: 1{b}\nProp: 1{b} = Key {b}")
        == "2 rows"
    }
  }
}

test "Turkish capitals, look-alikes and a later number's zeros are different" {
  (a, b) = each(("I\u{15f}\u{131}k", "I\u{15e}IK"), ("a", "\u{430}"), ("1", "\u{ff11}"))
  expect outcome_of_props("1 = {a}", "2 = {b}") == "2 rows"
  expect outcome("Scene: 101-01\nProp: 101-01 = Key", "Scene: 101-1\nProp: 101-1 = Map") == "2 rows"
}

test "angle quotes, and hyphens typed for a dash, don't hide a conflict" {
  (a, b) = each(
    (`"Wanted" poster`, "«Wanted» poster"),
    (`"Wanted" poster`, "»Wanted« poster"),
    (`"Wanted" poster`, "« Wanted » poster"),
    (`"Wanted" poster`, "«\u{a0}Wanted\u{a0}» poster"),
    ("'W'", "‹W›"),
    ("Key--brass", "Key—brass"),
  )

  for (first, second) in [(a, b), (b, a)] {
    expect outcome_of_props("P2 = {first}", "P3 = {second}") == "two IDs"
    expect read_folder() fails stripboard.Conflict(
      :two_ids_for_one_element(
        stripboard.Mention { file: "a", .. },
        stripboard.Mention { file: "b", .. },
      )
    )

    expect outcome_of_props("P2 = {first}", "P2 = {second}") == "1 row"
    row = read_folder().element_table()[0]
    expect row.element.name == first.replace("\u{a0}", " ") and row.scenes == ["1", "2"]
  }
}

test "another kind of quote, or none, or a space for a hyphen, makes another name" {
  (a, b) = each((`"W"`, "'W'"), (`"W"`, "W"), (`"W"`, "「W」"), ("Key-brass", "Key brass"))
  expect outcome_of_props("P2 = {a}", "P3 = {b}") == "2 rows"
}

test "in an ID or a scene number, angle quotes and a run of hyphens stay as they are" {
  (a, b) = each(("7--1", "7-1"), ("7«A»", `7"A"`), ("7‹A›", "7'A'"))
  expect outcome("Scene: {a}\nProp: {a} = Key", "Scene: {b}\nProp: {b} = Map") == "2 rows"
}

// The marks that README.md lists as the same in a name.
const alike_marks: List<Text> = ["\"“”„\u{201f}«»", "'‘’‚‛‹›", "-‐‑‒–—―"]

test "in a name, a mark is a quote or a hyphen just if README.md lists it as one" {
  marks = chars_where(c => unicode.category(c).label is "Pd" | "Ps" | "Pe" | "Pi" | "Pf")
  for c in marks + "\"'`\u{b4}\u{2bc}\u{2032}\u{2033}\u{2212}\u{ff02}\u{ff07}<>".char_list() {
    for alike in alike_marks {
      expect outcome_of_props("1 = a{alike[..1]}b", "2 = a{c}b")
        == if alike.contains("{c}") { "two IDs" } else { "2 rows" }
    }
  }
}

// A part of a name, and another way to type it.
table Retyped    | plain: Str | other: Str {
  letter         | "a"        | "a"
  space          | " "        | "\u{a0}"
  opening_angles | "\""       | "« "
  closing_angles | "\""       | "\u{202f}»"
  spaced_double  | "\""       | " \u{200b} „\u{a0}"
  opening_angle  | "'"        | "‹"
  closing_angle  | "'"        | " ›"
  spaced_single  | "'"        | " ' "
  two_hyphens    | "-"        | "--"
  dash           | "---"      | "—"
  mixed_dashes   | "-"        | "–\u{ad}-―"
}

test "however a name's quotes and dashes are typed, it's the same name" (parts: List<Retyped>) {
  expect_same_name(
    "x" + parts.map(part => part.plain).join(""),
    "x" + parts.map(part => part.other).join(""),
  )
}

test "no other space, quote or hyphen in a name is ignored" {
  parts: List<Text> = ["", "a", "\"", "'", "-", " "]
  middles = Set.of(parts.flat_map(a => parts.flat_map(b => parts.map(c => a + b + c))))
  names = middles.keys().filter(middle => {
    not ["  ", "--", " \"", "\" ", " '", "' "].any(ignored => middle.contains(ignored))
  })

  props = List.filled_by(names.size, at => "Prop: {at} = x{names[at]}x")
  expect outcome("Scene: 1\n{props.join("\n")}", "Scene: 2") == "{names.size} rows"
}
