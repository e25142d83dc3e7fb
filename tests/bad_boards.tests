// The boards that an update refuses, and the stray lines that it passes over.

import stripboard { BadBoard }
import system { FakeDisk }
import ./helpers/directors_board {
  directors_board, directors_lines, has_no_news, path, refusal, saved, set_up, typed_breaks, update,
}
import ./helpers/disk { numbers }

with Fs, Disk, FileInfo, FileControl = FakeDisk.new()

test "a file that isn't a board isn't updated" {
  set_up(each("", "Call the caterer", "Notes\n[strips]\n[elements]\n"))
  expect refusal() == "{path} isn't a board, so it wasn't replaced or updated"
}

test "a line that isn't understood fails the update" {
  (number, line) = each<(Int, Str)>(
    (10, "Lunch"),
    (10, "End of day 1, early wrap"),
    (8, "3\tgreen\tEXT\tNIGHT\t18\tneeds a crane"),
  )

  set_up(directors_board([(number, line)]))
  expect refusal().starts_with("{path}:{number}: expected a strip")
}

test "a note on a strip's line, or a row that isn't a strip, fails the update" {
  (before, after, number) = each<(Str, Str, Int)>(
    ("NIGHT\t18", "NIGHT\t18 # needs a crane", 8),
    ("EXT\tNIGHT", "EXT (pier)\tNIGHT", 8),
    ("\nend of day\t1\t21", " end of day", 9),
    ("2\tyellow", "LUNCH\t13:00\tto\t14:00\tpier\n2\tyellow", 9),
  )

  set_up(directors_board().replace(before, after))
  expect refusal().starts_with("{path}:{number}: expected a strip")
}

test "a scene with two strips fails the update" {
  set_up(directors_board([(13, "03\tgreen\tEXT\tNIGHT\t18")]))
  expect refusal() == "{path}:13: scene 3 already has a strip on line 8"
  expect update() fails BadBoard {
    line: 13,
    mistake: :repeated_scene(stripboard.Repeat { scene: "3", first_line: 8 }),
    ..,
  }
}

test "two strips fail the update even if their scene has no sheet" {
  set_up(directors_board([(9, "9\twhite\tINT\tDAY\t1"), (13, "09\twhite\tINT\tDAY\t1")]))
  expect refusal() == "{path}:13: scene 9 already has a strip on line 9"
}

const outside = "a strip or a day break can't be outside the [strips] and [elements] headings"

fn with_strip_3_above_the_heading() -> Text {
  strip = "{directors_lines[1]}\n"
  directors_board().replace(strip, "").replace("[strips]", "{strip}[strips]")
}

test "a strip or a day break outside the headings fails the update" {
  (text, number) = each<(Text, Int)>(
    (with_strip_3_above_the_heading(), 4),
    (directors_board() + "End of day\n", 19),
    (with_strip_3_above_the_heading() + "End of day\n", 4),
  )

  set_up(text)
  expect refusal() == "{path}:{number}: {outside}"
}

test "wherever a strip or a day break is moved, it's kept or the update fails at its line" {
  text = directors_board()
  var lines = text.lines().map(line => copy line)
  moved = lines.remove(each(7..13))
  at = each(1..=lines.size)
  is_inside = lines[..at].has("[strips]") and lines[at..].has("[elements]")
  lines.insert(at, each(moved, " {moved.upper_ascii()}\t"))
  set_up(lines.join(each("\n", "\r\n", "\u{2028}")))
  if is_inside {
    result = update()
    expect result.added == [] and result.dropped == [] and result.board.days().size == 2
  } else {
    expect refusal() == "{path}:{at + 1}: {outside}"
  }
}

test "a missing heading comes first, and then the first bad line on either side of them" {
  set_up(directors_board([(10, "Lunch")]) + "End of day\n")
  expect refusal().starts_with("{path}:10: expected a strip")

  set_up(with_strip_3_above_the_heading().replace("# Harbor", "Lunch"))
  expect refusal() == "{path}:4: {outside}"

  set_up(with_strip_3_above_the_heading().lines()[..13].join("\n") + "\n")
  expect refusal() == "{path}: the [elements] heading is missing"
}

test "other lines outside the headings are passed over" {
  (before, after) = each(
    ("37\n\n", "37\nDraft 2\n"),
    ("37\n\n", "37\n# 3\tgreen\tEXT\tNIGHT\t18\n"),
    ("Mara\t1, 2, 3", "Mara\t1\t 2"),
  )

  set_up(directors_board().replace(before, after))
  expect saved() != directors_board()
  expect has_no_news(update()) and saved() == directors_board()
}

test "a strip with a note is no strip outside the headings, so its scene loses its day" {
  set_up(with_strip_3_above_the_heading().replace("NIGHT\t18", "NIGHT\t18 # needs a crane"))
  result = update()
  day = result.board.days()[0]
  expect numbers(day.scenes) == ["2"] and day.eighths == 3
  expect result.added == ["3"] and numbers(result.board.unscheduled()) == ["1", "3"]
}

test "a board that's cut off fails the update" {
  set_up(directors_board(typed_breaks).lines()[..13].join("\n") + each("", "\n"))
  expect refusal() == "{path}: the [elements] heading is missing"
  expect update() fails BadBoard { line: none, mistake: :no_elements_heading, .. }
}
