// Updating one small board: four sheets, and a director who has arranged them into two days.

import file_details
import grants { fake_folder }
import io
import stripboard { BadBoard, Update }
import system { FakeDisk }
import tasks
import ./helpers/directors_board {
  after_first_day, directors_board, directors_lines, file_of, has_no_news, mara, new_board,
  new_lines, path, put_sheets, refusal, rows, saved, set_up, typed_breaks, update,
}
import ./helpers/disk { expect_notes_to_survive_a_race, numbers, put_sheet, read_file }

with Fs, Disk, FileInfo, FileControl = FakeDisk.new()

test "an update numbers the days and adds them up, and a second one changes nothing" {
  put_sheets()
  name = each(path, "board")
  Fs.write_file(name, directors_board(typed_breaks))
  for _ in 0..2 {
    result = update(name)
    expect read_file(name) == directors_board()
    expect result.board.total_eighths == 37 and has_no_news(result)
    expect numbers(result.board.strips()) == ["3", "2", "4", "1"]
    expect result.board.days().map(day => (numbers(day.scenes).join(" "), day.eighths))
      == [("3 2", 21), ("4", 5)]
    expect numbers(result.board.unscheduled()) == ["1"]
    expect result.board.element_table()[0].scenes == ["1", "2", "3"]
  }
}

test "a revision drops, changes and adds strips" {
  set_up(directors_board(typed_breaks))
  io.remove("4.txt")
  put_sheet("2", mara, 7, "INT", "NIGHT")
  put_sheet("2A", mara, 4, "EXT", "DAY")
  put_sheet("A1", "", 2, "INT", "DAY")
  result = update()
  lines: List<Text> = [
    "# Harbor",
    "3\tgreen\tEXT\tNIGHT\t18",
    "2\tblue\tINT\tNIGHT\t7",
    "end of day\t1\t25",
    "end of day\t2\t0",
    "1\twhite\tINT\tDAY\t11",
    "A1\twhite\tINT\tDAY\t2",
    "2A\tyellow\tEXT\tDAY\t4",
  ]
  expect saved() == file_of(lines, 42, ["1\tcast\tMara\t1, 2, 2A, 3"])
  expect result.added == ["A1", "2A"] and result.dropped == ["4"] and result.changed == ["2"]
}

test "the sheets win over the director's edits to strips" {
  set_up(directors_board([
    (8, "# 3\tgreen\tEXT\tNIGHT\t18"),
    (9, "002\tyellow\tEXT\tDAY\t3"),
    (11, "4\tpink\tINT\tNIGHT\t5"),
  ]))

  result = update()
  expect saved() == file_of([
    "# Harbor",
    "# 3\tgreen\tEXT\tNIGHT\t18",
    "2\tyellow\tEXT\tDAY\t3",
    "end of day\t1\t3",
    "4\tblue\tINT\tNIGHT\t5",
    "end of day\t2\t5",
    "1\twhite\tINT\tDAY\t11",
    "3\tgreen\tEXT\tNIGHT\t18",
  ])
  expect result.added == ["3"] and result.dropped == [] and result.changed == ["4"]
}

test "deleted strips come back unscheduled, and leave their days empty" {
  set_up(file_of(["# Harbor", "end of day\t1\t21", "end of day\t2\t5"]))
  result = update()
  expect saved() == file_of(["# Harbor", "end of day\t1\t0", "end of day\t2\t0"] + new_lines())
  expect result.board.days().map(day => day.scenes.size) == [0, 0]
  expect result.added == ["1", "2", "3", "4"]
    and numbers(result.board.unscheduled()) == result.added
}

test "a board with nothing between its headings becomes a new board" {
  set_up(directors_board().replace("{directors_lines.join("\n")}\n", ""))
  _ = update()
  expect saved() == new_board()
}

test "the total and the table are made afresh from the sheets" {
  set_up(directors_board().replace("eighths\t37", "eighths\t99"))
  put_sheet("1", "", 11, "INT", "DAY")
  put_sheet("2", "Cast: 1 = MARA", 3, "EXT", "DAY")
  put_sheet("4", mara, 5, "INT", "NIGHT")
  expect has_no_news(update())
  expect saved() == directors_board().replace(rows.join("\n"), "1\tcast\tMARA\t2, 3, 4")
}

test "a dropped scene whose sheet comes back is unscheduled" {
  set_up()
  io.rename("4.txt", ".4.txt")
  expect update().dropped == ["4"]

  io.rename(".4.txt", "4.txt")
  result = update()
  expect saved() == file_of(after_first_day([
    "end of day\t2\t0",
    "1\twhite\tINT\tDAY\t11",
    "4\tblue\tINT\tNIGHT\t5",
  ]))
  expect result.added == ["4"] and result.dropped == []
  expect result.changed == [] and result.renumbered == []
  expect numbers(result.board.unscheduled()) == ["1", "4"]
}

test "the package's own comments are passed over anywhere, unless they're reworded" {
  columns = "# scene\tcolor\tsetting\ttime\teighths\n"
  reworded = "# Move these lines, please."
  set_up(
    directors_board()
      .replace("# Move these lines into shooting order.\n{columns}", "{reworded}\n")
      .replace("DAY\t11\n", "DAY\t11\n{columns}")
  )

  expect has_no_news(update())
  expect saved() == directors_board().replace("# Harbor", "{reworded}\n# Harbor")
}

test "an update takes the longest total that fits, and no more" {
  set_up()
  put_sheet("3", mara, 9223372036854775788, "EXT", "NIGHT")
  result = update()
  expect result.board.total_eighths == 9223372036854775807 and result.changed == ["3"]
  expect result.board.days()[0].eighths == 9223372036854775791

  set_up()
  put_sheet("3", mara, 9223372036854775789, "EXT", "NIGHT")
  expect update() fails stripboard.TooLong {}

  // A conflict is reported before the length.
  put_sheet("3", "Cast: 1 = Ines", 9223372036854775789, "EXT", "NIGHT")
  expect update() fails stripboard.Conflict(_)
  expect saved() == directors_board()
}

test "an update from a folder with no sheets drops no strip" {
  set_up()
  for number in 1..=4 { fake_folder().remove("{number}.txt") }
  expect update() fails stripboard.NoSheets {}
  expect saved() == directors_board()
}

test "a board that has been through a spreadsheet is updated, if its strips are UTF-8" {
  lines =
    directors_board(typed_breaks).lines().map(line => "{line}{"\t".repeat(5 - line.count("\t"))}\r")
  contents = "\u{feff}{lines.join("")}".bytes.replace("Mara", concat(["Mar", [0xe9], "a"]))
  set_up(contents)
  expect has_no_news(update())
  expect saved() == directors_board()

  set_up(contents.replace("Harbor", concat(["Harb", [0xe9], "or"])))
  expect refusal() == "{path}:7: the line isn't UTF-8"
}

test "a line that isn't understood fails the update" {
  (number, line) = each<(Int, Str)>(
    (10, "Lunch"),
    (10, "End of day 1, early wrap"),
    (8, "3\tgreen\tEXT\tNIGHT\t18\tneeds a crane"),
  )

  set_up(directors_board([(number, line)]))
  expect refusal().starts_with("{path}:{number}: expected a strip")
}

test "a note on a strip's line, or a row that isn't a strip, fails the update" {
  (before, after, number) = each<(Str, Str, Int)>(
    ("NIGHT\t18", "NIGHT\t18 # needs a crane", 8),
    ("EXT\tNIGHT", "EXT (pier)\tNIGHT", 8),
    ("\nend of day\t1\t21", " end of day", 9),
    ("2\tyellow", "LUNCH\t13:00\tto\t14:00\tpier\n2\tyellow", 9),
  )

  set_up(directors_board().replace(before, after))
  expect refusal().starts_with("{path}:{number}: expected a strip")
}

test "case and spaces don't stop a line from being a strip, but it's listed as changed" {
  set_up(directors_board([(11, "04\tPink\t ext \tday\t007")]))
  result = update()
  expect saved() == directors_board()
  expect result.changed == ["4"] and result.added == [] and result.dropped == []
}

test "a scene with two strips fails the update" {
  set_up(directors_board([(13, "03\tgreen\tEXT\tNIGHT\t18")]))
  expect refusal() == "{path}:13: scene 3 already has a strip on line 8"
  expect update() fails BadBoard {
    line: 13,
    mistake: :repeated_scene(stripboard.Repeat { scene: "3", first_line: 8 }),
    ..,
  }
}

test "two strips fail the update even if their scene has no sheet" {
  set_up(directors_board([(9, "9\twhite\tINT\tDAY\t1"), (13, "09\twhite\tINT\tDAY\t1")]))
  expect refusal() == "{path}:13: scene 9 already has a strip on line 9"
}

const outside = "a strip or a day break can't be outside the [strips] and [elements] headings"

fn with_strip_3_above_the_heading() -> Text {
  strip = "{directors_lines[1]}\n"
  directors_board().replace(strip, "").replace("[strips]", "{strip}[strips]")
}

test "a strip or a day break outside the headings fails the update" {
  (text, number) = each<(Text, Int)>(
    (with_strip_3_above_the_heading(), 4),
    (directors_board() + "End of day\n", 19),
    (with_strip_3_above_the_heading() + "End of day\n", 4),
  )

  set_up(text)
  expect refusal() == "{path}:{number}: {outside}"
}

test "wherever a strip or a day break is moved, it's kept or the update fails at its line" {
  text = directors_board()
  var lines = text.lines().map(line => copy line)
  moved = lines.remove(each(7..13))
  at = each(1..=lines.size)
  is_inside = lines[..at].has("[strips]") and lines[at..].has("[elements]")
  lines.insert(at, each(moved, " {moved.upper_ascii()}\t"))
  set_up(lines.join(each("\n", "\r\n", "\u{2028}")))
  if is_inside {
    result = update()
    expect result.added == [] and result.dropped == [] and result.board.days().size == 2
  } else {
    expect refusal() == "{path}:{at + 1}: {outside}"
  }
}

test "a missing heading comes first, and then the first bad line on either side of them" {
  set_up(directors_board([(10, "Lunch")]) + "End of day\n")
  expect refusal().starts_with("{path}:10: expected a strip")

  set_up(with_strip_3_above_the_heading().replace("# Harbor", "Lunch"))
  expect refusal() == "{path}:4: {outside}"

  set_up(with_strip_3_above_the_heading().lines()[..13].join("\n") + "\n")
  expect refusal() == "{path}: the [elements] heading is missing"
}

test "other lines outside the headings are passed over" {
  (before, after) = each(
    ("37\n\n", "37\nDraft 2\n"),
    ("37\n\n", "37\n# 3\tgreen\tEXT\tNIGHT\t18\n"),
    ("Mara\t1, 2, 3", "Mara\t1\t 2"),
  )

  set_up(directors_board().replace(before, after))
  expect saved() != directors_board()
  expect has_no_news(update()) and saved() == directors_board()
}

test "a strip with a note is no strip outside the headings, so its scene loses its day" {
  set_up(with_strip_3_above_the_heading().replace("NIGHT\t18", "NIGHT\t18 # needs a crane"))
  result = update()
  day = result.board.days()[0]
  expect numbers(day.scenes) == ["2"] and day.eighths == 3
  expect result.added == ["3"] and numbers(result.board.unscheduled()) == ["1", "3"]
}

test "a board that's cut off fails the update" {
  set_up(directors_board(typed_breaks).lines()[..13].join("\n") + each("", "\n"))
  expect refusal() == "{path}: the [elements] heading is missing"
  expect update() fails BadBoard { line: none, mistake: :no_elements_heading, .. }
}

test "a free name gets a new board" {
  set_up(directors_board(typed_breaks))
  result = update("free")
  expect read_file("free") == new_board()
  expect result.board.days().is_empty() and numbers(result.board.unscheduled()) == result.added
  expect result.added == ["1", "2", "3", "4"] and result.dropped == [] and result.changed == []
}

test "a file that isn't a board isn't updated" {
  set_up(each("", "Call the caterer", "Notes\n[strips]\n[elements]\n"))
  expect refusal() == "{path} isn't a board, so it wasn't replaced or updated"
}

test "replacing starts again in script order, whatever the director wrote" {
  set_up(each(directors_board(typed_breaks), directors_board([(10, "Lunch")]), ""))
  made = stripboard.write(fake_folder().readable, fake_folder(), path, :replace)
  expect saved() == new_board() and made.days().is_empty()
}

test "the sheets' problems come first" {
  set_up(each(directors_board(typed_breaks), directors_board([(10, "Lunch")]), "Call the caterer"))
  put_sheet("4", "Prop: P1 = Key\nCast: 1 = Ines", 5, "INT", "NIGHT")
  expect refusal() == `ID 1 is cast "Mara" in 1.txt, but cast "Ines" in 4.txt`
  expect update() fails stripboard.Conflict(_)
}

test "a bad Was line, or a second one, fails at its line" {
  set_up(directors_board(typed_breaks))
  (lines, number) =
    each<(Str, Int)>(("Was:", 6), ("Was: 8, 9", 6), ("Was: scene 8", 6), ("Was: 8\nWas: 8", 7))

  put_sheet("4", "Prop: P1 = Key\n{lines}", 5, "INT", "NIGHT")
  expect refusal().starts_with("4.txt:{number}: ")
  expect update() fails stripboard.BadSheet { file: "4.txt", .. }
}

test "a scene number with a = fails at its line, on a sheet or on the board" {
  set_up()
  cast = "Cast:1=Mara;Cast:2=Tom"
  Fs.write_file("4.txt", read_file("4.txt").replace("Scene: 4", "Scene:4;{cast}"))
  expect update() fails stripboard.BadSheet { file: "4.txt", line: 1, .. }

  put_sheet("4", "Prop: P1 = Key\nWas:8;{cast}", 5, "INT", "NIGHT")
  expect update() fails stripboard.BadSheet { file: "4.txt", line: 6, .. }
  expect saved() == directors_board()

  set_up(directors_board().replace("\n4\tblue", "\n4=A\tblue"))
  expect refusal().starts_with("{path}:11: expected a strip")
}

test "whatever fails, an update leaves the director's board or the updated one" {
  set_up(directors_board(typed_breaks))
  is_saved = simulate(() => has_no_news(update())) catch io.Error(_) { false }
  expect Fs.files[path] == directors_board()
    or (not is_saved and Fs.files[path] == directors_board(typed_breaks))
}

test "a power cut leaves the director's board or the updated one" {
  put_sheets()
  fake_folder().save("board", directors_board(typed_breaks))
  Disk.power_loss_after = each(0..10)
  is_saved = has_no_news(update("board")) catch io.Error(_) { false }
  Disk.restart(each(0..10))
  expect read_file("board") == directors_board()
    or (not is_saved and read_file("board") == directors_board(typed_breaks))
}

test "a board that can't be read, or saved, stays as it was" {
  set_up(directors_board(typed_breaks))
  Fs.free_bytes = 0
  expect update() fails io.Error { reason: :full, .. }
  file_details.chmod(path, 0o200)
  expect update() fails io.Error { reason: :denied, .. }
  expect Fs.files[path] == directors_board(typed_breaks)
}

test "several callers can update one board at once" {
  put_sheets()
  Fs.write_file("board", directors_board(typed_breaks))
  results = simulate(only: [], () => tasks.map([1, 2, 3], _ => update("board")))
  expect results.all(has_no_news) and read_file("board") == directors_board()
}

test "an update doesn't overwrite a file that takes a free name during the call" {
  put_sheets()
  expect_notes_to_survive_a_race(".free", () => update(".free"))
}

// Opens the board as an editor does to save it, which empties it.
fn open_in_editor() -> io.File {
  file = io.open_to_write(path)
  file.resize(0)
  file
}

test "an update refuses the board while an editor has emptied it to save it" {
  set_up()
  file = open_in_editor()
  expect refusal().starts_with("{path} isn't a board")
  file.add(directors_board())
  expect saved() == directors_board()
}

test "however much of the board an editor has written, an update leaves the schedule" {
  text = directors_board()
  set_up(text)
  for written in 0..=text.size {
    file = open_in_editor()
    file.add(text[..written])
    _ = has_no_news(update()) catch stripboard.NotABoard(_) | BadBoard(_) { false }
    file.add(text[written..])
    expect saved() == text
  }
}

test "whenever an editor saves the board during an update, the schedule is kept" {
  text = directors_board()
  set_up(text)
  began = Clock.monotonic()
  _ = update()
  length = Clock.monotonic() - began

  (delay, pause) = (length * each(0..=30) / 30, each(length / 10, length))
  written = each(0, text.size / 2, text.size - 5)
  _ = tasks.all(
    () => has_no_news(update()) catch stripboard.NotABoard(_) | BadBoard(_) { false },
    () => {
      _ = tasks.sleep(delay)
      file = open_in_editor()
      file.add(text[..written])
      _ = tasks.sleep(pause)
      file.add(text[written..])
    },
  )

  expect saved() == text
}

fn renumberings(result: Update) -> List<Text> {
  result.renumbered.map(strip => "{strip.old_number} to {strip.new_number}")
}

// Changes scene 4's sheet to scene 1A's, with this line added.
fn move_scene_4(line: Str = "Was: 4") {
  io.remove("4.txt")
  put_sheet("1A", "Prop: P1 = Key\n{line}", 5, "INT", "NIGHT")
}

fn expect_second_update_to_change_nothing() {
  before = saved()
  expect has_no_news(update()) and saved() == before
}

test "a renumbered scene keeps its place and its day" {
  set_up()
  move_scene_4()
  result = update()
  expect saved()
    == directors_board().replace("\n4\tblue", "\n1A\tblue").replace("Key\t4", "Key\t1A")
  expect numbers(result.board.days()[1].scenes) == ["1A"]
  expect renumberings(result) == ["4 to 1A"]
  expect result.added == [] and result.dropped == [] and result.changed == []
  expect_second_update_to_change_nothing()
}

test "renumbered strips are listed in the board's order, and as changed by their new numbers" {
  set_up()
  io.remove("2.txt")
  io.remove("3.txt")
  put_sheet("5", "{mara}\nWAS: 002", 7, "INT", "NIGHT")
  put_sheet("6", "{mara}\nWas: 3", 18, "EXT", "NIGHT")
  result = update()
  lines: List<Text> = [
    "# Harbor",
    "6\tgreen\tEXT\tNIGHT\t18",
    "5\tblue\tINT\tNIGHT\t7",
    "end of day\t1\t25",
    "4\tblue\tINT\tNIGHT\t5",
    "end of day\t2\t5",
    "1\twhite\tINT\tDAY\t11",
  ]
  expect saved() == file_of(lines, 41, ["1\tcast\tMara\t1, 5, 6", rows[1]])
  expect renumberings(result) == ["3 to 6", "2 to 5"]
  expect result.added == [] and result.dropped == [] and result.changed == ["5"]
  expect_second_update_to_change_nothing()
}

test "of several scenes that could take over a strip, the first in script order does" {
  set_up()
  io.remove("4.txt")
  put_sheet("4B", "Was: 4", 2, "INT", "NIGHT")
  put_sheet("4A", "Was: 4", 4, "INT", "NIGHT")
  io.rename("4A.txt", each<Path>("0.txt", "z.txt"))
  result = update()
  lines = after_first_day([
    "4A\tblue\tINT\tNIGHT\t4",
    "end of day\t2\t4",
    "1\twhite\tINT\tDAY\t11",
    "4B\tblue\tINT\tNIGHT\t2",
  ])

  expect saved() == file_of(lines, 38, rows[..1])
  expect renumberings(result) == ["4 to 4A"]
  expect result.added == ["4B"] and result.dropped == [] and result.changed == ["4A"]
  expect_second_update_to_change_nothing()
}

test "Was has no effect if the scene has a strip, or its earlier number has none" {
  set_up()
  io.remove("4.txt")
  put_sheet("1", "{mara}\nWas: 4", 11, "INT", "DAY")
  put_sheet("7", "Was: {each(99, 7)}", 2, "EXT", "DAY")
  result = update()
  lines = after_first_day(["end of day\t2\t0", "1\twhite\tINT\tDAY\t11", "7\tyellow\tEXT\tDAY\t2"])
  expect saved() == file_of(lines, 34, rows[..1])
  expect result.added == ["7"] and result.dropped == ["4"]
  expect result.changed == [] and result.renumbered == []
  expect_second_update_to_change_nothing()
}

test "a scene that still has a sheet doesn't lose its strip to another" {
  set_up()
  put_sheet("1A", "Was: 4", 2, "INT", "NIGHT")

  // It's kept even if its own sheet says that it had another number.
  put_sheet("4", "Prop: P1 = Key\n{each("", "Was: 3", "Was: 4")}", 5, "INT", "NIGHT")
  result = update()
  lines = after_first_day([
    "4\tblue\tINT\tNIGHT\t5",
    "end of day\t2\t5",
    "1\twhite\tINT\tDAY\t11",
    "1A\tblue\tINT\tNIGHT\t2",
  ])

  expect saved() == file_of(lines, 39)
  expect result.added == ["1A"] and result.dropped == []
  expect result.changed == [] and result.renumbered == []
  expect_second_update_to_change_nothing()
}

test "when two scenes swap numbers, each strip stays with its number" {
  set_up()
  put_sheet("3", "Prop: P1 = Key\nWas: 4", 5, "INT", "NIGHT")
  put_sheet("4", "{mara}\nWas: 3", 18, "EXT", "NIGHT")
  result = update()
  lines: List<Text> = [
    "# Harbor",
    "3\tblue\tINT\tNIGHT\t5",
    "2\tyellow\tEXT\tDAY\t3",
    "end of day\t1\t8",
    "4\tgreen\tEXT\tNIGHT\t18",
    "end of day\t2\t18",
    "1\twhite\tINT\tDAY\t11",
  ]
  expect saved() == file_of(lines, 37, ["1\tcast\tMara\t1, 2, 4", "P1\tprop\tKey\t3"])
  expect result.changed == ["3", "4"] and result.renumbered == []
  expect result.added == [] and result.dropped == []
}

test "a comment that names a renumbered scene keeps its text" {
  comment = each("# Shoot 4 first", "# 4\tblue\tINT\tNIGHT\t5")
  set_up(directors_board([(7, comment)]))
  move_scene_4()
  expect renumberings(update()) == ["4 to 1A"] and saved().lines()[6] == comment
}

test "Was changes nothing on a new or replaced board" {
  set_up()
  move_scene_4("")
  without = stripboard.write(fake_folder().readable, fake_folder(), ".without")
  put_sheet("1A", "Prop: P1 = Key\nWas: 4", 5, "INT", "NIGHT")
  replaced = stripboard.write(fake_folder().readable, fake_folder(), path, :replace)
  expect numbers(replaced.strips()) == ["1", "1A", "2", "3"]
  expect replaced.strips() == without.strips() and saved() == read_file(".without")

  result = update("free")
  expect read_file("free") == read_file(".without")
  expect result.added == ["1", "1A", "2", "3"] and result.renumbered == []
}
