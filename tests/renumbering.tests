// Updating a board when scenes have new numbers, and their sheets have Was lines.

import grants { fake_folder }
import io
import stripboard { BadSheet, Update }
import system { FakeDisk }
import ./helpers/directors_board {
  after_first_day, directors_board, file_of, has_no_news, mara, path, refusal, rows, saved, set_up,
  typed_breaks, update,
}
import ./helpers/disk { numbers, put_sheet, read_file }

with Fs, Disk, FileInfo, FileControl = FakeDisk.new()

fn renumberings(result: Update) -> List<Text> {
  result.renumbered.map(strip => "{strip.old_number} to {strip.new_number}")
}

// Changes scene 4's sheet to scene 1A's, with this line added.
fn move_scene_4(line: Str = "Was: 4") {
  io.remove("4.txt")
  put_sheet("1A", "Prop: P1 = Key\n{line}", 5, "INT", "NIGHT")
}

fn expect_second_update_to_change_nothing() {
  before = saved()
  expect has_no_news(update()) and saved() == before
}

test "a renumbered scene keeps its place and its day" {
  set_up()
  move_scene_4()
  result = update()
  expect saved()
    == directors_board().replace("\n4\tblue", "\n1A\tblue").replace("Key\t4", "Key\t1A")
  expect numbers(result.board.days()[1].scenes) == ["1A"]
  expect renumberings(result) == ["4 to 1A"]
  expect result.added == [] and result.dropped == [] and result.changed == []
  expect_second_update_to_change_nothing()
}

test "renumbered strips are listed in the board's order, and as changed by their new numbers" {
  set_up()
  io.remove("2.txt")
  io.remove("3.txt")
  put_sheet("5", "{mara}\nWAS: 002", 7, "INT", "NIGHT")
  put_sheet("6", "{mara}\nWas: 3", 18, "EXT", "NIGHT")
  result = update()
  lines: List<Text> = [
    "# Harbor",
    "6\tgreen\tEXT\tNIGHT\t18",
    "5\tblue\tINT\tNIGHT\t7",
    "end of day\t1\t25",
    "4\tblue\tINT\tNIGHT\t5",
    "end of day\t2\t5",
    "1\twhite\tINT\tDAY\t11",
  ]
  expect saved() == file_of(lines, 41, ["1\tcast\tMara\t1, 5, 6", rows[1]])
  expect renumberings(result) == ["3 to 6", "2 to 5"]
  expect result.added == [] and result.dropped == [] and result.changed == ["5"]
  expect_second_update_to_change_nothing()
}

test "of several scenes that could take over a strip, the first in script order does" {
  set_up()
  io.remove("4.txt")
  put_sheet("4B", "Was: 4", 2, "INT", "NIGHT")
  put_sheet("4A", "Was: 4", 4, "INT", "NIGHT")
  io.rename("4A.txt", each<Path>("0.txt", "z.txt"))
  result = update()
  lines = after_first_day([
    "4A\tblue\tINT\tNIGHT\t4",
    "end of day\t2\t4",
    "1\twhite\tINT\tDAY\t11",
    "4B\tblue\tINT\tNIGHT\t2",
  ])

  expect saved() == file_of(lines, 38, rows[..1])
  expect renumberings(result) == ["4 to 4A"]
  expect result.added == ["4B"] and result.dropped == [] and result.changed == ["4A"]
  expect_second_update_to_change_nothing()
}

test "Was has no effect if the scene has a strip, or its earlier number has none" {
  set_up()
  io.remove("4.txt")
  put_sheet("1", "{mara}\nWas: 4", 11, "INT", "DAY")
  put_sheet("7", "Was: {each(99, 7)}", 2, "EXT", "DAY")
  result = update()
  lines = after_first_day(["end of day\t2\t0", "1\twhite\tINT\tDAY\t11", "7\tyellow\tEXT\tDAY\t2"])
  expect saved() == file_of(lines, 34, rows[..1])
  expect result.added == ["7"] and result.dropped == ["4"]
  expect result.changed == [] and result.renumbered == []
  expect_second_update_to_change_nothing()
}

test "a scene that still has a sheet doesn't lose its strip to another" {
  set_up()
  put_sheet("1A", "Was: 4", 2, "INT", "NIGHT")

  // It's kept even if its own sheet says that it had another number.
  put_sheet("4", "Prop: P1 = Key\n{each("", "Was: 3", "Was: 4")}", 5, "INT", "NIGHT")
  result = update()
  lines = after_first_day([
    "4\tblue\tINT\tNIGHT\t5",
    "end of day\t2\t5",
    "1\twhite\tINT\tDAY\t11",
    "1A\tblue\tINT\tNIGHT\t2",
  ])

  expect saved() == file_of(lines, 39)
  expect result.added == ["1A"] and result.dropped == []
  expect result.changed == [] and result.renumbered == []
  expect_second_update_to_change_nothing()
}

test "when two scenes swap numbers, each strip stays with its number" {
  set_up()
  put_sheet("3", "Prop: P1 = Key\nWas: 4", 5, "INT", "NIGHT")
  put_sheet("4", "{mara}\nWas: 3", 18, "EXT", "NIGHT")
  result = update()
  lines: List<Text> = [
    "# Harbor",
    "3\tblue\tINT\tNIGHT\t5",
    "2\tyellow\tEXT\tDAY\t3",
    "end of day\t1\t8",
    "4\tgreen\tEXT\tNIGHT\t18",
    "end of day\t2\t18",
    "1\twhite\tINT\tDAY\t11",
  ]
  expect saved() == file_of(lines, 37, ["1\tcast\tMara\t1, 2, 4", "P1\tprop\tKey\t3"])
  expect result.changed == ["3", "4"] and result.renumbered == []
  expect result.added == [] and result.dropped == []
}

test "a comment that names a renumbered scene keeps its text" {
  comment = each("# Shoot 4 first", "# 4\tblue\tINT\tNIGHT\t5")
  set_up(directors_board([(7, comment)]))
  move_scene_4()
  expect renumberings(update()) == ["4 to 1A"] and saved().lines()[6] == comment
}

test "Was changes nothing on a new or replaced board" {
  set_up()
  move_scene_4("")
  without = stripboard.write(fake_folder().readable, fake_folder(), ".without")
  put_sheet("1A", "Prop: P1 = Key\nWas: 4", 5, "INT", "NIGHT")
  replaced = stripboard.write(fake_folder().readable, fake_folder(), path, :replace)
  expect numbers(replaced.strips()) == ["1", "1A", "2", "3"]
  expect replaced.strips() == without.strips() and saved() == read_file(".without")

  result = update("free")
  expect read_file("free") == read_file(".without")
  expect result.added == ["1", "1A", "2", "3"] and result.renumbered == []
}

test "a bad Was line, or a second one, fails at its line" {
  set_up(directors_board(typed_breaks))
  (lines, number) =
    each<(Str, Int)>(("Was:", 6), ("Was: 8, 9", 6), ("Was: scene 8", 6), ("Was: 8\nWas: 8", 7))

  put_sheet("4", "Prop: P1 = Key\n{lines}", 5, "INT", "NIGHT")
  expect refusal().starts_with("4.txt:{number}: ")
  expect update() fails BadSheet { file: "4.txt", .. }
}
