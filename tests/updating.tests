// What an update makes of the sheets' revisions and the director's edits.

import grants { fake_folder }
import io
import stripboard { NoSheets }
import system { FakeDisk }
import ./helpers/directors_board {
  after_first_day, directors_board, directors_lines, file_of, has_no_news, mara, new_board,
  new_lines, path, put_sheets, refusal, rows, saved, set_up, typed_breaks, update,
}
import ./helpers/disk { numbers, put_sheet, read_file }

with Fs, Disk, FileInfo, FileControl = FakeDisk.new()

test "an update numbers the days and adds them up, and a second one changes nothing" {
  put_sheets()
  name = each(path, "board")
  Fs.write_file(name, directors_board(typed_breaks))
  for _ in 0..2 {
    result = update(name)
    expect read_file(name) == directors_board()
    expect result.board.total_eighths == 37 and has_no_news(result)
    expect numbers(result.board.strips()) == ["3", "2", "4", "1"]
    expect result.board.days().map(day => (numbers(day.scenes).join(" "), day.eighths))
      == [("3 2", 21), ("4", 5)]
    expect numbers(result.board.unscheduled()) == ["1"]
    expect result.board.element_table()[0].scenes == ["1", "2", "3"]
  }
}

test "a revision drops, changes and adds strips" {
  set_up(directors_board(typed_breaks))
  io.remove("4.txt")
  put_sheet("2", mara, 7, "INT", "NIGHT")
  put_sheet("2A", mara, 4, "EXT", "DAY")
  put_sheet("A1", "", 2, "INT", "DAY")
  result = update()
  lines: List<Text> = [
    "# Harbor",
    "3\tgreen\tEXT\tNIGHT\t18",
    "2\tblue\tINT\tNIGHT\t7",
    "end of day\t1\t25",
    "end of day\t2\t0",
    "1\twhite\tINT\tDAY\t11",
    "A1\twhite\tINT\tDAY\t2",
    "2A\tyellow\tEXT\tDAY\t4",
  ]
  expect saved() == file_of(lines, 42, ["1\tcast\tMara\t1, 2, 2A, 3"])
  expect result.added == ["A1", "2A"] and result.dropped == ["4"] and result.changed == ["2"]
}

test "the sheets win over the director's edits to strips" {
  set_up(directors_board([
    (8, "# 3\tgreen\tEXT\tNIGHT\t18"),
    (9, "002\tyellow\tEXT\tDAY\t3"),
    (11, "4\tpink\tINT\tNIGHT\t5"),
  ]))

  result = update()
  expect saved() == file_of([
    "# Harbor",
    "# 3\tgreen\tEXT\tNIGHT\t18",
    "2\tyellow\tEXT\tDAY\t3",
    "end of day\t1\t3",
    "4\tblue\tINT\tNIGHT\t5",
    "end of day\t2\t5",
    "1\twhite\tINT\tDAY\t11",
    "3\tgreen\tEXT\tNIGHT\t18",
  ])
  expect result.added == ["3"] and result.dropped == [] and result.changed == ["4"]
}

test "deleted strips come back unscheduled, and leave their days empty" {
  set_up(file_of(["# Harbor", "end of day\t1\t21", "end of day\t2\t5"]))
  result = update()
  expect saved() == file_of(["# Harbor", "end of day\t1\t0", "end of day\t2\t0"] + new_lines())
  expect result.board.days().map(day => day.scenes.size) == [0, 0]
  expect result.added == ["1", "2", "3", "4"]
    and numbers(result.board.unscheduled()) == result.added
}

test "a board with nothing between its headings becomes a new board" {
  set_up(directors_board().replace("{directors_lines.join("\n")}\n", ""))
  _ = update()
  expect saved() == new_board()
}

test "the total and the table are made afresh from the sheets" {
  set_up(directors_board().replace("eighths\t37", "eighths\t99"))
  put_sheet("1", "", 11, "INT", "DAY")
  put_sheet("2", "Cast: 1 = MARA", 3, "EXT", "DAY")
  put_sheet("4", mara, 5, "INT", "NIGHT")
  expect has_no_news(update())
  expect saved() == directors_board().replace(rows.join("\n"), "1\tcast\tMARA\t2, 3, 4")
}

test "a dropped scene whose sheet comes back is unscheduled" {
  set_up()
  io.rename("4.txt", ".4.txt")
  expect update().dropped == ["4"]

  io.rename(".4.txt", "4.txt")
  result = update()
  expect saved() == file_of(after_first_day([
    "end of day\t2\t0",
    "1\twhite\tINT\tDAY\t11",
    "4\tblue\tINT\tNIGHT\t5",
  ]))
  expect result.added == ["4"] and result.dropped == []
  expect result.changed == [] and result.renumbered == []
  expect numbers(result.board.unscheduled()) == ["1", "4"]
}

test "the package's own comments are passed over anywhere, unless they're reworded" {
  columns = "# scene\tcolor\tsetting\ttime\teighths\n"
  reworded = "# Move these lines, please."
  set_up(
    directors_board()
      .replace("# Move these lines into shooting order.\n{columns}", "{reworded}\n")
      .replace("DAY\t11\n", "DAY\t11\n{columns}")
  )

  expect has_no_news(update())
  expect saved() == directors_board().replace("# Harbor", "{reworded}\n# Harbor")
}

test "an update takes the longest total that fits, and no more" {
  set_up()
  put_sheet("3", mara, 9223372036854775788, "EXT", "NIGHT")
  result = update()
  expect result.board.total_eighths == 9223372036854775807 and result.changed == ["3"]
  expect result.board.days()[0].eighths == 9223372036854775791

  set_up()
  put_sheet("3", mara, 9223372036854775789, "EXT", "NIGHT")
  expect update() fails stripboard.TooLong {}

  // A conflict is reported before the length.
  put_sheet("3", "Cast: 1 = Ines", 9223372036854775789, "EXT", "NIGHT")
  expect update() fails stripboard.Conflict(_)
  expect saved() == directors_board()
}

test "an update from a folder with no sheets drops no strip" {
  set_up()
  for number in 1..=4 { fake_folder().remove("{number}.txt") }
  expect update() fails NoSheets {}
  expect saved() == directors_board()
}

test "a board that has been through a spreadsheet is updated, if its strips are UTF-8" {
  lines =
    directors_board(typed_breaks).lines().map(line => "{line}{"\t".repeat(5 - line.count("\t"))}\r")
  contents = "\u{feff}{lines.join("")}".bytes.replace("Mara", concat(["Mar", [0xe9], "a"]))
  set_up(contents)
  expect has_no_news(update())
  expect saved() == directors_board()

  set_up(contents.replace("Harbor", concat(["Harb", [0xe9], "or"])))
  expect refusal() == "{path}:7: the line isn't UTF-8"
}

test "case and spaces don't stop a line from being a strip, but it's listed as changed" {
  set_up(directors_board([(11, "04\tPink\t ext \tday\t007")]))
  result = update()
  expect saved() == directors_board()
  expect result.changed == ["4"] and result.added == [] and result.dropped == []
}

test "a free name gets a new board" {
  set_up(directors_board(typed_breaks))
  result = update("free")
  expect read_file("free") == new_board()
  expect result.board.days().is_empty() and numbers(result.board.unscheduled()) == result.added
  expect result.added == ["1", "2", "3", "4"] and result.dropped == [] and result.changed == []
}

test "the sheets' problems come first" {
  set_up(each(directors_board(typed_breaks), directors_board([(10, "Lunch")]), "Call the caterer"))
  put_sheet("4", "Prop: P1 = Key\nCast: 1 = Ines", 5, "INT", "NIGHT")
  expect refusal() == `ID 1 is cast "Mara" in 1.txt, but cast "Ines" in 4.txt`
  expect update() fails stripboard.Conflict(_)
}
