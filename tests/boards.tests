// Which files are boards, and are passed over among the sheets.

import grants { fake_folder }
import io
import stripboard { BadSheet }
import system { FakeDisk }
import ./helpers/disk { put_sheet, read_file, read_folder, scene_numbers, write_board }
import ./helpers/text { line_breaks, sheet_text, spreadsheet_board }

with Fs, Disk, FileInfo, FileControl = FakeDisk.new()

const sheet: Text = sheet_text("1")

table Title    | text: Str                      | is_right: Bool {
  plain        | "stripboard 1"                 | true
  marked       | "\u{feff}stripboard 1"         | true
  marked_twice | "\u{feff}\u{feff}stripboard 1" | false
  indented     | " stripboard 1"                | false
  second_line  | "\nstripboard 1"               | false
  capital      | "Stripboard 1"                 | false
  split        | "stripboard\t1"                | false
  cut_short    | "stripboard"                   | false
}

// The last two are what's left of a line break that has lost a byte.
const not_line_breaks: List<List<u8>> = [['0'], [','], [0], [0xc2, 0xa0], [0x85], [0xe2, 0x80]]

// Expects a board to be passed over and replaced, and any other file to be refused and kept. An
// empty file may be replaced too.
fn expect_board(contents: [u8], is_board: Bool) {
  put_sheet("1")
  Fs.write_file("old", contents)
  is_passed_over = (read_folder().total_eighths == 8) catch e {
    expect e is BadSheet { file: "old", .. } or e is io.Error { path: "old", reason: :not_utf8, .. }
    false
  }

  expect is_passed_over == is_board

  sheets = fake_folder().restrict_to(["1.txt"])
  is_replaced = (stripboard.write(sheets.readable, fake_folder(), "old", :replace).total_eighths
      == 8) catch stripboard.NotABoard { file: "old" } {
    false
  }

  expect is_replaced == (is_board or contents.is_empty())
  expect is_replaced or Fs.files["old"] == contents
}

test "a board can be told from a sheet" {
  put_sheet("1")
  _ = stripboard.write(fake_folder().readable, fake_folder(), "old")
  expect_board(read_file("old").replace("\n", each("\n", "\r\n")), true)
  expect_board(each("", "Scene: 1\nstripboard 1"), false)
}

test "a file is a board just if its first line says so" {
  title = each(Title.all)
  start = title.text + each("", " ", "\t\t\t\t", " \t ")
  expect_board(start, title.is_right)
  for ending in line_breaks { expect_board("{start}{ending}{sheet}", title.is_right) }
  for ending in not_line_breaks { expect_board(concat([start, ending, "\n"]), false) }
}

test "what follows a board's first line doesn't matter" (rest: List<u8>) {
  expect_board(concat(["stripboard 1", each(line_breaks), rest]), true)
}

test "a board's first line may have any amount of padding" {
  // These put the line's end on each side of any size that a buffer is likely to have.
  start = "stripboard 1".pad_end((1 << each(10, 12, 13, 16, 17)) + each(-3..=16), '\t')
  expect_board("{start}\u{2028}{sheet}", true)
  expect_board("{start}\u{2026}\n", false)
}

test "a sheet that mentions a board is still a sheet" {
  Fs.write_file("stripboard 1", "# stripboard 1\n" + sheet_text("1"))
  expect scene_numbers() == ["1"]
}

test "a board that has been through a spreadsheet isn't a sheet" {
  put_sheet("1")
  Fs.write_file("old.txt", spreadsheet_board())
  made = write_board()
  expect made.strips().size == 1 and made.total_eighths == 8
}

test "a file that only begins like a board is a bad sheet" {
  put_sheet("1")
  Fs.write_file("old.txt", "stripboard 10\n")
  expect write_board() fails BadSheet { file: "old.txt", line: 1, .. }
}
