// What `write` does when a file already has the board's name.

import file_details
import grants { fake_folder }
import io
import stripboard { Board }
import system { FakeDisk }
import tasks
import ./helpers/directors_board { directors_board, new_board, path, saved, set_up, typed_breaks }
import ./helpers/disk {
  expect_notes_to_survive_a_race, put_sheet, read_file, read_folder, write_board,
}
import ./helpers/text { message_of, spreadsheet_board }
import /src/board_file

with Fs, Disk, FileInfo, FileControl = FakeDisk.new()

test "the director's order is only overwritten on request" {
  put_sheet("1")
  Fs.write_file("board", "stripboard 1\nreordered")
  expect write_board() fails io.Error { reason: :exists, .. }
  expect read_file("board") == "stripboard 1\nreordered"

  made = write_board(:replace)
  expect read_file("board") == board_file.render(made)
}

test "a caller who doesn't choose keeps the board that's there" {
  put_sheet("1")
  Fs.write_file("board", "stripboard 1\nreordered")
  expect stripboard.write(fake_folder().readable, fake_folder(), "board") fails io.Error {
    reason: :exists,
    ..,
  }

  expect read_file("board") == "stripboard 1\nreordered"
}

test "whatever fails, the director's order is kept" {
  put_sheet("1")
  Fs.write_file("board", "stripboard 1\nreordered")
  expect simulate(() => write_board()) fails io.Error { .. }
  expect read_file("board") == "stripboard 1\nreordered"
}

test "a full disk leaves the old board" {
  put_sheet("1")
  Fs.write_file("board", "stripboard 1\n")
  Fs.free_bytes = 0
  expect write_board(:replace) fails io.Error { reason: :full, .. }
  expect read_file("board") == "stripboard 1\n"
}

test "a power cut leaves the old board or the new one" {
  put_sheet("1")
  before = board_file.render(write_board())
  put_sheet("2")
  after = board_file.render(read_folder())

  Disk.power_loss_after = each(0..10)
  is_saved = {
    _ = write_board(:replace)
    true
  } catch io.Error(_) {
    false
  }

  Disk.restart(each(0..10))
  expect read_file("board") == after or (not is_saved and read_file("board") == before)
}

// Only 1.txt counts as a sheet, as if the other files were in an output folder of their own.
fn replace_file(name: Str) -> Board {
  stripboard.write(fake_folder().restrict_to(["1.txt"]).readable, fake_folder(), name, :replace)
}

test "replacing destroys neither a sheet nor someone's notes" {
  put_sheet("1")
  Fs.write_file("notes.txt", "Call the caterer")
  before = copy Fs.files
  name = each("1.txt", "notes.txt")
  expect message_of(() => replace_file(name))
    == "{name} isn't a board, so it wasn't replaced or updated"
  expect Fs.files == before
}

test "a bad sheet is reported before a file that's in the way" {
  put_sheet("1", "Porp: P1 = Key")
  Fs.write_file("notes.txt", "Call the caterer")
  name = each("1.txt", "notes.txt")
  expect message_of(() => replace_file(name)).starts_with("1.txt:5: expected Scene:")
}

test "a board from a spreadsheet, or an empty file, is replaced only on request" {
  put_sheet("1")
  contents = each(spreadsheet_board(), [])
  Fs.write_file("board", contents)

  // Among the sheets, an empty file would be a bad one.
  sheets = fake_folder().restrict_to(["1.txt"])
  expect stripboard.write(sheets.readable, fake_folder(), "board") fails io.Error {
    reason: :exists,
    ..,
  }

  expect Fs.files["board"] == contents

  made = replace_file("board")
  expect read_file("board") == board_file.render(made)
}

test "a file that can't be read isn't replaced" {
  put_sheet("1")
  Fs.write_file(".board", "stripboard 1\nreordered")
  file_details.chmod(".board", 0o200)
  expect stripboard.write(
    fake_folder().readable,
    fake_folder(),
    ".board",
    :replace,
  ) fails io.Error { path: ".board", reason: :denied, .. }

  expect Fs.files[".board"] == "stripboard 1\nreordered".bytes
}

test "whatever fails, a file that isn't a board is kept" {
  put_sheet("1")
  before = copy Fs.files
  expect simulate(() => replace_file("1.txt")) fails _
  expect Fs.files == before
}

test "a file that takes a free name during a call isn't overwritten" {
  put_sheet("1")
  expect_notes_to_survive_a_race("notes.txt", () => replace_file("notes.txt"))
}

test "several callers can replace one board at once" {
  for number in 1..=3 { put_sheet("{number}") }

  Fs.write_file("board", "stripboard 1\n")
  made = simulate(only: [], () => tasks.map([1, 2, 3], number => {
    own = fake_folder().restrict_to(["{number}.txt"])
    stripboard.write(own.readable, fake_folder(), "board", :replace)
  }))

  expect made.any(board => read_file("board") == board_file.render(board))
}

test "replacing starts again in script order, whatever the director wrote" {
  set_up(each(directors_board(typed_breaks), directors_board([(10, "Lunch")]), ""))
  made = stripboard.write(fake_folder().readable, fake_folder(), path, :replace)
  expect saved() == new_board() and made.days().is_empty()
}
