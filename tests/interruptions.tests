// Updating a board while the disk fails, or other callers use the same name.

import file_details
import grants { fake_folder }
import io
import system { FakeDisk }
import tasks
import ./helpers/directors_board {
  directors_board, has_no_news, path, put_sheets, set_up, typed_breaks, update,
}
import ./helpers/disk { expect_notes_to_survive_a_race, read_file }

with Fs, Disk, FileInfo, FileControl = FakeDisk.new()

test "whatever fails, an update leaves the director's board or the updated one" {
  set_up(directors_board(typed_breaks))
  is_saved = simulate(() => has_no_news(update())) catch io.Error(_) { false }
  expect Fs.files[path] == directors_board()
    or (not is_saved and Fs.files[path] == directors_board(typed_breaks))
}

test "a power cut leaves the director's board or the updated one" {
  put_sheets()
  fake_folder().save("board", directors_board(typed_breaks))
  Disk.power_loss_after = each(0..10)
  is_saved = has_no_news(update("board")) catch io.Error(_) { false }
  Disk.restart(each(0..10))
  expect read_file("board") == directors_board()
    or (not is_saved and read_file("board") == directors_board(typed_breaks))
}

test "a board that can't be read, or saved, stays as it was" {
  set_up(directors_board(typed_breaks))
  Fs.free_bytes = 0
  expect update() fails io.Error { reason: :full, .. }
  file_details.chmod(path, 0o200)
  expect update() fails io.Error { reason: :denied, .. }
  expect Fs.files[path] == directors_board(typed_breaks)
}

test "several callers can update one board at once" {
  put_sheets()
  Fs.write_file("board", directors_board(typed_breaks))
  results = simulate(only: [], () => tasks.map([1, 2, 3], _ => update("board")))
  expect results.all(has_no_news) and read_file("board") == directors_board()
}

test "an update doesn't overwrite a file that takes a free name during the call" {
  put_sheets()
  expect_notes_to_survive_a_race(".free", () => update(".free"))
}
