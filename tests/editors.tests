// Updating a board while the director's editor is saving it.

import io
import stripboard { BadBoard }
import system { FakeDisk }
import tasks
import ./helpers/directors_board {
  directors_board, has_no_news, path, refusal, saved, set_up, update,
}

with Fs, Disk, FileInfo, FileControl = FakeDisk.new()

// Opens the board as an editor does to save it, which empties it.
fn open_in_editor() -> io.File {
  file = io.open_to_write(path)
  file.resize(0)
  file
}

test "an update refuses the board while an editor has emptied it to save it" {
  set_up()
  file = open_in_editor()
  expect refusal().starts_with("{path} isn't a board")
  file.add(directors_board())
  expect saved() == directors_board()
}

test "however much of the board an editor has written, an update leaves the schedule" {
  text = directors_board()
  set_up(text)
  for written in 0..=text.size {
    file = open_in_editor()
    file.add(text[..written])
    _ = has_no_news(update()) catch stripboard.NotABoard(_) | BadBoard(_) { false }
    file.add(text[written..])
    expect saved() == text
  }
}

test "whenever an editor saves the board during an update, the schedule is kept" {
  text = directors_board()
  set_up(text)
  began = Clock.monotonic()
  _ = update()
  length = Clock.monotonic() - began

  (delay, pause) = (length * each(0..=30) / 30, each(length / 10, length))
  written = each(0, text.size / 2, text.size - 5)
  _ = tasks.all(
    () => has_no_news(update()) catch stripboard.NotABoard(_) | BadBoard(_) { false },
    () => {
      _ = tasks.sleep(delay)
      file = open_in_editor()
      file.add(text[..written])
      _ = tasks.sleep(pause)
      file.add(text[written..])
    },
  )

  expect saved() == text
}
