// Writing a new board. The package's other subjects each have a file in tests/.

import grants { fake_folder }
import io
import system { FakeDisk }
import tasks
import ./tests/helpers/disk { put_sheet, read_file, read_folder, write_board }

with Fs, Disk, FileInfo, FileControl = FakeDisk.new()

test "the board is saved under the name that was given" {
  put_sheet("1", "Cast: 1 = Mara")
  made = write_board(each(IfExists.all))
  expect made.total_eighths == 8
  expect read_file("board") == board_file.render(made)
  expect Fs.files.keys().sorted() == ["1.txt", "board"]
}

test "a conflict names both sheets, and nothing is written" {
  put_sheet("1", "Cast: 1 = Mara")
  put_sheet("2", each("Cast: 1 = Tom", "Cast: 2 = Mara"))
  changes = Fs.changes_tried
  _ = write_board(each(IfExists.all)) catch Conflict(conflict) {
    expect "{conflict}".contains("in 1.txt") and "{conflict}".contains("in 2.txt")
    expect Fs.changes_tried == changes
    return
  }

  panic("the sheets were accepted")
}

test "the board can't be written outside the folder that was granted" {
  put_sheet("1")
  name = each("../board", "/tmp/board")
  expect write(fake_folder().readable, fake_folder(), name) fails io.Error { reason: :invalid, .. }
  expect Fs.files.keys() == ["1.txt"]
}

test "of several callers that write one board at once, exactly one succeeds" {
  put_sheet("1")

  // A caller that loses gets :busy while the winner is still saving, and :exists afterward.
  outcomes = tasks.map([1, 2, 3], _ => {
    {
      _ = write_board()
      true
    } catch io.Error { reason: :exists | :busy, .. } {
      false
    }
  })

  expect outcomes.count(is_saved => is_saved) == 1
  expect read_file("board") == board_file.render(read_folder())
}

test "of several callers with different sheets, the one that succeeds has its board saved" {
  for number in 1..=3 { put_sheet("{number}") }

  made = simulate(only: [], () => tasks.map([1, 2, 3], number => {
    own = fake_folder().restrict_to(["{number}.txt"])
    some(write(own.readable, fake_folder(), "board")) catch io.Error { reason: :exists
        | :busy, .. } {
      none
    }
  }))

  expect made.filter_map(outcome => outcome).map(won => board_file.render(won))
    == [read_file("board")]
}

test "a caller can search a board for any text" (text: Text) {
  put_sheet("1", "Cast: 1 = Mara")
  made = read_folder()
  row = made.element_table()[0]
  expect row.scenes.has(text) == (text == "1")
  expect made.strips().map(strip => strip.number).has(text) == (text == "1")
  expect made.element_table().map(listed => listed.element.id).has(text) == (text == "1")
}
