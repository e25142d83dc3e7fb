// Finding the sheets in a folder, even while it changes or the disk fails.

import io
import stripboard { BadSheet, NoSheets }
import system { FakeDisk }
import tasks
import ./helpers/disk { numbers, put_sheet, scene_numbers, write_board }
import ./helpers/text { sheet_text }

with Fs, Disk, FileInfo, FileControl = FakeDisk.new()

test "every file is a sheet, whatever its name or subfolder" {
  Fs.write_file("b.txt", sheet_text("1"))
  Fs.write_file("a", sheet_text("3"))
  Fs.write_file("act 2/night/c.sheet", sheet_text("2"))
  expect scene_numbers() == ["1", "2", "3"]
}

test "hidden files, hidden folders and boards aren't sheets" {
  put_sheet("1")
  Fs.write_file(each(".DS_Store", ".git/config", "act 2/.2.txt.swp"), [0xff, 0])
  Fs.write_file("old board", "stripboard 1\n")
  expect scene_numbers() == ["1"]
}

test "only a dot at the start of its name hides a file or a folder" {
  mark = each("_", "~", "#", "-", " ", "$", "\\.", "\u{2024}", "a.")
  Fs.write_file("{mark}1", sheet_text("1"))
  Fs.write_file("{mark}act/2", sheet_text("2"))
  Fs.write_file("act/{mark}night/{mark}3{mark}", sheet_text("3"))
  expect scene_numbers() == ["1", "2", "3"]
}

test "a sheet deep in the folder is found" {
  Fs.write_file("a/".repeat(40) + "1.txt", sheet_text("1"))
  expect scene_numbers() == ["1"]
}

test "a folder with no sheets is refused" { expect scene_numbers() fails NoSheets {} }

expect "{NoSheets {}}" == "the folder has no breakdown sheets"

test "a bad sheet is named by its path" {
  put_sheet("1")
  Fs.write_file("act 2/2.txt", sheet_text("2", "Stunt: S1 = Fall"))
  expect scene_numbers() fails BadSheet { file: "act 2/2.txt", line: 5, mistake: :unknown_line }
}

test "an empty file isn't passed over" {
  put_sheet("1")
  Fs.write_file("2.txt", "")
  expect scene_numbers() fails BadSheet { file: "2.txt", line: none, mistake: :missing(:scene) }
}

test "a sheet that can't be read isn't passed over" {
  put_sheet("1")
  Fs.write_file("2.txt", [0xff])
  expect scene_numbers() fails io.Error { path: "2.txt", reason: :not_utf8, .. }

  // The fake also denies a look at the file's metadata, so it's the folder's listing that fails.
  Fs.denied = ["1.txt"]
  expect scene_numbers() fails io.Error { path: ".", reason: :denied, .. }
}

test "whatever fails, a board has all of the scenes or isn't made" {
  put_sheet("1")
  Fs.write_file("act 2/2.txt", sheet_text("2"))
  Fs.write_file("act 2/night/3.txt", sheet_text("3"))
  numbers = simulate(scene_numbers) catch io.Error(_) { return }
  expect numbers == ["1", "2", "3"]
}

test "a subfolder that's renamed during a call doesn't lose its scenes" {
  Fs.write_file("act 1/1.txt", sheet_text("1"))
  Fs.write_file("act 2/2.txt", sheet_text("2"))
  (numbers, _) = simulate(
    only: [],
    () => tasks.all(
      () => some(scene_numbers()) catch io.Error(_) { none },
      () => io.rename("act 2", "act two"),
    ),
  )

  if numbers is some(found) { expect found == ["1", "2"] }
}

test "whatever is moved during a call, a board has all of the scenes or isn't made" {
  for number, path in ["0.txt", "a/1.txt", "a/night/2.txt", "b/3.txt"] {
    Fs.write_file(path, sheet_text("{number}"))
  }

  source = each<Path>("0.txt", "a/1.txt", "a/night/2.txt", "b/3.txt", "a/night", "b")
  target = each<Path>("moved", "a/moved")
  (numbers, _) = simulate(
    only: [],
    () => tasks.all(
      () => some(scene_numbers()) catch io.Error { reason: :missing | :changed, .. } { none },
      () => io.rename(source, target),
    ),
  )

  // A caller that was refused can simply try again.
  expect (numbers else scene_numbers()) == ["0", "1", "2", "3"]
}

test "a board that appears during a call doesn't disturb it" {
  Fs.write_file("a/1.txt", sheet_text("1"))
  (numbers, _) = simulate(only: [], () => tasks.all(scene_numbers, () => write_board()))
  expect numbers == ["1"]
}
