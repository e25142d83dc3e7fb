import grants { fake_folder }
import io
import system { FakeDisk }

with Fs, Disk, FileInfo, FileControl = FakeDisk.new()

fn put_sheet(path: Str, number: Str, elements: Str = "") {
  Fs.write_file(path, "Scene: {number}\nEighths: 8\nSetting: EXT\nTime: NIGHT\n{elements}")
}

fn scene_numbers() -> List<Text> {
  from_folder(fake_folder().readable).strips().map(strip => strip.number)
}

test "every file is a sheet, whatever its name or subfolder" {
  put_sheet("b.txt", "1")
  put_sheet("a", "3")
  put_sheet("act 2/night/c.sheet", "2")
  expect scene_numbers() == ["1", "2", "3"]
}

test "hidden files, hidden folders and boards aren't sheets" {
  put_sheet("1.txt", "1")
  Fs.write_file(each(".DS_Store", ".git/config", "act 2/.2.txt.swp"), [0xff, 0])
  Fs.write_file("old board", "stripboard 1\n")
  expect scene_numbers() == ["1"]
}

test "a folder with no sheets is refused" { expect scene_numbers() fails NoSheets {} }

test "a bad sheet is named by its path" {
  put_sheet("1.txt", "1")
  put_sheet("act 2/2.txt", "2", "Stunt: S1 = Fall")
  expect scene_numbers() fails BadSheet { file: "act 2/2.txt", line: 5, mistake: :unknown_line }
}

test "an empty file isn't passed over" {
  put_sheet("1.txt", "1")
  Fs.write_file("2.txt", "")
  expect scene_numbers() fails BadSheet { file: "2.txt", line: none, mistake: :missing(:scene) }
}

test "a sheet that can't be read isn't passed over" {
  put_sheet("1.txt", "1")
  Fs.write_file("2.txt", [0xff])
  expect scene_numbers() fails io.Error { path: "2.txt", reason: :not_utf8, .. }

  // The fake also denies a look at the file's metadata, so it's the folder's listing that fails.
  Fs.denied = ["1.txt"]
  expect scene_numbers() fails io.Error { path: ".", reason: :denied, .. }
}
