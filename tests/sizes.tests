// How large a file among the sheets may be.

import grants { fake_folder }
import io
import stripboard { BadSheet }
import system { FakeDisk }
import ./helpers/disk { put_sheet, scene_numbers }
import ./helpers/text { sheet_text }

with Fs, Disk, FileInfo, FileControl = FakeDisk.new()

// Writes a sheet that a comment pads to this many bytes.
fn put_padded_sheet(size: Size) {
  Fs.write_file("1.txt", sheet_text("1", "# ").pad_end(size, 'x'))
}

test "a sheet may have 1,048,576 bytes and no more" {
  put_padded_sheet(1_048_576)
  expect scene_numbers() == ["1"]

  put_padded_sheet(1_048_577)
  expect scene_numbers() fails BadSheet { file: "1.txt", line: none, .. }
}

test "a file that's too large is told the limit, even if it isn't text" {
  Fs.write_file("scout.mov", List.filled(2_000_000, u8(0xff)))
  expect ("{scene_numbers()}" catch BadSheet(problem) { "{problem}" })
    == "scout.mov: a sheet may have at most 1,048,576 bytes"
}

test "a caller's own limit on a file's size isn't blamed on the sheet" {
  put_sheet("1")
  limited = fake_folder().with_max_file_size(10)
  expect stripboard.from_folder(limited.readable) fails io.Error {
    path: "1.txt",
    reason: :too_large,
    ..,
  }
}

test "a board or a hidden file may be larger than a sheet" {
  put_sheet("1")
  Fs.write_file("old.txt", "stripboard 1".pad_end(2_000_000, each('\n', '\t')))
  Fs.write_file(".scout.mov", List.filled(2_000_000, u8(0)))
  expect scene_numbers() == ["1"]
}
