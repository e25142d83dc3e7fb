// Tells a board from any other file, which may be of any size and needn't be text.

import grants
import io
import ./board_file
import ./text_lines { padding, starts_with_line_break }

const byte_order_mark = "\u{feff}"
const piece_size = 4096

// Returns true if the file's first line is a board's. A spreadsheet may have put a byte order mark
// before it and padding after it, and may have saved the other lines in any encoding.
pub fn is_board(folder: grants.Readable, name: Str) -> Bool {
  claim before grants.Readable.read_bytes_at(source, file, _, _) {
    identical(source, folder) and file == name
  }

  claim fails == grants.Readable.read_bytes_at failed _
  claim every contents: List<u8> {
    if succeeds and reads_agree_with(contents) { result == is_board_file(contents) }
  }

  start = folder.read_bytes_at(name, 0, piece_size)
  title_at = if start.starts_with(byte_order_mark) { byte_order_mark.size } else { 0 }
  if not start[title_at..].starts_with(board_file.first_line) { return false }

  // Each piece begins where the padding so far ends, so the last has the whole line break.
  var at: Size = title_at + board_file.first_line.size
  loop {
    invariant every contents: List<u8> {
      if reads_agree_with(contents) {
        at <= contents.size
          and is_board_file(contents) == ends_line(contents[contents.skip(at, padding)..])
      }
    }

    piece = folder.read_bytes_at(name, at, piece_size)
    blanks = piece.skip(0, padding)
    if blanks == 0 { return piece.is_empty() or starts_with_line_break(piece) }

    at = Size.of(at + blanks) else panic("no file is that large")
  }
}

// What README.md says that a board is.
spec fn is_board_file(contents: [u8]) -> Bool {
  line = contents.strip_prefix("\u{feff}") else contents
  line.strip_prefix("stripboard 1") is some(rest)
    and ends_line(rest[rest.skip(0, ascii_set(" \t"))..])
}

spec fn ends_line(rest: [u8]) -> Bool {
  rest.size == 0
    or rest[0] is '\n' | '\r' | 0x0b | 0x0c
    or rest.starts_with("\u{85}")
    or rest.starts_with("\u{2028}")
    or rest.starts_with("\u{2029}")
}

// True if every read so far has given what it would from a file with these contents.
spec fn reads_agree_with(contents: [u8]) -> Bool {
  every grants.Readable.read_bytes_at(_, _, at, size) returned piece {
    piece == contents[min(at, contents.size)..min(at + size, contents.size)]
  }
}

// What has a name in a folder.
pub type Occupant = nothing | empty_file | board | other_file

pub fn occupant(folder: grants.Readable, name: Str) -> Occupant {
  claim before grants.Readable.read_bytes_at(source, file, _, _) {
    identical(source, folder) and file == name
  }

  claim if fails { grants.Readable.read_bytes_at failed _ }
  claim if succeeds {
    (result is :nothing) == grants.Readable.read_bytes_at failed io.Error { reason: :missing, .. }
  }

  claim every contents: List<u8> {
    if succeeds and result is not :nothing and reads_agree_with(contents) {
      (result is :empty_file) == (contents.size == 0)
        and (result is :board) == is_board_file(contents)
    }
  }

  start = folder.read_bytes_at(name, 0, 1) catch io.Error { reason: :missing, .. } {
    return :nothing
  }

  if start.is_empty() { :empty_file } else if is_board(folder, name) { :board } else { :other_file }
}
