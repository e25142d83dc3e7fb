// Tells a board from any other file, which may be of any size and needn't be text.

import grants
import io
import ./board_file
import ./sheet

const byte_order_mark = "\u{feff}"
const padding = ascii_set(" \t")
const piece_size = 4096

// Returns true if the file's first line is a board's. A spreadsheet may have put a byte order mark
// before it and padding after it, and may have saved the other lines in any encoding.
pub fn is_board(folder: grants.Readable, name: Str) -> Bool {
  start = folder.read_bytes_at(name, 0, piece_size)
  title_at = if start.starts_with(byte_order_mark) { byte_order_mark.size } else { 0 }
  if not start[title_at..].starts_with(board_file.first_line) { return false }

  // Each piece begins where the padding so far ends, so the last has the whole line break.
  var at = title_at + board_file.first_line.size
  loop {
    piece = folder.read_bytes_at(name, at, piece_size)
    blanks = piece.skip(0, padding)
    if blanks == 0 {
      return piece.is_empty() or sheet.starts_with_line_break(piece)
    }

    at += blanks
  }
}

// What has a name in a folder.
pub type Occupant = nothing | empty_file | board | other_file

pub fn occupant(folder: grants.Readable, name: Str) -> Occupant {
  start = folder.read_bytes_at(name, 0, 1) catch io.Error { reason: :missing, .. } {
    return :nothing
  }

  if start.is_empty() { :empty_file } else if is_board(folder, name) { :board } else { :other_file }
}
