// A program that uses the package. It writes board.txt for a folder of sheets, such as demo/sheets.

import grants
import stripboard

fn main() -> u8 {
  [sheets, output] = Env.args() else {
    Log.line("usage: demo SHEETS_FOLDER OUTPUT_FOLDER")
    return 2
  }

  board = stripboard.write(
    grants.readable("{sheets}"),
    grants.writable("{output}", new_files: :default),
    "board.txt",
  )

  strips = board.strips().size.with_noun("strip", "strips")
  Console.print("wrote board.txt: {strips}, {board.total_eighths} eighths")
  0
}
