// A program that uses the package. It brings the board.txt that main.stet wrote up to date.

import grants
import stripboard

fn main() -> u8 {
  [sheets, output] = Env.args() else {
    Log.line("usage: update SHEETS_FOLDER OUTPUT_FOLDER")
    return 2
  }

  update = stripboard.update(
    grants.readable("{sheets}"),
    grants.writable("{output}", new_files: :default),
    "board.txt",
  )

  Console.print("added {update.added}, dropped {update.dropped}, changed {update.changed}")
  0
}
