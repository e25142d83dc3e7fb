// Runs the package on a real disk, as a program that imports it would: on the demo's sheets, on a
// link that leads out of the folder, and on far more sheets than a feature film has.

import file_details
import grants
import io
import stripboard

const scratch: Path = "tmp/real_disk"
const many = 5_000

fn write_board(sheets: Path, name: Str) -> stripboard.Board {
  stripboard.write(grants.readable(sheets), grants.writable(scratch), name)
}

fn check_demo() {
  _ = write_board("demo/sheets", "demo.txt")
  if io.read_text("{scratch}/demo.txt") != io.read_text("test/demo_board.txt") {
    panic("the demo's board isn't the one in test/demo_board.txt")
  }
}

fn check_link() {
  io.make_folders("{scratch}/linked")
  file_details.make_symlink("../../../demo/sheets/01.txt", "{scratch}/linked/01.txt")
  _ = write_board("{scratch}/linked", "linked.txt") catch io.Error { reason: :denied, .. } {
    return
  }

  panic("a sheet was read from outside the folder that was granted")
}

// Every scene has the lead and 20 props of its own.
fn check_many() {
  io.make_folders("{scratch}/many")
  for scene in 1..=many {
    var text = "Scene: {scene}\nEighths: 3\nSetting: INT\nTime: DAY\nCast: 1 = Mara\n"
    for prop in 0..20 {
      text.add("Prop: P{scene}-{prop} = Prop {prop} of scene {scene}\n")
    }

    io.save("{scratch}/many/{scene}.txt", text, durable: false)
  }

  board = write_board("{scratch}/many", "many.txt")
  rows = board.element_table()
  if board.strips().size != many or board.total_eighths != 3 * many { panic("wrong strips") }
  if rows.size != 1 + 20 * many or rows[0].scenes.size != many { panic("wrong elements") }
}

fn main() {
  io.remove_tree(scratch)
  io.make_folders(scratch)
  check_demo()
  check_link()
  check_many()
  io.remove_tree(scratch)
}
