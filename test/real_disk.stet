// Runs the package on a real disk, as a program that imports it would: on the demo's sheets, on
// links, and on far more sheets than a feature film has.

import file_details
import grants
import io
import stripboard
import system

const scratch: Path = "tmp/real_disk"
const inside: Path = "tmp/real_disk/inside"
const many = 5_000

fn write_board(sheets: Path, name: Str) -> stripboard.Board {
  stripboard.write(grants.readable(sheets), grants.writable(scratch), name)
}

fn check_demo() {
  _ = write_board("demo/sheets", "demo.txt")
  if io.read_text("{scratch}/demo.txt") != io.read_text("test/demo_board.txt") {
    panic("the demo's board isn't the one in test/demo_board.txt")
  }
}

fn check_link() {
  io.make_folders("{scratch}/linked")
  file_details.make_symlink("../../../demo/sheets/01.txt", "{scratch}/linked/01.txt")
  _ = write_board("{scratch}/linked", "linked.txt") catch io.Error { reason: :denied, .. } {
    return
  }

  panic("a sheet was read from outside the folder that was granted")
}

fn check_links_inside() {
  io.make_folders("{inside}/.drafts")
  io.save("{inside}/.drafts/01.txt", io.read("demo/sheets/01.txt"))
  file_details.make_symlink(".drafts/01.txt", "{inside}/01.txt")
  if write_board(inside, "inside.txt").strips().size != 1 { panic("a link wasn't followed") }

  // A link that can't be read as a sheet may stand for scenes, so it mustn't be passed over.
  check_link_is_refused("nowhere", :missing)
  check_link_is_refused(".drafts", :is_folder)
}

fn check_link_is_refused(target: Path, reason: system.FsError) {
  file_details.make_symlink(target, "{inside}/02.txt")
  _ = stripboard.from_folder(grants.readable(inside)) catch io.Error(problem) {
    if problem.reason != reason { fail problem }
    io.remove("{inside}/02.txt")
    return
  }

  panic("a link that isn't to a sheet was passed over")
}

// Every scene has the lead and 20 props of its own.
fn check_many() {
  io.make_folders("{scratch}/many")
  for scene in 1..=many {
    var text = "Scene: {scene}\nEighths: 3\nSetting: INT\nTime: DAY\nCast: 1 = Mara\n"
    for prop in 0..20 {
      text.add("Prop: P{scene}-{prop} = Prop {prop} of scene {scene}\n")
    }

    io.save("{scratch}/many/{scene}.txt", text, durable: false)
  }

  board = write_board("{scratch}/many", "many.txt")
  rows = board.element_table()
  if board.strips().size != many or board.total_eighths != 3 * many { panic("wrong strips") }
  if rows.size != 1 + 20 * many or rows[0].scenes.size != many { panic("wrong elements") }
}

fn main() {
  io.remove_tree(scratch)
  io.make_folders(scratch)
  check_demo()
  check_link()
  check_links_inside()
  check_many()
  io.remove_tree(scratch)
}
