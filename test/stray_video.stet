// Checks that a large file is refused without being read whole. It's a program of its own, so that
// its peak memory is that of these calls alone.

import grants
import io
import stripboard
import unix

const scratch: Path = "tmp/stray_video"

fn check_among_sheets() {
  _ = stripboard.from_folder(grants.readable(scratch)) catch stripboard.BadSheet(problem) {
    if problem.file != "scout.mov" or problem.line is not none { fail problem }
    return
  }

  panic("the video was passed over")
}

fn check_in_the_way() {
  sheets = grants.readable("demo/sheets")
  _ = stripboard.write(
    sheets,
    grants.writable(scratch),
    "scout.mov",
    :replace,
  ) catch stripboard.NotABoard(_) {
    return
  }

  panic("the video was replaced")
}

fn check_in_the_way_of_an_update() {
  sheets = grants.readable("demo/sheets")
  _ = stripboard.update(
    sheets,
    grants.writable(scratch),
    "scout.mov",
  ) catch stripboard.NotABoard(_) {
    return
  }

  panic("the video was updated")
}

fn check_memory() {
  :ok(_, _, peak) = Process.resource_usage() else panic("the peak memory isn't known")
  if peak >= 50_000_000 { panic("the program took {peak} bytes of memory") }
}

fn main() {
  io.remove_tree(scratch)
  io.make_folders(scratch)
  io.save("{scratch}/1.txt", "Scene: 1\nEighths: 8\nSetting: INT\nTime: DAY\n")
  io.open_to_write("{scratch}/scout.mov").resize(500_000_000)
  check_among_sheets()
  check_in_the_way()
  check_in_the_way_of_an_update()
  check_memory()
  io.remove_tree(scratch)
}
