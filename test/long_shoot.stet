// Updates a board of 5,000 strips and about 2 MB, on a real disk, and then renumbers every scene.

import grants
import io
import stripboard

const scratch: Path = "tmp/long_shoot"
const scene_count = 5_000
const scenes_a_day = 20

// The strips are in reverse, and each day ends with a break and a comment of 8,000 characters.
fn board_text(suffix: Str, day_break: fn(Int) -> Text) -> Text {
  var text = "stripboard 1\ntotal eighths\t{2 * scene_count}\n\n[strips]\n"
  text.add("# Move these lines into shooting order.\n# scene\tcolor\tsetting\ttime\teighths\n")
  for place in 1..=scene_count {
    text.add("{scene_count + 1 - place}{suffix}\twhite\tINT\tDAY\t2\n")
    if place % scenes_a_day == 0 {
      day = place / scenes_a_day
      text.add("{day_break(day)}\n{"# Day {day} ".pad_end(8_000, 'x')}\n")
    }
  }

  text + "\n[elements]\n# id\tcategory\tname\tscenes\n"
}

// Updates the board from sheets whose scene numbers end with this suffix, if there is one.
fn check_update(suffix: Str) {
  for scene in 1..=scene_count {
    var text = "Scene: {scene}{suffix}\nEighths: 2\nSetting: INT\nTime: DAY\n"
    if suffix != "" { text.add("Was: {scene}\n") }
    io.save("{scratch}/{scene}.txt", text, durable: false)
  }

  io.save("{scratch}/board", board_text("", _ => "end of day"))
  start = Clock.monotonic()
  update = stripboard.update(grants.readable(scratch), grants.writable(scratch), "board")
  elapsed = Clock.monotonic() - start
  if elapsed >= 10s { panic("the update took {elapsed}") }

  expected = board_text(suffix, day => "end of day\t{day}\t40")
  if io.read_text("{scratch}/board") != expected { panic("wrong file") }
  days = update.board.days()
  if days.size != 250 or days.any(day => day.eighths != 40) { panic("wrong days") }
  if not update.board.unscheduled().is_empty() { panic("a scene is unscheduled") }
  if update.renumbered.size != if suffix == "" { 0 } else { scene_count } { panic("wrong list") }
}

fn main() {
  io.remove_tree(scratch)
  io.make_folders(scratch)
  check_update("")
  check_update("A")
  io.remove_tree(scratch)
}
