// Brings the director's arrangement up to date with the sheets.

import ./board { Board }
import ./board_file
import ./old_board { Entry, OldStrip }
import ./scene { Scene }
import ./schedule { Line }

// An updated board, and the numbers of the scenes to tell the crew about.
pub data Update {
  board: Board,
  // The scenes that had no strip, in script order.
  added: List<Text>,
  // The strips that have no sheet, in the old board's order.
  dropped: List<Text>,
  // The kept strips whose other four fields weren't as they're now written, in the board's order.
  changed: List<Text>,
}

// Arranges a new board as the old one's entries were.
pub fn revise(take fresh: Board, entries: [Entry]) -> Update {
  scenes = Map.of(fresh.strips(), scene => (scene.number, scene))
  old_strips = old_board.strips_in(entries)
  old_numbers = Set.of(old_strips.map(strip => strip.number))
  added = fresh.strips().filter(scene => not old_numbers.has(scene.number))
  dropped = old_strips.filter(strip => not scenes.has(strip.number))
  changed = old_strips.filter(strip => has_changed(strip, scenes))

  kept = entries.filter_map(entry => line_for(entry, scenes))
  fresh.arrange(kept + added.map(scene => Line.strip(scene)))
  Update {
    board: fresh,
    added: added.map(scene => scene.number),
    dropped: dropped.map(strip => strip.number),
    changed: changed.map(strip => strip.number),
  }
}

// Returns none for a strip whose scene has no sheet.
fn line_for(entry: Entry, scenes: Map<Text, Scene>) -> Line? {
  match entry {
    :strip(strip) => Line.strip(try scenes.get(strip.number))
    :day_break => Line.day_break
    :comment(comment) => Line.comment(comment)
  }
}

fn has_changed(strip: OldStrip, scenes: Map<Text, Scene>) -> Bool {
  scenes.get(strip.number) is some(scene) and not board_file.are_details_of(strip.details, scene)
}
