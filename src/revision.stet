// Brings the director's arrangement up to date with the sheets.

part proofs/revision

import ./board { Board }
import ./board_file
import ./old_board { Entry, OldStrip }
import ./renumbering { Renumbering }
import ./scene { Scene }
import ./schedule { Line }

// An updated board, and the numbers of the scenes to tell the crew about.
pub data Update {
  board: Board,
  // The scenes that had no strip and took none over, in script order.
  added: List<Text>,
  // The strips that have no sheet and weren't taken over, in the old board's order.
  dropped: List<Text>,
  // The kept strips whose other four fields weren't as they're now written, in the board's order.
  changed: List<Text>,
  // The strips that were taken over, in the board's order. `changed` has their new numbers.
  renumbered: List<Renumbering>,
}

spec fn find_scene(scenes: [Scene], number: Text) -> Scene? {
  scenes.first_where(scene => scene.number == number)
}

// The director's lines in their order, with each strip made afresh, or left out if it has no sheet.
spec fn kept_lines(entries: [Entry], scenes: [Scene]) -> [Line] {
  entries.filter_map(entry => kept_line(entry, scenes))
}

spec fn kept_line(entry: Entry, scenes: [Scene]) -> Line? {
  match entry {
    :strip(strip) => if find_scene(scenes, strip.number) is some(scene) {
      Line.strip(scene)
    } else {
      none
    }
    :day_break => Line.day_break
    :comment(text) => Line.comment(text)
  }
}

spec fn without_strips(scenes: [Scene], strips: [OldStrip]) -> [Scene] {
  scenes.filter(scene => not strips.any(strip => strip.number == scene.number))
}

spec fn without_sheets(strips: [OldStrip], scenes: [Scene]) -> [OldStrip] {
  strips.filter(strip => find_scene(scenes, strip.number) is none)
}

spec fn outdated(strips: [OldStrip], scenes: [Scene]) -> [OldStrip] {
  strips.filter(strip => is_outdated(strip, scenes))
}

spec fn is_outdated(strip: OldStrip, scenes: [Scene]) -> Bool {
  find_scene(scenes, strip.number) is some(scene)
    and not board_file.are_details_of(strip.details, scene)
}

spec fn comment_on_line(line: Line) -> Text? {
  if line is :comment(text) { text } else { none }
}

spec fn comment_in_entry(entry: Entry) -> Text? {
  if entry is :comment(text) { text } else { none }
}

spec fn numbers_with_sheets(strips: [OldStrip], scenes: [Scene]) -> [Text] {
  strips.map(strip => strip.number).filter(number => scenes.any(scene => scene.number == number))
}

// True of every line but the strip of a scene that had none under its own number.
spec fn was_there(line: Line, strips: [OldStrip]) -> Bool {
  if line is :strip(scene) { strips.any(strip => strip.number == scene.number) } else { true }
}

// Arranges a new board as the old one's entries were.
pub fn revise(take fresh: Board, take entries: List<Entry>) -> Update {
  spec current = (old fresh).strips()
  spec handed_over = renumbering.with_new_numbers(old entries, old fresh)
  spec typed = old_board.strips_on(handed_over)
  spec new_scenes = without_strips(current, typed)

  proved require old_board.are_valid(entries)
  claim result.board.arrangement()
    == kept_lines(handed_over, current) + new_scenes.map(scene => Line.strip(scene))
  claim result.added == new_scenes.map(scene => scene.number)
  claim result.dropped == without_sheets(typed, current).map(strip => strip.number)
  claim result.changed == outdated(typed, current).map(strip => strip.number)
  claim result.renumbered == renumbering.takeovers(old entries, old fresh)

  // Whatever the director typed, no scene is lost, doubled or altered, and neither is the table.
  claim is_permutation(result.board.strips(), current)
  claim result.board.total_eighths == (old fresh).total_eighths
  claim result.board.element_table() == (old fresh).element_table()

  // No comment or day break is lost, and only a strip without a sheet leaves the director's order.
  claim result.board.arrangement().filter_map(comment_on_line)
    == (old entries).filter_map(comment_in_entry)
  claim schedule.breaks_in(result.board.arrangement())
    == (old entries).count(entry => entry is :day_break)
  claim result.board.strips().map(scene => scene.number)
    == numbers_with_sheets(typed, current) + result.added

  // Whatever the Was lines say, a scene that had a strip keeps its place among the others, and its
  // day.
  claim result.board.arrangement().filter(line => was_there(line, old_board.strips_on(old entries)))
    == kept_lines(old entries, current)

  // From here on, a strip that was taken over counts as its new scene's own.
  renumbered = renumbering.apply(edit entries, fresh)

  scenes = Map.of(fresh.strips(), scene => (scene.number, scene))
  prove current.all_distinct(scene => scene.number)
  prove every number: Text { scenes.get(number) == find_scene(current, number) }
  old_strips = old_board.strips_in(entries)
  old_numbers = Set.of(old_strips.map(strip => strip.number))
  added = fresh.strips().filter(scene => not old_numbers.has(scene.number))
  dropped = old_strips.filter(strip => not scenes.has(strip.number))
  changed = old_strips.filter(strip => has_changed(strip, scenes))

  kept = entries.filter_map(entry => line_for(entry, scenes))
  prove every entry in entries { line_for(entry, scenes) == kept_line(entry, current) }
  prove kept == kept_lines(entries, current)
  prove old_strips == typed
  prove every number: Text {
    old_numbers.has(number) == typed.any(strip => strip.number == number)
  }

  prove added == new_scenes
  prove dropped == without_sheets(typed, current)
  prove changed == outdated(typed, current)
  proof each_scene_is_placed_once(entries, current)
  proof nothing_is_lost(entries, current)
  proof no_scene_is_displaced(old entries, old_board.strips_on(old entries), fresh)
  proof strips_have_their_scenes(new_scenes)
  proof added_scenes_were_not_there(old entries, fresh)
  fresh.arrange(kept + added.map(scene => Line.strip(scene)))
  Update {
    board: fresh,
    added: added.map(scene => scene.number),
    dropped: dropped.map(strip => strip.number),
    changed: changed.map(strip => strip.number),
    renumbered,
  }
}

// Returns none for a strip whose scene has no sheet.
fn line_for(entry: Entry, scenes: Map<Text, Scene>) -> Line? {
  match entry {
    :strip(strip) => Line.strip(try scenes.get(strip.number))
    :day_break => Line.day_break
    :comment(comment) => Line.comment(comment)
  }
}

fn has_changed(strip: OldStrip, scenes: Map<Text, Scene>) -> Bool {
  scenes.get(strip.number) is some(scene) and not board_file.are_details_of(strip.details, scene)
}
