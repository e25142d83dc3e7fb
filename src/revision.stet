// Brings the director's arrangement up to date with the sheets.

part proofs/revision

import ./board { Board }
import ./board_file
import ./old_board { Entry, OldStrip }
import ./renumbering { Renumbering }
import ./scene { Scene }
import ./schedule { Line }

// An updated board, and the numbers of the scenes to tell the crew about.
pub data Update {
  board: Board,
  // The scenes that had no strip and took none over, in script order.
  added: List<Text>,
  // The strips that have no sheet and weren't taken over, in the old board's order.
  dropped: List<Text>,
  // The kept strips whose other four fields weren't as they're now written, in the board's order.
  changed: List<Text>,
  // The strips that were taken over, in the board's order. `changed` has their new numbers.
  renumbered: List<Renumbering>,
}

// Arranges a new board as the old one's entries were.
pub fn revise(take fresh: Board, take entries: List<Entry>) -> Update {
  spec current = (old fresh).strips()
  spec renumbered_entries = renumbering.with_new_numbers(old entries, old fresh)
  spec renumbered_strips = old_board.strips_on(renumbered_entries)
  spec new_scenes = without_strips(current, renumbered_strips)

  proved require old_board.are_valid(entries)
  claim result.board.arrangement()
    == kept_lines(renumbered_entries, current) + new_scenes.map(scene => Line.strip(scene))
  claim result.added == new_scenes.map(scene => scene.number)
  claim result.dropped == without_sheets(renumbered_strips, current).map(strip => strip.number)
  claim result.changed == outdated(renumbered_strips, current).map(strip => strip.number)
  claim result.renumbered == renumbering.takeovers(old entries, old fresh)

  // Whatever the director typed, no scene is lost, doubled or altered, and neither is the table.
  claim is_permutation(result.board.strips(), current)
  claim result.board.total_eighths == (old fresh).total_eighths
  claim result.board.element_table() == (old fresh).element_table()

  // No comment or day break is lost, and only a strip without a sheet leaves the director's order.
  claim result.board.arrangement().filter_map(comment_on_line)
    == (old entries).filter_map(comment_in_entry)
  claim schedule.breaks_in(result.board.arrangement())
    == (old entries).count(entry => entry is :day_break)
  claim result.board.strips().map(scene => scene.number)
    == numbers_with_sheets(renumbered_strips, current) + result.added

  // Whatever the Was lines say, a scene that had a strip keeps its place among the others, and its
  // day.
  claim result.board.arrangement().filter(line => was_there(line, old_board.strips_on(old entries)))
    == kept_lines(old entries, current)

  // From here on, a strip that was taken over counts as its new scene's own.
  renumbered = renumbering.apply(edit entries, fresh)

  script = Script(fresh.strips())
  strips = old_board.strips_in(entries)
  kept = script.refresh(entries)
  added = script.scenes_to_add(strips)
  dropped = script.dropped_numbers(strips)
  changed = script.changed_numbers(strips)

  // The kept strips and the added ones are each scene once, as `arrange` requires.
  proof each_scene_is_placed_once(entries, current)

  // They also meet the claims that nothing is lost, and that no scene loses its place.
  proof directors_work_is_kept(old entries, fresh)

  fresh.arrange(kept + added.map(scene => Line.strip(scene)))
  Update { board: fresh, added: added.map(scene => scene.number), dropped, changed, renumbered }
}

// The scenes that the sheets now give, in script order, with an index by number.
type Script { scenes: [Scene], by_number: Map<Text, Scene> }
  claim every number: Text { @by_number.get(number) == find_scene(@scenes, number) }

fn Script.new(scenes: [Scene]) -> Script {
  proved require scenes.all_distinct(scene => scene.number)
  claim result.scenes == scenes

  Script { scenes, by_number: Map.of(scenes, scene => (scene.number, scene)) }
}

// Returns the director's lines, with each strip made afresh, or left out if it has no sheet.
fn Script.refresh(self, entries: [Entry]) -> List<Line> {
  claim result == kept_lines(entries, @scenes)

  entries.filter_map(entry => @line_for(entry))
}

fn Script.line_for(self, entry: Entry) -> Line? {
  claim result == kept_line(entry, @scenes)

  match entry {
    :strip(strip) => Line.strip(try @by_number.get(strip.number))
    :day_break => Line.day_break
    :comment(comment) => Line.comment(comment)
  }
}

fn Script.scenes_to_add(self, strips: [OldStrip]) -> List<Scene> {
  claim result == without_strips(@scenes, strips)

  with_strips = Set.of(strips.map(strip => strip.number))
  @scenes.filter(scene => not with_strips.has(scene.number))
}

fn Script.dropped_numbers(self, strips: [OldStrip]) -> List<Text> {
  claim result == without_sheets(strips, @scenes).map(strip => strip.number)

  strips.filter(strip => not @by_number.has(strip.number)).map(strip => strip.number)
}

fn Script.changed_numbers(self, strips: [OldStrip]) -> List<Text> {
  claim result == outdated(strips, @scenes).map(strip => strip.number)

  strips.filter(strip => @has_changed(strip)).map(strip => strip.number)
}

fn Script.has_changed(self, strip: OldStrip) -> Bool {
  claim result == is_outdated(strip, @scenes)

  @by_number.get(strip.number) is some(scene) and not board_file.match_scene(strip.details, scene)
}

// The rest of this file defines the terms that the claims use.

spec fn find_scene(scenes: [Scene], number: Text) -> Scene? {
  scenes.first_where(scene => scene.number == number)
}

// The director's lines in their order, with each strip made afresh, or left out if it has no sheet.
spec fn kept_lines(entries: [Entry], scenes: [Scene]) -> [Line] {
  entries.filter_map(entry => kept_line(entry, scenes))
}

spec fn kept_line(entry: Entry, scenes: [Scene]) -> Line? {
  match entry {
    :strip(strip) => if find_scene(scenes, strip.number) is some(scene) {
      Line.strip(scene)
    } else {
      none
    }
    :day_break => Line.day_break
    :comment(text) => Line.comment(text)
  }
}

spec fn without_strips(scenes: [Scene], strips: [OldStrip]) -> [Scene] {
  scenes.filter(scene => not strips.any(strip => strip.number == scene.number))
}

spec fn without_sheets(strips: [OldStrip], scenes: [Scene]) -> [OldStrip] {
  strips.filter(strip => find_scene(scenes, strip.number) is none)
}

spec fn outdated(strips: [OldStrip], scenes: [Scene]) -> [OldStrip] {
  strips.filter(strip => is_outdated(strip, scenes))
}

spec fn is_outdated(strip: OldStrip, scenes: [Scene]) -> Bool {
  find_scene(scenes, strip.number) is some(scene)
    and not board_file.match_scene(strip.details, scene)
}

spec fn comment_on_line(line: Line) -> Text? {
  if line is :comment(text) { text } else { none }
}

spec fn comment_in_entry(entry: Entry) -> Text? {
  if entry is :comment(text) { text } else { none }
}

spec fn numbers_with_sheets(strips: [OldStrip], scenes: [Scene]) -> [Text] {
  strips.map(strip => strip.number).filter(number => scenes.any(scene => scene.number == number))
}

// True of every line but the strip of a scene that had none under its own number.
spec fn was_there(line: Line, strips: [OldStrip]) -> Bool {
  if line is :strip(scene) { strips.any(strip => strip.number == scene.number) } else { true }
}
