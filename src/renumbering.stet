// Hands the strips of renumbered scenes over to their new numbers.

import ./board { Board }
import ./old_board { Entry }

// A strip that a scene took over, since its sheet gave the strip's number as its earlier one.
pub data Renumbering { old_number: Text, new_number: Text }

// Gives each strip that's taken over its new number, and returns them in the board's order.
pub fn apply(edit entries: List<Entry>, fresh: Board) -> List<Renumbering> {
  successors = find_successors(entries, fresh)
  var renumbered = List<Renumbering>()
  for edit entry in entries {
    if edit entry is :strip(strip) and successors.get(strip.number) is some(new_number) {
      renumbered.push(Renumbering { old_number: strip.number, new_number })
      strip.number = new_number
    }
  }

  renumbered
}

// Returns the scene that would take over a strip, by that strip's number.
fn find_successors(entries: [Entry], fresh: Board) -> Map<Text, Text> {
  with_strips = Set.of(old_board.strips_in(entries).map(strip => strip.number))
  with_sheets = Set.of(fresh.strips().map(scene => scene.number))
  var successors = Map<Text, Text>()
  for scene in fresh.strips() {
    earlier = fresh.earlier_number(scene.number) else continue

    // A number that still has a sheet keeps its strip, or that scene would lose its shooting day.
    if with_strips.has(scene.number) or with_sheets.has(earlier) { continue }
    if not successors.has(earlier) { successors[earlier] = scene.number }
  }

  successors
}
