// Hands the strips of renumbered scenes over to their new numbers.

part proofs/renumbering

import ./board { Board }
import ./old_board { Entry, OldStrip }
import ./scene { Scene }

// A strip that a scene took over, since its sheet gave the strip's number as its earlier one.
pub data Renumbering { old_number: Text, new_number: Text }

spec fn could_take_over(scene: Scene, number: Text, strips: [OldStrip], fresh: Board) -> Bool {
  fresh.earlier_number(scene.number) == number
    and not strips.any(strip => strip.number == scene.number)
    and not fresh.strips().any(other => other.number == number)
}

// The number of the first scene that could take over the strip with this number.
pub spec fn successor(number: Text, strips: [OldStrip], fresh: Board) -> Text? {
  (try fresh.strips().first_where(scene => could_take_over(scene, number, strips, fresh))).number
}

// The director's lines, with a new number on each strip that's taken over.
pub spec fn with_new_numbers(entries: [Entry], fresh: Board) -> [Entry] {
  entries.map(entry => with_new_number(entry, old_board.strips_on(entries), fresh))
}

pub spec fn with_new_number(entry: Entry, strips: [OldStrip], fresh: Board) -> Entry {
  if entry is :strip(strip) {
    Entry.strip(strip_with_new_number(strip, strips, fresh))
  } else {
    entry
  }
}

pub spec fn strip_with_new_number(strip: OldStrip, strips: [OldStrip], fresh: Board) -> OldStrip {
  OldStrip { ..strip, number: successor(strip.number, strips, fresh) else strip.number }
}

// The old and the new number of each strip that's taken over, in the board's order.
pub spec fn takeovers(entries: [Entry], fresh: Board) -> [Renumbering] {
  entries.filter_map(entry => takeover(entry, old_board.strips_on(entries), fresh))
}

spec fn takeover(entry: Entry, strips: [OldStrip], fresh: Board) -> Renumbering? {
  :strip(strip) = entry else return none
  Renumbering { old_number: strip.number, new_number: try successor(strip.number, strips, fresh) }
}

// Gives each strip that's taken over its new number, and returns them in the board's order.
pub fn apply(edit entries: List<Entry>, fresh: Board) -> List<Renumbering> {
  spec strips = old_board.strips_on(old entries)

  proved require old_board.are_valid(entries)
  claim entries == with_new_numbers(old entries, fresh) and old_board.are_valid(entries)
  claim result == takeovers(old entries, fresh)

  successors = find_successors(old_board.strips_in(entries), fresh)
  var renumbered = List<Renumbering>()
  for at, edit entry in entries {
    invariant every i in 0..entries.size {
      entries[i]
        == if i < at { with_new_number((old entries)[i], strips, fresh) } else { (old entries)[i] }
    }

    if edit entry is :strip(strip) and successors.get(strip.number) is some(new_number) {
      renumbered.push(Renumbering { old_number: strip.number, new_number })
      strip.number = new_number
    }
  }

  proof no_scene_gets_two_strips(old entries, fresh)
  renumbered
}

// Returns the scene that would take over a strip, by that strip's number.
fn find_successors(strips: [OldStrip], fresh: Board) -> Map<Text, Text> {
  claim every number: Text { result.get(number) == successor(number, strips, fresh) }

  with_strips = Set.of(strips.map(strip => strip.number))
  with_sheets = Set.of(fresh.strips().map(scene => scene.number))
  var successors = Map<Text, Text>()
  for at, scene in fresh.strips() {
    invariant every number: Text {
      successors.get(number)
        == fresh.strips()[..at]
          .first_where(done => could_take_over(done, number, strips, fresh))?.number
    }

    earlier = fresh.earlier_number(scene.number) else continue

    // A number that still has a sheet keeps its strip, or that scene would lose its shooting day.
    if with_strips.has(scene.number) or with_sheets.has(earlier) { continue }
    if not successors.has(earlier) { successors[earlier] = scene.number }
  }

  successors
}
