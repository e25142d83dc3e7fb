// The stripboard that a set of sheets makes.

import idmap { Id, IdMap, ManyToMany }
import ./conflicts { Conflict }
import ./labels
import ./scene { Eighths, Scene }
import ./sheet { Sheet }

// Each scene is one strip.
pub type Board { scenes: IdMap<Scene> = IdMap.new(), pub readonly total_eighths: Eighths = 0 }
  claim @total_eighths == @scenes.values.sum(scene => scene.eighths)

// The sheets' lengths add up to more than an Int holds.
pub data TooLong {}

pub TooLong is Shown {
  fn text(self) -> Text {
    "the sheets' lengths add up to more than {Int.max_value()} eighths"
  }
}

pub spec fn length_of(sheets: [Sheet]) -> Int { sheets.sum(sheet => sheet.scene.eighths) }

// Returns the scenes, one for each strip, in script order.
pub fn Board.strips(self) -> [Scene] { @scenes.values }

pub fn build(sheets: [Sheet]) -> Board {
  spec is_consistent =
    conflicts.has_distinct_scenes(sheets) and conflicts.has_consistent_ids(sheets)

  claim succeeds == (is_consistent and length_of(sheets) <= Int.max_value())
  claim if not is_consistent {
    fails Conflict(conflict) and conflicts.is_real(conflict, sheets)
  }

  claim if succeeds { result.total_eighths == length_of(sheets) }
  claim if succeeds {
    is_permutation(result.strips(), sheets.map(sheet => sheet.scene))
  }

  claim if succeeds {
    every sheet in sheets {
      result.strips().count(strip => strip.number == sheet.scene.number) == 1
    }
  }

  if conflicts.find(sheets) is some(conflict) { fail conflict }

  ordered = sheets.sorted_by(sheet => labels.script_key(sheet.scene.number))
  var board = Board {}
  for at, sheet in ordered {
    invariant board.strips() == ordered[..at].map(done => done.scene)

    _ = board.add_scene(sheet.scene)
  }

  board
}

fn Board.add_scene(edit self, scene: Scene) -> Id<Scene> {
  claim fails == (old @total_eighths + scene.eighths > Int.max_value())
  claim if succeeds { @strips() == (old self).strips() + [scene] }

  @total_eighths = @total_eighths.checked_add(scene.eighths) else fail TooLong {}
  @scenes.add(scene)
}
