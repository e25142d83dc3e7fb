// The stripboard that a set of sheets makes.

import idmap { Id, IdMap, ManyToMany, NamedIdMap }
import ./conflicts { Conflict }
import ./element { Element }
import ./labels
import ./scene { Eighths, Scene }
import ./sheet { Sheet }

// Each scene is one strip.
pub type Board {
  scenes: IdMap<Scene> = IdMap.new(),
  elements: NamedIdMap<Text, Element> = NamedIdMap.new(),
  uses: ManyToMany<Element, Scene, ()> = ManyToMany.new(),
  pub readonly total_eighths: Eighths = 0,
}
  claim @total_eighths == @scenes.values.sum(scene => scene.eighths)
  claim @uses.joins(@elements.by_id, @scenes)
  claim every element: Id<Element> {
    if @elements.has(element) {
      any scene: Id<Scene> { @uses.has(element, scene) }
    }
  }

// An element, and the numbers of the scenes that use it, in script order.
pub data ElementRow { element: Element, scenes: List<Text> }

// The sheets' lengths add up to more than an Int holds.
pub data TooLong {}

pub TooLong is Shown {
  fn text(self) -> Text {
    "the sheets' lengths add up to more than {Int.max_value()} eighths"
  }
}

pub spec fn length_of(sheets: [Sheet]) -> Int { sheets.sum(sheet => sheet.scene.eighths) }

// Returns the scenes, one for each strip, in script order.
pub fn Board.strips(self) -> [Scene] { @scenes.values }

// Returns a row for each element: the cast, the props and then the vehicles, each in order of ID.
pub fn Board.element_table(self) -> List<ElementRow> {
  claim every row in result { @links_to_strips(row) }

  var rows = @elements.by_id.ids().map(element => @row_of(element))
  rows.sort_by(row => (Int(row.element.category), labels.natural_key(row.element.id)))
  rows
}

// True if the row lists at least one scene, and each scene that it lists is on the board.
pub spec fn Board.links_to_strips(self, row: ElementRow) -> Bool {
  row.scenes.size > 0 and every number in row.scenes {
    any strip in @strips() { strip.number == number }
  }
}

fn Board.row_of(self, element: Id<Element>) -> ElementRow {
  require @elements.has(element)
  claim @links_to_strips(result)

  ElementRow {
    element: @elements.at(element),
    scenes: @uses.rights_of(element).map(scene => @scenes.at(scene).number),
  }
}

pub fn build(sheets: [Sheet]) -> Board {
  spec is_consistent =
    conflicts.has_distinct_scenes(sheets) and conflicts.has_consistent_ids(sheets)

  claim succeeds == (is_consistent and length_of(sheets) <= Int.max_value())
  claim if not is_consistent {
    fails Conflict(conflict) and conflicts.is_real(conflict, sheets)
  }

  claim if succeeds { result.total_eighths == length_of(sheets) }
  claim if succeeds {
    is_permutation(result.strips(), sheets.map(sheet => sheet.scene))
  }

  claim if succeeds {
    every sheet in sheets {
      result.strips().count(strip => strip.number == sheet.scene.number) == 1
    }
  }

  if conflicts.find(sheets) is some(conflict) { fail conflict }

  ordered = sheets.sorted_by(sheet => labels.script_key(sheet.scene.number))
  var board = Board {}
  for at, sheet in ordered {
    invariant board.strips() == ordered[..at].map(done => done.scene)

    board.add_sheet(sheet)
  }

  prove every sheet in sheets {
    sheets.count(other => other.scene.number == sheet.scene.number) == 1
  }

  board
}

fn Board.add_sheet(edit self, sheet: Sheet) {
  claim fails == (old @total_eighths + sheet.scene.eighths > Int.max_value())
  claim if succeeds { @strips() == (old self).strips() + [sheet.scene] }

  @total_eighths = @total_eighths.checked_add(sheet.scene.eighths) else fail TooLong {}
  scene = @scenes.add(sheet.scene)
  for element in sheet.elements { @link(element, scene) }
}

// An element keeps the spelling that it had in its first scene, and is linked to a scene only once.
fn Board.link(edit self, element: Element, scene: Id<Scene>) {
  require @scenes.has(scene)

  id = @elements.find_or_add_by(element.id, _ => element)
  _ = @uses.add(id, scene, ())
}
