// The stripboard that a set of sheets makes.

import idmap { Id, IdMap, ManyToMany, NamedIdMap }
import ./conflicts { Conflict }
import ./element { Element, fits_on_a_line }
import ./labels
import ./scene { Eighths, Scene }
import ./schedule { Day, Line, Schedule }
import ./sheet { Sheet }

// A strip for each scene, and a table of the elements that the scenes use.
pub type Board {
  // The strips, in the director's order.
  schedule: Schedule = Schedule([]),
  // The same scenes in script order, for the table. Its links need ids that stay valid however the
  // strips are arranged, so they can't point into `schedule`.
  scenes: IdMap<Scene> = IdMap.new(),
  elements: NamedIdMap<Text, Element> = NamedIdMap.new(),
  uses: ManyToMany<Element, Scene, ()> = ManyToMany.new(),
  // The number on each Was line, by its sheet's scene number. Only an update looks at these.
  earlier_numbers: Map<Text, Text> = Map(),
  pub readonly total_eighths: Eighths = 0,
}
  claim @total_eighths == @scenes.values.sum(scene => scene.eighths)
  claim is_permutation(@schedule.scenes, @scenes.values)
  // No scene is on two strips.
  claim @scenes.values.all_distinct(scene => scene.number)
  // Nothing on the board could break a line of its file.
  claim every scene in @scenes.values { labels.is_label(scene.number) }
  claim schedule.has_valid_comments(@schedule.lines)
  claim every element: Id<Element> {
    if @elements.get(element) is some(found) { fits_on_a_line(found) }
  }
  // Every link finds its element and its scene.
  claim @uses.joins(@elements.by_id, @scenes)
  // An element is filed under its ID, and under nothing else.
  claim every element: Id<Element> {
    if @elements.get(element) is some(found) { @elements.find(found.id) == element }
  }
  claim every id: Text {
    if @elements.find(id) is some(element) {
      @elements.get(element) is some(found) and found.id == id
    }
  }
  // No element is left without a scene.
  claim every element: Id<Element> {
    if @elements.has(element) {
      any scene: Id<Scene> { @uses.has(element, scene) }
    }
  }

// An element, and the numbers of the scenes that use it, in script order.
pub data ElementRow { element: Element, scenes: List<Text> }

// True if nothing in the row could break its line in a board's file.
pub spec fn is_printable(row: ElementRow) -> Bool {
  fits_on_a_line(row.element) and every number in row.scenes { labels.is_label(number) }
}

// The sheets' lengths add up to more than an Int holds.
pub data TooLong {}

pub TooLong is Shown {
  fn text(self) -> Text {
    "the sheets' lengths add up to more than {Int.max_value()} eighths"
  }
}

pub spec fn length_of(sheets: [Sheet]) -> Int { sheets.sum(sheet => sheet.scene.eighths) }

// Returns the scenes, one for each strip, in the file's order. On a new board, that's script order.
pub fn Board.strips(self) -> [Scene] { @schedule.scenes }

// Returns the shooting days, one for each day break. A new board has none.
pub fn Board.days(self) -> List<Day> {
  claim schedule.are_days_of(result, @arrangement())

  schedule.split_into_days(@schedule.lines).0
}

// Returns the scenes after the last day break, which is all of them if there's none.
pub fn Board.unscheduled(self) -> List<Scene> {
  claim result == schedule.since_last_break(@arrangement())

  schedule.split_into_days(@schedule.lines).1
}

// No scene is left out of the schedule or shot twice, and no page is lost from the days' lengths.
pub proof fn days_add_up(board: Board) {
  claim board.days().flat_map(day => day.scenes) + board.unscheduled() == board.strips()
  claim board.days().sum(day => day.eighths) + board.unscheduled().sum(scene => scene.eighths)
    == board.total_eighths
}

// Returns the strips, day breaks and comments, in the file's order.
internal fn Board.arrangement(self) -> [Line] { @schedule.lines }

// Returns the earlier number that this scene's sheet gives, if it gives one.
internal fn Board.earlier_number(self, number: Str) -> Text? { @earlier_numbers.get(number) }

// Puts the strips in another order, with any day breaks and comments among them.
internal fn Board.arrange(edit self, take lines: List<Line>) {
  proved require is_permutation(schedule.scenes_on(lines), @strips())
  proved require schedule.has_valid_comments(lines)
  claim @arrangement() == old lines and is_permutation(@strips(), (old self).strips())
  claim @total_eighths == old @total_eighths and @element_table() == (old self).element_table()

  @schedule = Schedule(lines)
}

// Returns a row for each element: the cast, the props and then the vehicles, each in order of ID.
pub fn Board.element_table(self) -> List<ElementRow> {
  claim every row in result { @links_to_strips(row) }
  claim every row in result { @has_links_of(row) }
  claim every row in result { @holds(row.element) }
  claim every row in result { row.scenes.all_distinct(number => number) }
  claim every row in result { is_printable(row) }
  claim result.all_distinct(row => row.element.id)
  claim every id: Text {
    every number: Text {
      if @links(id, number) {
        any row in result { row.element.id == id }
      }
    }
  }

  var rows = @elements.by_id.ids().map(element => @row_of(element))

  // Each row's ID finds the element that the row was made from, so no two rows share an ID.
  spec ids = @elements.by_id.ids()
  prove every i in 0..rows.size { @elements.find(rows[i].element.id) == ids[i] }

  rows.sort_by(row => (Int(row.element.category), labels.natural_key(row.element.id)))
  rows
}

// True if the row lists at least one scene, and each scene that it lists is on the board.
pub spec fn Board.links_to_strips(self, row: ElementRow) -> Bool {
  row.scenes.size > 0 and every number in row.scenes {
    any strip in @strips() { strip.number == number }
  }
}

// True if the row lists exactly the scenes that its element is linked to.
spec fn Board.has_links_of(self, row: ElementRow) -> Bool {
  every number: Text {
    row.scenes.any(listed => listed == number) == @links(row.element.id, number)
  }
}

fn Board.row_of(self, element: Id<Element>) -> ElementRow {
  require @elements.has(element)
  claim result.element == @elements.at(element)
  claim @links_to_strips(result) and @has_links_of(result)
  claim result.scenes.all_distinct(number => number) and is_printable(result)

  ElementRow {
    element: @elements.at(element),
    scenes: @uses.rights_of(element).map(scene => @scenes.at(scene).number),
  }
}

// True if this is the sheet of that scene, and it lists an element with that ID.
spec fn lists(sheet: Sheet, id: Text, number: Text) -> Bool {
  sheet.scene.number == number and any element in sheet.elements { element.id == id }
}

// True if the element with this ID is linked to the scene with this number.
spec fn Board.links(self, id: Text, number: Text) -> Bool {
  @elements.find(id) is some(element) and any scene: Id<Scene> {
    @uses.has(element, scene) and @scenes.get(scene) is some(found) and found.number == number
  }
}

// True if the board has this element, with just this category and this spelling of its name.
spec fn Board.holds(self, element: Element) -> Bool {
  @elements.find(element.id) is some(id) and @elements.get(id) == element
}

pub fn build(sheets: [Sheet]) -> Board {
  spec is_consistent =
    conflicts.has_distinct_scenes(sheets) and conflicts.has_consistent_ids(sheets)

  claim succeeds == (is_consistent and length_of(sheets) <= Int.max_value())
  claim if not is_consistent {
    fails Conflict(conflict) and conflicts.is_real(conflict, sheets)
  }

  claim if succeeds { result.total_eighths == length_of(sheets) }
  claim if succeeds { result.arrangement().all(line => line is :strip(_)) }
  claim if succeeds {
    is_permutation(result.strips(), sheets.map(sheet => sheet.scene))
  }

  claim if succeeds {
    every sheet in sheets {
      result.strips().count(strip => strip.number == sheet.scene.number) == 1
    }
  }

  claim if succeeds {
    every sheet in sheets {
      result.earlier_number(sheet.scene.number) == sheet.earlier_number
    }
  }

  // The board links an element to just the scenes whose sheets list it.
  claim if succeeds {
    every id: Text {
      every number: Text {
        result.links(id, number) == sheets.any(sheet => lists(sheet, id, number))
      }
    }
  }

  // It holds no element that isn't on a sheet.
  claim if succeeds {
    every element: Element {
      if result.holds(element) {
        any sheet in sheets { sheet.elements.has(element) }
      }
    }
  }

  if conflicts.find(sheets) is some(conflict) { fail conflict }

  ordered = sheets.sorted_by(sheet => labels.script_key(sheet.scene.number))
  proof permutation_distinct(ordered, sheets, sheet => sheet.scene.number)
  var board = Board { earlier_numbers: earlier_numbers_on(sheets) }
  for at, sheet in ordered {
    invariant board.strips() == ordered[..at].map(done => done.scene)
    invariant board.total_eighths == length_of(ordered[..at])
    invariant every id: Text {
      every number: Text {
        board.links(id, number) == ordered[..at].any(done => lists(done, id, number))
      }
    }

    invariant every element: Element {
      if board.holds(element) {
        any given in sheets { given.elements.has(element) }
      }
    }

    board.add_sheet(sheet)
  }

  prove every sheet in sheets {
    sheets.count(other => other.scene.number == sheet.scene.number) == 1
  }

  board
}

fn earlier_numbers_on(sheets: [Sheet]) -> Map<Text, Text> {
  proved require conflicts.has_distinct_scenes(sheets)
  claim every sheet in sheets { result.get(sheet.scene.number) == sheet.earlier_number }

  Map.of_pairs(sheets.filter_map(sheet => (sheet.scene.number, try sheet.earlier_number)))
}

// What the claims of `build` and `element_table` come to, in terms of the sheets alone.
pub proof fn table_matches_sheets(sheets: [Sheet]) {
  claim if build(sheets) returns board { has_row_for_each_element(board.element_table(), sheets) }
  claim if build(sheets) returns board {
    every row in board.element_table() { is_true_to(row, sheets) }
  }

  // An element is linked to the scene of its own sheet, which is what gets it a row.
  prove if build(sheets) returns board {
    every sheet in sheets {
      every element in sheet.elements { board.links(element.id, sheet.scene.number) }
    }
  }
}

// True if each element on a sheet has one row, with its category and a spelling of its name, and
// no other row is for that element.
spec fn has_row_for_each_element(rows: [ElementRow], sheets: [Sheet]) -> Bool {
  rows.all_distinct(row => row.element.id) and every sheet in sheets {
    every element in sheet.elements {
      rows.any(row => row.element.id == element.id)
        and every row in rows { conflicts.agree(row.element, element) }
    }
  }
}

// True if the row's ID, category and name are just as some sheet gives them, and it lists the scene
// of each sheet that gives that ID once, and no other scene.
spec fn is_true_to(row: ElementRow, sheets: [Sheet]) -> Bool {
  sheets.any(sheet => sheet.elements.has(row.element))
    and row.scenes.all_distinct(number => number)
    and every number: Text {
      row.scenes.any(listed => listed == number)
        == sheets.any(sheet => lists(sheet, row.element.id, number))
    }
}

fn Board.add_sheet(edit self, sheet: Sheet) {
  proved require every strip in @strips() { strip.number != sheet.scene.number }
  claim fails == (old @total_eighths + sheet.scene.eighths > Int.max_value())
  claim if succeeds { @strips() == (old self).strips() + [sheet.scene] }
  claim if succeeds { @total_eighths == old @total_eighths + sheet.scene.eighths }
  claim if succeeds {
    @arrangement() == (old self).arrangement() + [Line.strip(sheet.scene)]
  }

  claim if succeeds {
    every id: Text {
      every number: Text {
        @links(id, number) == ((old self).links(id, number) or lists(sheet, id, number))
      }
    }
  }

  claim every element: Element {
    if @holds(element) { (old self).holds(element) or sheet.elements.has(element) }
  }

  @total_eighths = @total_eighths.checked_add(sheet.scene.eighths) else fail TooLong {}
  @schedule.add_strip(sheet.scene)
  scene = @scenes.add(sheet.scene)
  for at, element in sheet.elements {
    invariant every id: Text {
      every number: Text {
        @links(id, number)
          == ((old self).links(id, number)
            or (number == sheet.scene.number
              and any done in sheet.elements[..at] { done.id == id }))
      }
    }

    @link(element, scene)
  }
}

// An element keeps the spelling that it had in its first scene, and is linked to a scene only once.
fn Board.link(edit self, element: Element, scene: Id<Scene>) {
  require @scenes.has(scene)
  proved require fits_on_a_line(element)
  claim every other: Text {
    every number: Text {
      @links(other, number)
        == ((old self).links(other, number)
          or (other == element.id and number == @scenes.at(scene).number))
    }
  }

  claim every other: Element {
    if @holds(other) { (old self).holds(other) or other == element }
  }

  id = @elements.find_or_add_by(element.id, _ => element)
  _ = @uses.add(id, scene, ())
}
