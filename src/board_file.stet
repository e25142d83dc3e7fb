// The stripboard file. README.md describes the format.
//
// A strip is one line, and nothing refers to its position, so the director can move it with any
// text editor. No field can hold a tab or a line break, since a sheet's whitespace becomes spaces.

import ./board { Board, ElementRow }
import ./scene { Scene }

const first_line = "stripboard 1"

// Returns true if the text is a board, and so can't be a sheet.
pub fn is_board(text: Str) -> Bool { text.lines().first() == first_line }

pub fn render(board: Board) -> Text {
  var text = "{first_line}\ntotal eighths\t{board.total_eighths}\n"

  text.add("\n[strips]\n# Move these lines into shooting order.\n")
  text.add("# scene\tcolor\tsetting\ttime\teighths\n")
  for scene in board.strips() { text.add(strip_line(scene)) }

  text.add("\n[elements]\n# id\tcategory\tname\tscenes\n")
  for row in board.element_table() { text.add(element_line(row)) }

  text
}

fn strip_line(scene: Scene) -> Text {
  "{scene.number}\t{scene.color().name}\t{scene.setting.label}\t{scene.time.label}\t{scene.eighths}\n"
}

fn element_line(row: ElementRow) -> Text {
  "{row.element.id}\t{row.element.category.name}\t{row.element.name}\t{row.scenes.join(", ")}\n"
}
