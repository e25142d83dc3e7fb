// The stripboard file. README.md describes the format.
//
// A strip is one line, and nothing refers to its position, so the director can move it with any
// text editor.

part proofs/board_file

import ./board { Board, ElementRow }
import ./labels
import ./scene { Scene }
import ./schedule { Line }
import ./sheet { Sheet }

pub const first_line = "stripboard 1"
pub const strips_heading = "[strips]"
pub const instruction = "# Move these lines into shooting order."
pub const strip_columns = "# scene\tcolor\tsetting\ttime\teighths"
pub const elements_heading = "[elements]"
pub const end_of_day = "end of day"

// A line's fields.
type Record = [[u8]]

// The file as a program would read it: its lines, each split at its tabs.
spec fn records(text: [u8]) -> [Record] { text.line_list().map(line => line.parts('\t')) }

// What README.md says that a board's file holds.
spec fn file_of(total: Int, lines: [Record], rows: [Record]) -> [Record] {
  [["stripboard 1"], ["total eighths", signed_decimal(total)]]
    + [[""], ["[strips]"], ["# Move these lines into shooting order."]]
    + [["# scene", "color", "setting", "time", "eighths"]]
    + lines
    + [[""], ["[elements]"], ["# id", "category", "name", "scenes"]]
    + rows
}

spec fn strip_record(scene: Scene) -> Record {
  [
    scene.number,
    scene.color().name,
    scene.setting.label,
    scene.time.label,
    signed_decimal(scene.eighths),
  ]
}

// A line for each strip, day break and comment.
spec fn line_records(lines: [Line]) -> [Record] {
  last = lines.last() else return []
  above = lines[..lines.size - 1]
  line_records(above) + [line_record(last, above)]
}

spec fn line_record(line: Line, above: [Line]) -> Record {
  match line {
    :strip(scene) => strip_record(scene)
    :day_break => [
      "end of day",
      signed_decimal(schedule.breaks_in(above) + 1),
      signed_decimal(schedule.length_of(schedule.since_last_break(above))),
    ]
    :comment(text) => text.bytes.parts('\t')
  }
}

spec fn row_record(row: ElementRow) -> Record {
  scenes = row.scenes.map(number => number.bytes)
  [row.element.id, row.element.category.name, row.element.name, scenes.join(", ")]
}

pub fn render(board: Board) -> Text {
  claim records(result) == file_of(
    board.total_eighths,
    line_records(board.arrangement()),
    board.element_table().map(row_record),
  )

  var text = ""
  add_line(edit text, [first_line])
  add_line(edit text, ["total eighths", "{board.total_eighths}"])

  add_line(edit text, [""])
  add_line(edit text, [strips_heading])
  add_comment(edit text, instruction)
  add_comment(edit text, strip_columns)
  proof own_comments_read_back()
  add_arrangement(edit text, board)

  add_line(edit text, [""])
  add_line(edit text, [elements_heading])
  add_line(edit text, ["# id", "category", "name", "scenes"])
  spec above_rows = records(text)
  rows = board.element_table()
  for at, row in rows {
    invariant is_whole_lines(text)
    invariant records(text) == above_rows + rows[..at].map(row_record)

    add_row(edit text, row)
  }

  text
}

// The lines that have this many fields and aren't comments. A strip has 5, and a row has 4.
spec fn with_fields(count: Int, lines: [Record]) -> [Record] {
  lines.filter(fields => is_entry(count, fields))
}

spec fn is_entry(count: Int, fields: Record) -> Bool {
  fields.size == count and fields.size > 0 and not fields[0].starts_with("#")
}

// The director's file has each sheet's scene once, and no others. None is hidden in a comment.
pub proof fn file_has_each_scene_once(sheets: [Sheet]) {
  claim if board.build(sheets) returns made {
    is_permutation(
      with_fields(5, records(render(made))),
      sheets.map(sheet => strip_record(sheet.scene)),
    )
  }

  if board.build(sheets) returns made {
    file_has_each_strip_once(made)
    prove sheets.map(sheet => sheet.scene).map(strip_record)
      == sheets.map(sheet => strip_record(sheet.scene))
  }
}

// However the director arranges a board, its file has its strips in their order, and no others.
pub proof fn file_has_each_strip_once(made: Board) {
  claim with_fields(5, records(render(made))) == made.strips().map(strip_record)

  entries_read_back(made.total_eighths, made.arrangement(), made.element_table())
}

// It has the whole table too, and each row's scenes can be told apart.
pub proof fn file_has_each_row_once(made: Board) {
  claim with_fields(4, records(render(made))) == made.element_table().map(row_record)
  claim every row in made.element_table() {
    row_record(row)[3].text_parts(", ") == row.scenes.map(number => number.bytes)
  }

  entries_read_back(made.total_eighths, made.arrangement(), made.element_table())
}

fn add_arrangement(edit text: Text, board: Board) {
  proved require is_whole_lines(text)
  claim is_whole_lines(text)
  claim records(text) == records(old text) + line_records(board.arrangement())

  days = board.days()
  var days_ended = 0
  for at, line in board.arrangement() {
    invariant is_whole_lines(text) and days_ended == schedule.breaks_in(board.arrangement()[..at])
    invariant records(text) == records(old text) + line_records(board.arrangement()[..at])

    match line {
      :strip(scene) => add_strip(edit text, scene)
      :day_break => {
        add_line(edit text, [end_of_day, "{days_ended + 1}", "{days[days_ended].eighths}"])
        days_ended += 1
      }
      :comment(comment) => add_comment(edit text, comment)
    }
  }
}

fn add_strip(edit text: Text, scene: Scene) {
  proved require is_whole_lines(text) and labels.is_label(scene.number)
  claim is_whole_lines(text) and records(text) == records(old text) + [strip_record(scene)]

  color = scene.color().name
  add_line(edit text, [
    scene.number,
    color,
    scene.setting.label,
    scene.time.label,
    "{scene.eighths}",
  ])
}

// Returns true if these are exactly the fields that follow the number on this scene's strip.
pub fn match_scene(fields: [Text], scene: Scene) -> Bool {
  claim result == (fields.map(field => field.bytes) == strip_record(scene)[1..])

  fields is [color, setting, time, eighths]
    and color == scene.color().name
    and setting == scene.setting.label
    and time == scene.time.label
    and eighths == "{scene.eighths}"
}

fn add_comment(edit text: Text, comment: Str) {
  proved require is_whole_lines(text) and schedule.is_comment(comment)
  claim is_whole_lines(text) and records(text) == records(old text) + [comment.bytes.parts('\t')]

  // A comment has no line break, so it reads back as one line.
  proof line_reads_back(text, comment)
  text.add(comment)
  text.push('\n')
}

fn add_row(edit text: Text, row: ElementRow) {
  proved require is_whole_lines(text) and board.is_printable(row)
  claim is_whole_lines(text) and records(text) == records(old text) + [row_record(row)]

  scenes = row.scenes.join(", ")
  add_line(edit text, [row.element.id, row.element.category.name, row.element.name, scenes])
}

// Adds one line, which reads back as just these fields.
fn add_line(edit text: Text, fields: [Str]) {
  spec record = fields.map(field => field.bytes)

  proved require is_whole_lines(text)
  proved require fields.size > 0 and every field in fields { is_field(field) }
  claim is_whole_lines(text) and records(text) == records(old text) + [record]

  line = fields.join("\t")
  proof line_reads_back(text, line)
  text.add(line)
  text.push('\n')
}
