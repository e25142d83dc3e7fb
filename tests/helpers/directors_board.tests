// One small board to update: four sheets, and a director who has arranged them into two days.

import grants { fake_folder }
import stripboard { Update }
import system { FakeDisk }
import ./disk { put_sheet, read_file }
import ./text { message_of }

with Fs, Disk, FileInfo, FileControl = FakeDisk.new()

pub const mara = "Cast: 1 = Mara"

pub fn put_sheets() {
  put_sheet("1", mara, 11, "INT", "DAY")
  put_sheet("2", mara, 3, "EXT", "DAY")
  put_sheet("3", mara, 18, "EXT", "NIGHT")
  put_sheet("4", "Prop: P1 = Key", 5, "INT", "NIGHT")
}

// These are lines 7 to 13 of the director's board.
pub const directors_lines: List<Text> = [
  "# Harbor",
  "3\tgreen\tEXT\tNIGHT\t18",
  "2\tyellow\tEXT\tDAY\t3",
  "end of day\t1\t21",
  "4\tblue\tINT\tNIGHT\t5",
  "end of day\t2\t5",
  "1\twhite\tINT\tDAY\t11",
]

pub const rows: List<Text> = ["1\tcast\tMara\t1, 2, 3", "P1\tprop\tKey\t4"]

pub fn file_of(lines: [Text], total: Int = 37, table_rows: [Text] = rows) -> Text {
  """
    stripboard 1
    total eighths\t{total}

    [strips]
    # Move these lines into shooting order.
    # scene\tcolor\tsetting\ttime\teighths
    {lines.join("\n")}

    [elements]
    # id\tcategory\tname\tscenes
    {table_rows.join("\n")}

    """
}

// Returns the director's board with the lines of these numbers changed. With no edits, it's up to
// date.
pub fn directors_board(edits: [(Int, Str)] = []) -> Text {
  var lines = copy directors_lines
  for (number, line) in edits { lines[number - 7] = line }
  file_of(lines)
}

// The day breaks as a director would type them. These edits give an update something to change.
pub const typed_breaks: [(Int, Str)] = [(10, "End of day 1"), (12, "end of day")]

// Returns the director's lines up to the first day break, and then these.
pub fn after_first_day(lines: [Text]) -> List<Text> { directors_lines[..4] + lines }

// Returns the four strips in script order.
pub fn new_lines() -> List<Text> { [13, 9, 8, 11].map(number => directors_lines[number - 7]) }

pub fn new_board() -> Text { file_of(new_lines()) }

// The board is in a hidden folder, which keeps it apart from the sheets.
pub const path = ".schedule/board"

pub fn set_up(contents: [u8] = directors_board()) {
  put_sheets()
  Fs.write_file(path, contents)
}

pub fn update(name: Str = path) -> Update {
  stripboard.update(fake_folder().readable, fake_folder(), name)
}

pub fn saved() -> Text { read_file(path) }

pub fn has_no_news(result: Update) -> Bool {
  result.added == [] and result.dropped == [] and result.changed == [] and result.renumbered == []
}

// Returns the message that an update fails with, having checked that it changed nothing.
pub fn refusal() -> Text {
  before = copy Fs.files
  message = message_of(() => update())
  expect Fs.files == before
  message
}
