// A value runs to the end of its line, so whatever else is typed there must be refused and not
// taken for a part of it.

import stripboard { BadSheet }
import system { FakeDisk }
import ./helpers/directors_board { directors_board, path, refusal, saved, set_up, update }
import ./helpers/disk { put_sheet, read_file, read_folder, write_board }
import ./helpers/text { OnOneLine }

with Fs, Disk, FileInfo, FileControl = FakeDisk.new()

test "a line with two elements, or with a comment after its element, is a bad sheet" {
  line = each(
    "Cast: 1 = Mara, 2 = Tom",
    "Cast: 1 = Mara Prop: P1 = Key",
    "Prop: P1 = Sign A=B",
    "Cast: 1 = Mara # lead",
    "Cast: 1 = Mara #lead",
    "Cast: 1 = Mara #",
    "Cast: 1 = Guard # 2",
    "Cast: 1 = # to be cast",
  )

  put_sheet("1", line)
  expect write_board() fails BadSheet { file: "1.txt", line: 5, .. }
  expect Fs.files.keys() == ["1.txt"]
}

test "a name may have a # before a digit or inside a word, and a comment may have a =" {
  lines = [
    "# lead = Mara",
    "Cast: 7 = Guard #2",
    "Cast: 8 = #1 Fan",
    "Prop: P1 = Key: brass, #2",
    "Prop: P2 = C# tuning fork",
  ]

  put_sheet("1", lines.join("\n"))
  rows = write_board().element_table()
  expect rows.map(row => "{row.element.id} {row.element.name}")
    == ["7 Guard #2", "8 #1 Fan", "P1 Key: brass, #2", "P2 C# tuning fork"]
  expect rows.all(row => row.scenes == ["1"])
}

// Returns the names on the board of one sheet, or none if its fifth line is refused.
fn names_from(line: Str) -> List<Text>? {
  put_sheet("1", line)
  board = read_folder() catch BadSheet { line: 5, .. } { return none }

  board.element_table().map(row => row.element.name)
}

test "a line with two elements never makes a board" (
  category: stripboard.Category,
  first_name: OnOneLine,
  second_id: OnOneLine,
  second_name: OnOneLine,
) {
  joint = each("", ", ", "; ", "\t", " Prop: ", " #")
  expect names_from("{category.name}: 1 = A{first_name}{joint}{second_id}={second_name}") is none
}

const every_kind_of_line: List<Text> = [
  "Scene:4",
  "Was:8",
  "Eighths:5",
  "Setting:INT",
  "Time:DAY",
  "Cast:7=Ines",
  "Prop:P1=Key",
  "Vehicle:V1=Van",
]

// Expects a sheet to be refused at whichever line this is added to.
fn expect_no_line_to_take(extra: Str) {
  for at in 0..every_kind_of_line.size {
    var lines = copy every_kind_of_line
    lines[at] += extra
    Fs.write_file("1.txt", lines.join("\n"))
    _ = read_folder() catch BadSheet(e) {
      expect e.line == at + 1
      continue
    }

    panic("{lines[at]} made a board")
  }
}

test "no kind of line can carry two more elements" (first: OnOneLine, second: OnOneLine) {
  joint = each("", ";", "/", ", ", "\t")
  expect_no_line_to_take("{joint}Cast:1={first}{joint}Cast:2={second}")
}

// U+0338 joins with a = before it, to make ≠.
test "a combining mark doesn't hide an element's =" {
  for code in 0x300..0x370 {
    mark = Char.of(u32(code)) else panic("these are all characters")
    expect_no_line_to_take(";Cast:1={mark}Mara;Cast:2={mark}Tom")
  }
}

// What can be typed in a name, and how it looks to a reader.
table Key      | typed: Str | seen: Str {
  letter       | "a"        | "a"
  comma        | ","        | "a"
  arabic_digit | "\u{662}"  | "a"
  zero         | "0"        | "9"
  nine         | "9"        | "9"
  hash         | "#"        | "#"
  equals       | "="        | "="
  space        | " "        | " "
  fixed_space  | "\u{a0}"   | " "
  invisible    | "\u{200b}" | ""
}

test "a name is refused just if it's blank, or could hide an element or a comment" {
  keys = [each(Key.all), each(Key.all), each(Key.all)]
  (before, after) = each(("", ""), ("a", "a"), ("a ", "9"))
  seen = " {before}{keys.map(key => key.seen).join("")}{after}"
  is_refused = seen.is_blank() or seen.has('=') or seen.count(" #") != seen.count(" #9")

  names = names_from("Prop: 1 ={before}{keys.map(key => key.typed).join("")}{after}")
  expect names?.size == if is_refused { none } else { 1 }
}

test "a scene number with a = fails at its line, on a sheet or on the board" {
  set_up()
  cast = "Cast:1=Mara;Cast:2=Tom"
  Fs.write_file("4.txt", read_file("4.txt").replace("Scene: 4", "Scene:4;{cast}"))
  expect update() fails BadSheet { file: "4.txt", line: 1, .. }

  put_sheet("4", "Prop: P1 = Key\nWas:8;{cast}", 5, "INT", "NIGHT")
  expect update() fails BadSheet { file: "4.txt", line: 6, .. }
  expect saved() == directors_board()

  set_up(directors_board().replace("\n4\tblue", "\n4=A\tblue"))
  expect refusal().starts_with("{path}:11: expected a strip")
}
