// A name runs to the end of its line, so whatever else is typed there must be refused and not taken
// for a part of it.

import grants { fake_folder }
import stripboard
import system { FakeDisk }

with Fs, Disk, FileInfo, FileControl = FakeDisk.new()

// Returns the names on the board of one sheet, or none if its fifth line is refused.
fn names_from(line: Str) -> List<Text>? {
  Fs.write_file("1.txt", "Scene: 1\nEighths: 8\nSetting: INT\nTime: DAY\n{line}")
  board = stripboard.from_folder(fake_folder().readable) catch stripboard.BadSheet { line: 5, .. } {
    return none
  }

  board.element_table().map(row => row.element.name)
}

type OnOneLine = Text
  where it.chars.all(c => c is not '\n'..='\r' | '\u{85}' | '\u{2028}' | '\u{2029}')

test "a line with two elements never makes a board" (
  category: stripboard.Category,
  first_name: OnOneLine,
  second_id: OnOneLine,
  second_name: OnOneLine,
) {
  joint = each("", ", ", "; ", "\t", " Prop: ", " #")
  expect names_from("{category.name}: 1 = A{first_name}{joint}{second_id}={second_name}") is none
}

// What can be typed in a name, and how it looks to a reader.
table Key      | typed: Str | seen: Str {
  letter       | "a"        | "a"
  comma        | ","        | "a"
  arabic_digit | "\u{662}"  | "a"
  zero         | "0"        | "9"
  nine         | "9"        | "9"
  hash         | "#"        | "#"
  equals       | "="        | "="
  space        | " "        | " "
  fixed_space  | "\u{a0}"   | " "
  invisible    | "\u{200b}" | ""
}

test "a name is refused just if it's blank, or could hide an element or a comment" {
  keys = [each(Key.all), each(Key.all), each(Key.all)]
  (before, after) = each(("", ""), ("a", "a"), ("a ", "9"))
  seen = " {before}{keys.map(key => key.seen).join("")}{after}"
  is_refused = seen.is_blank() or seen.has('=') or seen.count(" #") != seen.count(" #9")

  names = names_from("Prop: 1 ={before}{keys.map(key => key.typed).join("")}{after}")
  expect names?.size == if is_refused { none } else { 1 }
}
