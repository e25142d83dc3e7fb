// Finds and reads the sheets in a folder.

import grants
import ./board_file
import ./sheet { Sheet }

// The folder has no sheets, which most likely means that it's the wrong folder.
pub data NoSheets {}

pub NoSheets is Shown {
  fn text(self) -> Text { "the folder has no breakdown sheets" }
}

// Returns the sheets in the folder and its subfolders, in order of their paths.
//
// A file is a sheet whatever its extension, since one that was passed over would be a scene that
// nobody schedules. Only hidden files and boards are left out.
pub fn read_sheets(folder: grants.Readable) -> List<Sheet> {
  var sheets = List<Sheet>()
  for entry in folder.walk(path => not is_hidden(path)) {
    if entry.stat.kind is :folder or is_hidden(entry.name) { continue }
    text = folder.read_text(entry.name)
    if not board_file.is_board(text) { sheets.push(sheet.parse(entry.name, text)) }
  }

  if sheets.is_empty() { fail NoSheets {} }
  sheets
}

fn is_hidden(path: Str) -> Bool { path.starts_with(".") or path.contains("/.") }
