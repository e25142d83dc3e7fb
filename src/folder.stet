// Finds and reads the sheets in a folder.

import grants
import io
import ./board_file
import ./sheet { Sheet }

// The folder has no sheets, which most likely means that it's the wrong folder.
pub data NoSheets {}

pub NoSheets is Shown {
  fn text(self) -> Text { "the folder has no breakdown sheets" }
}

// Returns the sheets in the folder and its subfolders, in order of their paths.
//
// A file is a sheet whatever its extension, since one that was passed over would be a scene that
// nobody schedules. Only hidden files and boards are left out.
pub fn read_sheets(folder: grants.Readable) -> List<Sheet> {
  claim before grants.Readable.walk(source) { identical(source, folder) }
  claim before grants.Readable.read_text(source, name) {
    identical(source, folder) and not has_hidden_part(name)
  }

  // No file that the folder lists is passed over, and no sheet comes from anywhere else.
  claim if succeeds {
    any grants.Readable.walk(_) returned listed {
      result.size > 0 and covers(result, listed) and comes_from(result, listed)
    }
  }

  // It only fails if the folder or a file can't be read, a sheet is bad or there are no sheets.
  claim if fails {
    grants.Readable.walk failed _
      or grants.Readable.read_text failed _
      or sheet.parse failed _
      or any grants.Readable.walk(_) returned listed { covers([], listed) }
  }

  var sheets = List<Sheet>()
  entries = folder.walk(path => {
    // The listing goes into every folder that isn't hidden.
    claim result == not has_hidden_part(path)

    not is_hidden(path)
  })

  for at, entry in entries {
    invariant covers(sheets, entries[..at])
    invariant comes_from(sheets, entries)

    if entry.stat.kind is :folder or is_hidden(entry.name) { continue }
    text = folder.read_text(entry.name)
    if not board_file.is_board(text) { sheets.push(sheet.parse(entry.name, text)) }
  }

  if sheets.is_empty() { fail NoSheets {} }
  sheets
}

// True if each visible file has been read, and either is a board or made one of these sheets.
spec fn covers(sheets: [Sheet], entries: [io.Entry]) -> Bool {
  every entry in entries {
    if is_visible_file(entry) {
      was_read_as_board(entry.name) or any found in sheets { was_read_as(entry.name, found) }
    }
  }
}

// True if each of these sheets was made from a visible file.
spec fn comes_from(sheets: [Sheet], entries: [io.Entry]) -> Bool {
  every found in sheets {
    was_read_as(found.file, found)
      and any entry in entries { is_visible_file(entry) and entry.name == found.file }
  }
}

spec fn was_read_as_board(path: Text) -> Bool {
  any grants.Readable.read_text(_, name) returned text {
    name == path and text.lines().first() == "stripboard 1"
  }
}

spec fn was_read_as(path: Text, found: Sheet) -> Bool {
  found.file == path and any grants.Readable.read_text(_, name) returned text {
    name == path and sheet.parse(path, text) returned found
  }
}

spec fn is_visible_file(entry: io.Entry) -> Bool {
  entry.stat.kind is not :folder and not has_hidden_part(entry.name)
}

// True if the file's name begins with a dot, or the name of a folder that it's in does.
spec fn has_hidden_part(path: [u8]) -> Bool {
  any at in 0..path.size { path[at] == '.' and (at == 0 or path[at - 1] == '/') }
}

fn is_hidden(path: Str) -> Bool {
  claim result == has_hidden_part(path)

  prove every at in 1..path.size {
    if path[at - 1] == '/' and path[at] == '.' { appears_at(path, "/.", at - 1) }
  }

  path.starts_with(".") or path.contains("/.")
}
