// Finds and reads the sheets in a folder.

import grants
import io
import ./recognize
import ./sheet { BadSheet, Sheet }

// The folder has no sheets, which most likely means that it's the wrong folder.
pub data NoSheets {}

pub NoSheets is Shown {
  fn text(self) -> Text { "the folder has no breakdown sheets" }
}

// Returns the sheets in the folder and its subfolders, in order of their paths.
//
// A file is a sheet whatever its extension, since one that was passed over would be a scene that
// nobody schedules. Only hidden files and boards are left out.
pub fn read_sheets(folder: grants.Readable) -> List<Sheet> {
  claim before grants.Readable.walk(source) { identical(source, folder) }
  claim before grants.Readable.read_text(source, name) {
    identical(source, folder) and not has_hidden_part(name)
  }

  claim before recognize.is_board(source, name) {
    identical(source, folder) and not has_hidden_part(name)
  }

  // No file that either listing gives is passed over, and no sheet comes from anywhere else.
  claim if succeeds { result.size > 0 and list_entries.calls.size == 2 }
  claim if succeeds {
    not any grants.Readable.walk(_) returned listed { not covers(result, listed) }
  }

  claim if succeeds {
    any grants.Readable.walk(_) returned listed {
      comes_from(result, listed) and repeats_no_file(result, listed)
    }
  }

  // It only fails if the folder or a file can't be read, a sheet is bad, there are no sheets, or a
  // file has appeared.
  claim if fails {
    grants.Readable.walk failed _
      or grants.Readable.read_text failed _
      or recognize.is_board failed _
      or sheet.parse failed _
      or any grants.Readable.walk(_) returned listed { covers([], listed) or is_outdated(listed) }
  }

  var sheets = List<Sheet>(), known = Set<Text>()
  entries = list_entries(folder)
  for at, entry in entries {
    invariant covers(sheets, entries[..at])
    invariant comes_from(sheets, entries[..at])
    invariant repeats_no_file(sheets, entries)
    invariant every name: Text { known.has(name) == has_file(entries[..at], name) }

    if is_passed_over(entry) { continue }
    known.add(entry.name)
    if recognize.is_board(folder, entry.name) { continue }
    text = folder.read_text(entry.name, sheet.max_bytes) catch io.Error { reason: :too_large, .. } {
      fail BadSheet { file: entry.name, line: none, mistake: :too_large }
    }

    sheets.push(sheet.parse(entry.name, text))
  }

  // A listing can miss a sheet that's moved while it's being made, which a second one then shows.
  // A board may appear too, if another caller is saving one here.
  later_entries = list_entries(folder)
  for at, entry in later_entries {
    invariant covers(sheets, later_entries[..at])

    if is_passed_over(entry) or known.has(entry.name) { continue }
    if not recognize.is_board(folder, entry.name) {
      fail io.Error { path: entry.name, reason: :changed }
    }
  }

  if sheets.is_empty() { fail NoSheets {} }
  sheets
}

fn list_entries(folder: grants.Readable) -> List<io.Entry> {
  folder.walk(path => {
    // The listing goes into every folder that isn't hidden.
    claim result == not has_hidden_part(path)

    not is_hidden(path)
  })
}

fn is_passed_over(entry: io.Entry) -> Bool { entry.stat.kind is :folder or is_hidden(entry.name) }

// True if another listing had a visible file that this one lacks.
spec fn is_outdated(entries: [io.Entry]) -> Bool {
  any grants.Readable.walk(_) returned later {
    any entry in later { is_visible_file(entry) and not has_file(entries, entry.name) }
  }
}

spec fn has_file(entries: [io.Entry], name: Text) -> Bool {
  any entry in entries { is_visible_file(entry) and entry.name == name }
}

// True if each visible file has been read, and either is a board or made one of these sheets.
spec fn covers(sheets: [Sheet], entries: [io.Entry]) -> Bool {
  every entry in entries {
    if is_visible_file(entry) {
      was_read_as_board(entry.name) or any found in sheets { was_read_as(entry.name, found) }
    }
  }
}

// True if each of these sheets was made from a visible file.
spec fn comes_from(sheets: [Sheet], entries: [io.Entry]) -> Bool {
  every found in sheets {
    was_read_as(found.file, found) and has_file(entries, found.file)
  }
}

// True if no file made two sheets, which would conflict, unless the listing itself repeats a name.
spec fn repeats_no_file(sheets: [Sheet], entries: [io.Entry]) -> Bool {
  if entries.all_distinct(entry => entry.name) { sheets.all_distinct(found => found.file) }
}

spec fn was_read_as_board(path: Text) -> Bool {
  any recognize.is_board(_, name) returned answer { name == path and answer }
}

spec fn was_read_as(path: Text, found: Sheet) -> Bool {
  found.file == path and any grants.Readable.read_text(_, name) returned text {
    name == path and sheet.parse(path, text) returned found
  }
}

spec fn is_visible_file(entry: io.Entry) -> Bool {
  entry.stat.kind is not :folder and not has_hidden_part(entry.name)
}

// True if the file's name begins with a dot, or the name of a folder that it's in does.
spec fn has_hidden_part(path: [u8]) -> Bool {
  any at in 0..path.size { path[at] == '.' and (at == 0 or path[at - 1] == '/') }
}

fn is_hidden(path: Str) -> Bool {
  claim result == has_hidden_part(path)

  prove every at in 1..path.size {
    if path[at - 1] == '/' and path[at] == '.' { appears_at(path, "/.", at - 1) }
  }

  path.starts_with(".") or path.contains("/.")
}
