// Reads a folder of breakdown sheets, and writes a stripboard file.

pub module

must only panic explicitly

import grants
import io
import ./src/board
import ./src/board_file
import ./src/conflicts
import ./src/element
import ./src/folder
import ./src/scene
import ./src/sheet

pub type Board = board.Board
pub type ElementRow = board.ElementRow
pub type Element = element.Element
pub type Category = element.Category
pub type Scene = scene.Scene
pub type Eighths = scene.Eighths
pub type Setting = scene.Setting
pub type Time = scene.Time
pub type Color = scene.Color

// Besides io.Error, a call can fail with one of these four.
pub type Conflict = conflicts.Conflict
pub type BadSheet = sheet.BadSheet
pub type NoSheets = folder.NoSheets
pub type TooLong = board.TooLong

pub type Mention = conflicts.Mention
pub type Mistake = sheet.Mistake
pub type Field = sheet.Field

// Returns the board that the sheets in this folder make, and writes nothing.
pub fn from_folder(sheets: grants.Readable) -> Board
    fails Conflict | BadSheet | NoSheets | TooLong | io.Error uses files.read {
  claim never uses files except [files.read]
  claim if succeeds {
    any folder.read_sheets(_) returned found { board.build(found) returned result }
  }

  board.build(folder.read_sheets(sheets))
}

// What to do if something already has the board's name. It may hold the director's order.
pub type IfExists = refuse | replace

// Saves the board that the sheets make as the file `name` in `output`, and returns it.
//
// The file appears whole or not at all. If it's already there, this fails with an io.Error whose
// reason is `:exists`, unless `if_exists` is `:replace`. The reason is `:busy` if another caller is
// still saving it.
pub fn write(
  sheets: grants.Readable,
  output: grants.Writable,
  name: Str,
  if_exists: IfExists = :refuse,
) -> Board fails Conflict | BadSheet | NoSheets | TooLong | io.Error uses files {
  // Nothing is saved until the whole folder has made a board, and then only that board.
  claim never uses files except [files.read, grants.Writable.save_new, grants.Writable.save]
  claim before grants.Writable.save_new(_, saved_name, data) {
    saved_name == name
      and any from_folder(_) returned made { data == board_file.render(made).bytes }
  }

  claim before grants.Writable.save(_, saved_name, data) {
    if_exists is :replace
      and saved_name == name
      and any from_folder(_) returned made { data == board_file.render(made).bytes }
  }

  claim if succeeds {
    grants.Writable.save_new returned _ or grants.Writable.save returned _
  }

  made = from_folder(sheets)
  text = board_file.render(made)
  match if_exists {
    :refuse => output.save_new(name, text)
    :replace => output.save(name, text)
  }

  made
}
