// Reads a folder of breakdown sheets, and writes a stripboard file.

pub module

must only panic explicitly

import grants
import io
import ./src/board
import ./src/conflicts
import ./src/element
import ./src/folder
import ./src/scene
import ./src/sheet

pub type Board = board.Board
pub type ElementRow = board.ElementRow
pub type Element = element.Element
pub type Category = element.Category
pub type Scene = scene.Scene
pub type Eighths = scene.Eighths
pub type Setting = scene.Setting
pub type Time = scene.Time
pub type Color = scene.Color

// Besides io.Error, a call can fail with one of these four.
pub type Conflict = conflicts.Conflict
pub type BadSheet = sheet.BadSheet
pub type NoSheets = folder.NoSheets
pub type TooLong = board.TooLong

pub type Mention = conflicts.Mention
pub type Mistake = sheet.Mistake
pub type Field = sheet.Field

// Returns the board that the sheets in this folder make, and writes nothing.
pub fn from_folder(sheets: grants.Readable) -> Board
    fails Conflict | BadSheet | NoSheets | TooLong | io.Error uses files.read {
  claim never uses files except [files.read]
  claim if succeeds {
    any folder.read_sheets(_) returned found { board.build(found) returned result }
  }

  board.build(folder.read_sheets(sheets))
}
