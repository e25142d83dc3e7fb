// Reads a folder of breakdown sheets, and writes a stripboard file.

pub module

must only panic explicitly

import grants
import io
import ./src/board
import ./src/board_file
import ./src/conflicts
import ./src/element
import ./src/folder
import ./src/old_board
import ./src/recognize
import ./src/renumbering
import ./src/revision
import ./src/scene
import ./src/schedule
import ./src/sheet

pub type Board = board.Board
pub type Day = schedule.Day
pub type ElementRow = board.ElementRow
pub type Element = element.Element
pub type Category = element.Category
pub type Scene = scene.Scene
pub type Eighths = scene.Eighths
pub type Setting = scene.Setting
pub type Time = scene.Time
pub type Color = scene.Color

// Besides io.Error, reading the sheets can fail with one of these four.
pub type Conflict = conflicts.Conflict
pub type BadSheet = sheet.BadSheet
pub type NoSheets = folder.NoSheets
pub type TooLong = board.TooLong

pub type Mention = conflicts.Mention
pub type Mistake = sheet.Mistake
pub type Field = sheet.Field

// Returns the board that the sheets in this folder make, and writes nothing.
pub fn from_folder(sheets: grants.Readable) -> Board
    fails Conflict | BadSheet | NoSheets | TooLong | io.Error uses files.read {
  // No read takes in more of a file than a sheet may have.
  claim never uses files except [
    grants.Readable.walk,
    grants.Readable.read_text,
    grants.Readable.read_bytes_at,
  ]
  claim before grants.Readable.read_text(_, _, max_bytes) { max_bytes <= 1_048_576 }
  claim before grants.Readable.read_bytes_at(_, _, _, size) { size <= 1_048_576 }

  claim if succeeds {
    any folder.read_sheets(source) returned found {
      identical(source, sheets) and board.build(found) returned result
    }
  }

  // It refuses nothing by itself, and passes a conflict on as it was found.
  claim fails == (folder.read_sheets failed _ or board.build failed _)
  claim every board.build(_) failed problem {
    if problem is Conflict(conflict) { fails Conflict(conflict) }
  }

  board.build(folder.read_sheets(sheets))
}

// What to do if something already has the board's name. It may hold the director's order.
pub type IfExists = refuse | replace

// A call was asked to update a file that isn't a board, or to replace one that isn't empty either,
// and left it as it was.
pub data NotABoard { file: Text }

pub NotABoard is Shown {
  fn text(self) -> Text { "{@file} isn't a board, so it wasn't replaced or updated" }
}

// Saves the board that the sheets make as the file `name` in `output`, and returns it.
//
// The file appears whole or not at all. If it's already there, this fails with an io.Error whose
// reason is `:exists`, unless `if_exists` is `:replace`. The reason is `:busy` if another caller is
// still saving it. Only a board or an empty file is replaced, and any other fails with NotABoard.
pub fn write(
  sheets: grants.Readable,
  output: grants.Writable,
  name: Str,
  if_exists: IfExists = :refuse,
) -> Board fails Conflict | BadSheet | NoSheets | TooLong | NotABoard | io.Error uses files {
  // Nothing is saved until the whole folder has made a board, and then only that board.
  claim never uses files except [
    from_folder,
    grants.Readable.read_bytes_at,
    grants.Writable.save_new,
    grants.Writable.save,
  ]
  claim before from_folder(source) { identical(source, sheets) }
  claim before grants.Writable.save_new(target, saved_name, data) {
    identical(target, output)
      and saved_name == name
      and any from_folder(_) returned made { data == board_file.render(made).bytes }
  }

  claim before grants.Writable.save(target, saved_name, data) {
    if_exists is :replace
      and was_found_replaceable(output.readable, name)
      and identical(target, output)
      and saved_name == name
      and any from_folder(_) returned made { data == board_file.render(made).bytes }
  }

  // Besides the sheets, it only reads the file that it was asked to replace, and a piece at a time.
  claim before grants.Readable.read_bytes_at(source, looked_at, _, size) {
    size <= 1_048_576
      and if from_folder returned _ {
        if_exists is :replace and identical(source, output.readable) and looked_at == name
      }
  }

  // It saves once, and the board that it returns is the one that it saved.
  claim grants.Writable.save_new.calls.size + grants.Writable.save.calls.size <= 1
  claim if succeeds {
    spec text = board_file.render(result).bytes
    from_folder returned result
      and (grants.Writable.save_new(data: text) returned _
        or grants.Writable.save(data: text) returned _)
  }

  // It only refuses to replace what isn't a board, and passes a conflict on as it was found.
  claim fails
    == (from_folder failed _
      or recognize.occupant failed _
      or recognize.occupant returned :other_file
      or grants.Writable.save_new failed _
      or grants.Writable.save failed _)
  claim every from_folder(_) failed problem {
    if problem is Conflict(conflict) { fails Conflict(conflict) }
  }

  made = from_folder(sheets)
  text = board_file.render(made)
  match if_exists {
    :refuse => output.save_new(name, text)
    :replace => match recognize.occupant(output.readable, name) {
      // A plain save would overwrite a file that has taken the name since the look.
      :nothing => output.save_new(name, text)
      :empty_file | :board => output.save(name, text)
      :other_file => fail NotABoard { file: name }
    }
  }

  made
}

pub type Update = revision.Update
pub type Renumbering = renumbering.Renumbering
pub type BadBoard = old_board.BadBoard
pub type BoardMistake = old_board.BoardMistake
pub type Repeat = old_board.Repeat

// Brings the board in the file `name` up to date with the sheets, keeping the director's order, day
// breaks and comments. Returns it with the scenes that were added, dropped, changed and
// renumbered. A scene without a strip takes over the one that its sheet's Was line names, unless
// that number still has a sheet.
//
// A free name gets a new board. A file that isn't a board fails with NotABoard, even if it's empty.
// A board whose lines can't be understood fails with BadBoard, and stays as it was. The file isn't
// locked, so an edit that's saved during the call may be lost.
pub fn update(sheets: grants.Readable, output: grants.Writable, name: Str) -> Update
    fails Conflict | BadSheet | NoSheets | TooLong | NotABoard | BadBoard | io.Error uses files {
  // Besides the sheets, it only reads the file that it was asked to update, and only a board whole.
  claim never uses files except [
    from_folder,
    grants.Readable.read_bytes_at,
    grants.Readable.read,
    grants.Writable.save_new,
    grants.Writable.save,
  ]
  claim before from_folder(source) { identical(source, sheets) }
  claim before grants.Readable.read_bytes_at(source, looked_at, _, size) {
    size <= 1_048_576
      and if from_folder returned _ { identical(source, output.readable) and looked_at == name }
  }

  claim before grants.Readable.read(source, file, max_bytes) {
    if from_folder returned _ {
      identical(source, output.readable) and file == name and recognize.occupant returned :board
    } else {
      max_bytes <= 1_048_576
    }
  }

  // It revises the board that the sheets make, by all that was in the old one. Only a free name
  // starts from nothing.
  claim before revision.revise(made, entries) {
    any from_folder(_) returned given { identical(given, made) }
      and if recognize.occupant returned :board {
        any grants.Readable.read(_, _, _) returned contents {
          old_board.parse(name, contents) returned entries
        }
      } else {
        recognize.occupant returned :nothing and entries.is_empty()
      }
  }

  // It saves that revision once, and returns it. It only overwrites a board.
  claim before grants.Writable.save_new(target, saved_name, data) {
    identical(target, output)
      and saved_name == name
      and any revision.revise(_, _) returned made { data == board_file.render(made.board).bytes }
  }

  claim before grants.Writable.save(target, saved_name, data) {
    was_found_a_board(output.readable, name)
      and identical(target, output)
      and saved_name == name
      and any revision.revise(_, _) returned made { data == board_file.render(made.board).bytes }
  }

  claim grants.Writable.save_new.calls.size + grants.Writable.save.calls.size <= 1
  claim if succeeds {
    spec text = board_file.render(result.board).bytes
    revision.revise returned result
      and (grants.Writable.save_new(data: text) returned _
        or grants.Writable.save(data: text) returned _)
  }

  // The sheets' problems come first, and it refuses nothing by itself but a file that isn't a
  // board.
  claim before recognize.occupant(_, _) { from_folder returned _ }
  claim fails
    == (from_folder failed _
      or recognize.occupant failed _
      or recognize.occupant returned :empty_file
      or recognize.occupant returned :other_file
      or grants.Readable.read failed _
      or old_board.parse failed _
      or grants.Writable.save_new failed _
      or grants.Writable.save failed _)
  claim every from_folder(_) failed problem {
    if problem is Conflict(conflict) { fails Conflict(conflict) }
  }

  fresh = from_folder(sheets)
  occupant = recognize.occupant(output.readable, name)
  entries = match occupant {
    :nothing => List<old_board.Entry>()
    // It's read in one call, since pieces could come from two boards if another caller saved one.
    :board => old_board.parse(name, output.readable.read(name))
    // An empty file may be a board that an editor is in the middle of saving.
    :empty_file | :other_file => fail NotABoard { file: name }
  }

  revised = revision.revise(fresh, entries)
  text = board_file.render(revised.board)
  if occupant is :nothing { output.save_new(name, text) } else { output.save(name, text) }
  revised
}

// True if the latest look was at this file, and found a board.
spec fn was_found_a_board(place: grants.Readable, file: Str) -> Bool {
  last recognize.is_board(source, name) returned true and identical(source, place) and name == file
}

// True if the latest look was at this file, and found a board or nothing in it.
spec fn was_found_replaceable(place: grants.Readable, file: Str) -> Bool {
  was_found_a_board(place, file)
    or (last grants.Readable.read_bytes_at(source, name, at, size) returned start
      and identical(source, place)
      and name == file
      and at == 0
      and size > 0
      and start.is_empty())
}
