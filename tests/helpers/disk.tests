// Sheets and boards on a fake disk. A test file that uses these needs the `with` line below too.

import grants { fake_folder }
import io
import stripboard { Board, IfExists, Scene }
import system { FakeDisk }
import tasks
import ./text { sheet_text }

with Fs, Disk, FileInfo, FileControl = FakeDisk.new()

// Writes the scene's sheet as the file NUMBER.txt.
pub fn put_sheet(
  number: Str,
  elements: Str = "",
  eighths: Int = 8,
  setting: Str = "INT",
  time: Str = "DAY",
) {
  Fs.write_file("{number}.txt", sheet_text(number, elements, eighths, setting, time))
}

pub fn read_file(name: Str) -> Text { fake_folder().readable.read_text(name) }

pub fn read_folder() -> Board { stripboard.from_folder(fake_folder().readable) }

pub fn write_board(if_exists: IfExists = :refuse) -> Board {
  stripboard.write(fake_folder().readable, fake_folder(), "board", if_exists)
}

pub fn numbers(scenes: [Scene]) -> List<Text> { scenes.map(scene => scene.number) }

pub fn scene_numbers() -> List<Text> { numbers(read_folder().strips()) }

// Moves someone's notes to a free name while `save` tries to put a board there. Either may get the
// name, but the notes have to survive.
pub fn expect_notes_to_survive_a_race<T, E>(name: Path, save: fn() -> T fails E) {
  Fs.write_file(".draft", "Call the caterer")
  (_, is_moved) = simulate(
    only: [],
    () => tasks.all(
      () => some(save()) catch _ { none },
      () => {
        {
          io.rename_new(".draft", name)
          true
        } catch io.Error { reason: :exists, .. } {
          false
        }
      },
    ),
  )

  expect read_file(if is_moved { "{name}" } else { ".draft" }) == "Call the caterer"
}
