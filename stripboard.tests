import file_details
import grants { fake_folder }
import io
import system { FakeDisk }
import tasks
import ./tests/helpers/disk {
  expect_notes_to_survive_a_race, put_sheet, read_file, read_folder, scene_numbers, write_board,
}
import ./tests/helpers/text { message_of, sheet_text }

with Fs, Disk, FileInfo, FileControl = FakeDisk.new()

test "every file is a sheet, whatever its name or subfolder" {
  Fs.write_file("b.txt", sheet_text("1"))
  Fs.write_file("a", sheet_text("3"))
  Fs.write_file("act 2/night/c.sheet", sheet_text("2"))
  expect scene_numbers() == ["1", "2", "3"]
}

test "hidden files, hidden folders and boards aren't sheets" {
  put_sheet("1")
  Fs.write_file(each(".DS_Store", ".git/config", "act 2/.2.txt.swp"), [0xff, 0])
  Fs.write_file("old board", "stripboard 1\n")
  expect scene_numbers() == ["1"]
}

test "only a dot at the start of its name hides a file or a folder" {
  mark = each("_", "~", "#", "-", " ", "$", "\\.", "\u{2024}", "a.")
  Fs.write_file("{mark}1", sheet_text("1"))
  Fs.write_file("{mark}act/2", sheet_text("2"))
  Fs.write_file("act/{mark}night/{mark}3{mark}", sheet_text("3"))
  expect scene_numbers() == ["1", "2", "3"]
}

test "a sheet deep in the folder is found" {
  Fs.write_file("a/".repeat(40) + "1.txt", sheet_text("1"))
  expect scene_numbers() == ["1"]
}

test "a sheet that mentions a board is still a sheet" {
  Fs.write_file("stripboard 1", "# stripboard 1\n" + sheet_text("1"))
  expect scene_numbers() == ["1"]
}

test "a folder with no sheets is refused" { expect scene_numbers() fails NoSheets {} }

expect "{NoSheets {}}" == "the folder has no breakdown sheets"

test "a bad sheet is named by its path" {
  put_sheet("1")
  Fs.write_file("act 2/2.txt", sheet_text("2", "Stunt: S1 = Fall"))
  expect scene_numbers() fails BadSheet { file: "act 2/2.txt", line: 5, mistake: :unknown_line }
}

test "an empty file isn't passed over" {
  put_sheet("1")
  Fs.write_file("2.txt", "")
  expect scene_numbers() fails BadSheet { file: "2.txt", line: none, mistake: :missing(:scene) }
}

test "a sheet that can't be read isn't passed over" {
  put_sheet("1")
  Fs.write_file("2.txt", [0xff])
  expect scene_numbers() fails io.Error { path: "2.txt", reason: :not_utf8, .. }

  // The fake also denies a look at the file's metadata, so it's the folder's listing that fails.
  Fs.denied = ["1.txt"]
  expect scene_numbers() fails io.Error { path: ".", reason: :denied, .. }
}

test "whatever fails, a board has all of the scenes or isn't made" {
  put_sheet("1")
  Fs.write_file("act 2/2.txt", sheet_text("2"))
  Fs.write_file("act 2/night/3.txt", sheet_text("3"))
  numbers = simulate(scene_numbers) catch io.Error(_) { return }
  expect numbers == ["1", "2", "3"]
}

test "a subfolder that's renamed during a call doesn't lose its scenes" {
  Fs.write_file("act 1/1.txt", sheet_text("1"))
  Fs.write_file("act 2/2.txt", sheet_text("2"))
  (numbers, _) = simulate(
    only: [],
    () => tasks.all(
      () => some(scene_numbers()) catch io.Error(_) { none },
      () => io.rename("act 2", "act two"),
    ),
  )

  if numbers is some(found) { expect found == ["1", "2"] }
}

test "whatever is moved during a call, a board has all of the scenes or isn't made" {
  for number, path in ["0.txt", "a/1.txt", "a/night/2.txt", "b/3.txt"] {
    Fs.write_file(path, sheet_text("{number}"))
  }

  source = each<Path>("0.txt", "a/1.txt", "a/night/2.txt", "b/3.txt", "a/night", "b")
  target = each<Path>("moved", "a/moved")
  (numbers, _) = simulate(
    only: [],
    () => tasks.all(
      () => some(scene_numbers()) catch io.Error { reason: :missing | :changed, .. } { none },
      () => io.rename(source, target),
    ),
  )

  // A caller that was refused can simply try again.
  expect (numbers else scene_numbers()) == ["0", "1", "2", "3"]
}

test "a board that appears during a call doesn't disturb it" {
  Fs.write_file("a/1.txt", sheet_text("1"))
  (numbers, _) = simulate(only: [], () => tasks.all(scene_numbers, () => write_board()))
  expect numbers == ["1"]
}

test "the board is saved under the name that was given" {
  put_sheet("1", "Cast: 1 = Mara")
  made = write_board(each(IfExists.all))
  expect made.total_eighths == 8
  expect read_file("board") == board_file.render(made)
  expect Fs.files.keys().sorted() == ["1.txt", "board"]
}

test "a conflict names both sheets, and nothing is written" {
  put_sheet("1", "Cast: 1 = Mara")
  put_sheet("2", each("Cast: 1 = Tom", "Cast: 2 = Mara"))
  changes = Fs.changes_tried
  _ = write_board(each(IfExists.all)) catch Conflict(conflict) {
    expect "{conflict}".contains("in 1.txt") and "{conflict}".contains("in 2.txt")
    expect Fs.changes_tried == changes
    return
  }

  panic("the sheets were accepted")
}

test "the director's order is only overwritten on request" {
  put_sheet("1")
  Fs.write_file("board", "stripboard 1\nreordered")
  expect write_board() fails io.Error { reason: :exists, .. }
  expect read_file("board") == "stripboard 1\nreordered"

  made = write_board(:replace)
  expect read_file("board") == board_file.render(made)
}

test "a caller who doesn't choose keeps the board that's there" {
  put_sheet("1")
  Fs.write_file("board", "stripboard 1\nreordered")
  expect write(fake_folder().readable, fake_folder(), "board") fails io.Error {
    reason: :exists,
    ..,
  }

  expect read_file("board") == "stripboard 1\nreordered"
}

test "the board can't be written outside the folder that was granted" {
  put_sheet("1")
  name = each("../board", "/tmp/board")
  expect write(fake_folder().readable, fake_folder(), name) fails io.Error { reason: :invalid, .. }
  expect Fs.files.keys() == ["1.txt"]
}

test "a full disk leaves the old board" {
  put_sheet("1")
  Fs.write_file("board", "stripboard 1\n")
  Fs.free_bytes = 0
  expect write_board(:replace) fails io.Error { reason: :full, .. }
  expect read_file("board") == "stripboard 1\n"
}

test "a power cut leaves the old board or the new one" {
  put_sheet("1")
  before = board_file.render(write_board())
  put_sheet("2")
  after = board_file.render(read_folder())

  Disk.power_loss_after = each(0..10)
  is_saved = {
    _ = write_board(:replace)
    true
  } catch io.Error(_) {
    false
  }

  Disk.restart(each(0..10))
  expect read_file("board") == after or (not is_saved and read_file("board") == before)
}

test "of several callers that write one board at once, exactly one succeeds" {
  put_sheet("1")

  // A caller that loses gets :busy while the winner is still saving, and :exists afterward.
  outcomes = tasks.map([1, 2, 3], _ => {
    {
      _ = write_board()
      true
    } catch io.Error { reason: :exists | :busy, .. } {
      false
    }
  })

  expect outcomes.count(is_saved => is_saved) == 1
  expect read_file("board") == board_file.render(read_folder())
}

test "of several callers with different sheets, the one that succeeds has its board saved" {
  for number in 1..=3 { put_sheet("{number}") }

  made = simulate(only: [], () => tasks.map([1, 2, 3], number => {
    own = fake_folder().restrict_to(["{number}.txt"])
    some(write(own.readable, fake_folder(), "board")) catch io.Error { reason: :exists
        | :busy, .. } {
      none
    }
  }))

  expect made.filter_map(outcome => outcome).map(won => board_file.render(won))
    == [read_file("board")]
}

test "whatever fails, the director's order is kept" {
  put_sheet("1")
  Fs.write_file("board", "stripboard 1\nreordered")
  expect simulate(() => write_board()) fails io.Error { .. }
  expect read_file("board") == "stripboard 1\nreordered"
}

test "a caller can search a board for any text" (text: Text) {
  put_sheet("1", "Cast: 1 = Mara")
  made = read_folder()
  row = made.element_table()[0]
  expect row.scenes.has(text) == (text == "1")
  expect made.strips().map(strip => strip.number).has(text) == (text == "1")
  expect made.element_table().map(listed => listed.element.id).has(text) == (text == "1")
}

test "a line with two elements, or with a comment after its element, is a bad sheet" {
  line = each(
    "Cast: 1 = Mara, 2 = Tom",
    "Cast: 1 = Mara Prop: P1 = Key",
    "Prop: P1 = Sign A=B",
    "Cast: 1 = Mara # lead",
    "Cast: 1 = Mara #lead",
    "Cast: 1 = Mara #",
    "Cast: 1 = Guard # 2",
    "Cast: 1 = # to be cast",
  )

  put_sheet("1", line)
  expect write_board() fails BadSheet { file: "1.txt", line: 5, .. }
  expect Fs.files.keys() == ["1.txt"]
}

test "a name may have a # before a digit or inside a word, and a comment may have a =" {
  lines = [
    "# lead = Mara",
    "Cast: 7 = Guard #2",
    "Cast: 8 = #1 Fan",
    "Prop: P1 = Key: brass, #2",
    "Prop: P2 = C# tuning fork",
  ]

  put_sheet("1", lines.join("\n"))
  rows = write_board().element_table()
  expect rows.map(row => "{row.element.id} {row.element.name}")
    == ["7 Guard #2", "8 #1 Fan", "P1 Key: brass, #2", "P2 C# tuning fork"]
  expect rows.all(row => row.scenes == ["1"])
}

// A board whose lines are padded to five fields and end with CR, with an accent in Latin-1.
fn spreadsheet_board() -> List<u8> {
  lines = [
    "stripboard 1\t\t\t\t",
    "total eighths\t3\t\t\t",
    "\t\t\t\t",
    "[strips]\t\t\t\t",
    "9\twhite\tINT\tDAY\t3",
    "\t\t\t\t",
    "[elements]\t\t\t\t",
    "1\tcast\tRen",
  ]

  concat([lines.join("\r"), [0xe9], "e\t9\t\r"])
}

test "a board that has been through a spreadsheet isn't a sheet" {
  put_sheet("1")
  Fs.write_file("old.txt", spreadsheet_board())
  made = write_board()
  expect made.strips().size == 1 and made.total_eighths == 8
}

test "a file that only begins like a board is a bad sheet" {
  put_sheet("1")
  Fs.write_file("old.txt", "stripboard 10\n")
  expect write_board() fails BadSheet { file: "old.txt", line: 1, .. }
}

// Writes a sheet that a comment pads to this many bytes.
fn put_padded_sheet(size: Size) {
  Fs.write_file("1.txt", sheet_text("1", "# ").pad_end(size, 'x'))
}

test "a sheet may have 1,048,576 bytes and no more" {
  put_padded_sheet(1_048_576)
  expect scene_numbers() == ["1"]

  put_padded_sheet(1_048_577)
  expect scene_numbers() fails BadSheet { file: "1.txt", line: none, .. }
}

test "a file that's too large is told the limit, even if it isn't text" {
  Fs.write_file("scout.mov", List.filled(2_000_000, u8(0xff)))
  expect ("{scene_numbers()}" catch BadSheet(problem) { "{problem}" })
    == "scout.mov: a sheet may have at most 1,048,576 bytes"
}

test "a caller's own limit on a file's size isn't blamed on the sheet" {
  put_sheet("1")
  limited = fake_folder().with_max_file_size(10)
  expect from_folder(limited.readable) fails io.Error { path: "1.txt", reason: :too_large, .. }
}

test "a board or a hidden file may be larger than a sheet" {
  put_sheet("1")
  Fs.write_file("old.txt", "stripboard 1".pad_end(2_000_000, each('\n', '\t')))
  Fs.write_file(".scout.mov", List.filled(2_000_000, u8(0)))
  expect scene_numbers() == ["1"]
}

// Only 1.txt counts as a sheet, as if the other files were in an output folder of their own.
fn replace_file(name: Str) -> Board {
  write(fake_folder().restrict_to(["1.txt"]).readable, fake_folder(), name, :replace)
}

test "replacing destroys neither a sheet nor someone's notes" {
  put_sheet("1")
  Fs.write_file("notes.txt", "Call the caterer")
  before = copy Fs.files
  name = each("1.txt", "notes.txt")
  expect message_of(() => replace_file(name))
    == "{name} isn't a board, so it wasn't replaced or updated"
  expect Fs.files == before
}

test "a bad sheet is reported before a file that's in the way" {
  put_sheet("1", "Porp: P1 = Key")
  Fs.write_file("notes.txt", "Call the caterer")
  name = each("1.txt", "notes.txt")
  expect message_of(() => replace_file(name)).starts_with("1.txt:5: expected Scene:")
}

test "a board from a spreadsheet, or an empty file, is replaced only on request" {
  put_sheet("1")
  contents = each(spreadsheet_board(), [])
  Fs.write_file("board", contents)

  // Among the sheets, an empty file would be a bad one.
  sheets = fake_folder().restrict_to(["1.txt"])
  expect write(sheets.readable, fake_folder(), "board") fails io.Error { reason: :exists, .. }
  expect Fs.files["board"] == contents

  made = replace_file("board")
  expect read_file("board") == board_file.render(made)
}

test "a file that can't be read isn't replaced" {
  put_sheet("1")
  Fs.write_file(".board", "stripboard 1\nreordered")
  file_details.chmod(".board", 0o200)
  expect write(fake_folder().readable, fake_folder(), ".board", :replace) fails io.Error {
    path: ".board",
    reason: :denied,
    ..,
  }

  expect Fs.files[".board"] == "stripboard 1\nreordered".bytes
}

test "whatever fails, a file that isn't a board is kept" {
  put_sheet("1")
  before = copy Fs.files
  expect simulate(() => replace_file("1.txt")) fails _
  expect Fs.files == before
}

test "a file that takes a free name during a call isn't overwritten" {
  put_sheet("1")
  expect_notes_to_survive_a_race("notes.txt", () => replace_file("notes.txt"))
}

test "several callers can replace one board at once" {
  for number in 1..=3 { put_sheet("{number}") }

  Fs.write_file("board", "stripboard 1\n")
  made = simulate(only: [], () => tasks.map([1, 2, 3], number => {
    own = fake_folder().restrict_to(["{number}.txt"])
    write(own.readable, fake_folder(), "board", :replace)
  }))

  expect made.any(board => read_file("board") == board_file.render(board))
}
