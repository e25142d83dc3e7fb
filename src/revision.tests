import ./samples { sample }

// Revises a board that has these lines, for interior day scenes of 8 eighths with these numbers.
fn revised(lines: [Str], numbers: [Str]) -> Update {
  entries = old_board.parse("board", "[strips]\n{lines.join("\n")}\n[elements]")
  revise(board.build(numbers.map(number => sample(number))), entries)
}

fn strip(number: Str) -> Text { "{number}\twhite\tINT\tDAY\t8" }

test "kept lines stay in their order, and new scenes go after them all in script order" {
  update = revised(
    [strip("9"), strip("3"), "# Pier", strip("04a"), "end of day", strip("1"), "end of day", "#"],
    ["10", "1", "3", "2"],
  )

  (one, two, three, ten) = (sample("1"), sample("2"), sample("3"), sample("10"))
  expect update.board.arrangement() == [
    Line.strip(three.scene),
    :comment("# Pier"),
    :day_break,
    :strip(one.scene),
    :day_break,
    :comment("#"),
    :strip(two.scene),
    :strip(ten.scene),
  ]
  expect update.added == ["2", "10"] and update.dropped == ["9", "4A"] and update.changed == []
}

test "a strip has changed unless its other four fields are exactly as they're written" {
  details = each(
    "pink\tINT\tDAY\t8",
    "white\tEXT\tDAY\t8",
    "white\tINT\tNIGHT\t8",
    "white\tINT\tDAY\t9",
    "White\tINT\tDAY\t8",
    "white\tINT \tDAY\t8",
    "white\tINT\tDAY\t08",
  )

  update = revised(["3\t{details}", strip("002"), "7\t{details}", "1\t{details}"], ["1", "2", "3"])
  expect update.changed == ["3", "1"]
  expect update.board.strips() == ["3", "2", "1"].map(number => sample(number).scene)
}

test "whatever a scene's number or a comment holds, updating again changes nothing" (
  number: Text,
  comment: Text,
) {
  fresh = board.build([sample("1{number}")]) catch _ { return }
  entries = old_board.parse("board", "[strips]\n#{comment}\n[elements]") catch _ { return }
  once = board_file.render(revise(fresh, entries).board)
  again = revise(fresh, old_board.parse("board", once))
  expect board_file.render(again.board) == once
  expect again.added == [] and again.dropped == [] and again.changed == []
  expect again.renumbered == []
}
