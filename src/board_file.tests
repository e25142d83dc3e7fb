import ./samples { sample }
import ./sheet
import /tests/helpers/text { sheet_text }

test "the file has the total, a line for each strip and a line for each element" {
  sheets = [
    sheet.parse("a", sheet_text("1", "Cast: 1 = Mara", 11, "INT", "DAY")),
    sheet.parse("b", sheet_text("2", "Vehicle: V1 = Red van", 2, "EXT", "DAY")),
    sheet.parse("c", sheet_text("3", "Cast: 1 = Mara", 8, "INT", "NIGHT")),
    sheet.parse("d", sheet_text("4", "", 5, "EXT", "NIGHT")),
  ]

  expect render(board.build(sheets)) == """
    stripboard 1
    total eighths\t26

    [strips]
    # Move these lines into shooting order.
    # scene\tcolor\tsetting\ttime\teighths
    1\twhite\tINT\tDAY\t11
    2\tyellow\tEXT\tDAY\t2
    3\tblue\tINT\tNIGHT\t8
    4\tgreen\tEXT\tNIGHT\t5

    [elements]
    # id\tcategory\tname\tscenes
    1\tcast\tMara\t1, 3
    V1\tvehicle\tRed van\t2

    """
}

test "a scene of no length has a strip" {
  expect render(board.build([sample("1", eighths: 0)])).lines().has("1\twhite\tINT\tDAY\t0")
}

// Returns the fields of each line that has several, as a program that reads the file would.
fn fields_in(text: Str) -> List<List<Str>> {
  lines = text.lines().filter(line => line.has('\t') and not line.starts_with("#"))
  lines.map(line => line.split('\t').list())
}

test "nothing on a sheet can add a line or a field to the file" (
  number: Text,
  id: Text,
  name: Text,
) {
  only = sample("1{number}", "Prop: P{id} = A{name}") catch _ { return }
  made = board.build([only]) catch _ { return }
  lines = fields_in(render(made))
  expect lines.size == 2 + made.element_table().size
  expect lines[0] == ["total eighths", "8"]
  expect lines[1] == [only.scene.number[..], "white", "INT", "DAY", "8"]
  expect lines[2..].all(row => row.size == 4 and row[3] == only.scene.number)
}

test "a name keeps the invisible characters that it's drawn with" {
  name = "\u{639}\u{644}\u{6cc}\u{200c}\u{631}\u{636}\u{627}"
  expect render(board.build([sample("1", "Cast: 1 = {name}")])).lines().has("1\tcast\t{name}\t1")
}

test "a day break has its day's number and eighths, and a comment keeps its text" {
  (one, two) = (sample("1", eighths: 11), sample("2", eighths: 3))
  var made = board.build([one, two])
  made.arrange([
    :strip(two.scene),
    :comment("#  Pier\t\t4"),
    :strip(one.scene),
    :day_break,
    :day_break,
  ])

  expect render(made).lines()[6..12] == [
    "2\twhite\tINT\tDAY\t3",
    "#  Pier\t\t4",
    "1\twhite\tINT\tDAY\t11",
    "end of day\t1\t14",
    "end of day\t2\t0",
    "",
  ]
}
