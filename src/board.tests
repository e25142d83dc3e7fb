import ./samples { sample }

test "each sheet has a strip, in script order" {
  board = build([sample("10", eighths: 3), sample("2A", eighths: 20), sample("2", eighths: 1)])
  expect board.strips().map(strip => (strip.number, strip.eighths))
    == [("2", 1), ("2A", 20), ("10", 3)]
  expect board.total_eighths == 24
}

test "sheets that conflict make no board" {
  expect build([
    sample("1", "Cast: 1 = Mara"),
    sample("2", "Cast: 1 = Tom"),
  ]) fails :one_id_for_two_elements(_, _)
}

test "a total that doesn't fit is refused" {
  longest = sample("1", eighths: Int.max_value())
  expect build([longest, sample("2", eighths: 0)]).total_eighths == Int.max_value()
  expect build([longest, sample("2", eighths: 1)]) fails TooLong {}
}

expect "{TooLong {}}" == "the sheets' lengths add up to more than 9223372036854775807 eighths"

fn table_of(sheets: [Sheet]) -> List<Text> {
  build(sheets).element_table().map(row => {
    "{row.element.id} {row.element.name}: {row.scenes.join(" ")}"
  })
}

test "the table is in order of category and ID, and lists scenes in script order" {
  sheets = [
    sample("10", "Vehicle: 1 = Van\nCast: 10 = TOM\nProp: P1 = Key"),
    sample("3"),
    sample("9", "Cast: 10 = Tom\nCast: 2 = Mara"),
  ]
  expect table_of(sheets) == ["2 Mara: 9", "10 Tom: 9 10", "P1 Key: 10", "1 Van: 10"]
}

test "an element that a sheet lists twice is linked once" {
  expect table_of([sample("1", "Cast: 1 = Mara\nCast: 1 = MARA")]) == ["1 Mara: 1"]
}

// With so few IDs and names, generated sheets often share elements, and often conflict.
type Few = Int where 0 <= it <= 2
type Plan { eighths: u8, cast: List<(Few, Few)> }

// Scene n is the nth plan. The sheets come in reverse, so that the board has to sort them.
fn sheets_of(plans: [Plan]) -> List<Sheet> {
  sheets = List.filled_by(plans.size, n => {
    lines = plans[n].cast.map(((id, name)) => "Cast: {id} = Name {name}")
    sample("{n}", lines.join("\n"), plans[n].eighths)
  })

  sheets.reversed()
}

test "a board is refused exactly when a plain search finds a conflict" (plans: List<Plan>) {
  pairs = plans.flat_map(plan => plan.cast)
  has_conflict = pairs.any(a => pairs.any(b => (a.0 == b.0) != (a.1 == b.1)))
  is_built = {
    _ = build(sheets_of(plans))
    true
  } catch Conflict(_) {
    false
  }

  expect is_built == not has_conflict
}

test "the table agrees with a plain search of the sheets" (casts: List<List<Few>>) {
  plans = casts.map(cast => Plan { eighths: 8, cast: cast.map(id => (id, id)) })
  var expected = List<Text>()
  for id in 0..=2 {
    var scenes = List<Text>()
    for n, cast in casts {
      if cast.has(id) { scenes.push("{n}") }
    }

    if not scenes.is_empty() { expected.push("{id} Name {id}: {scenes.join(" ")}") }
  }

  expect table_of(sheets_of(plans)) == expected
}

// One of the numbers in a label such as 101-07-2, and how many zeros are typed before it.
type Part { value: u16, zeros: Few }

fn label_of(parts: [Part]) -> Text {
  "1" + parts.map(part => "-{"0".repeat(part.zeros)}{part.value}").join("")
}

fn values_in(label: Str) -> List<Int> { label.split('-').filter_map(number => number.to_int()) }

test "strips and rows are in order of their numbers' values" (drawn: List<List<Part>>) {
  numbers = Set.of(drawn.map(parts => label_of(parts))).keys()
  sheets = numbers.map(number => sample(number, "Prop: {number} = Prop {number}"))
  board = build(sheets)
  expect board.strips().map(strip => values_in(strip.number)).is_sorted()
  expect board.element_table().map(row => values_in(row.element.id)).is_sorted()

  // Even between 1-5 and 1-05, the order doesn't depend on what the files are called.
  expect build(sheets.reversed()).strips() == board.strips()
  expect table_of(sheets.reversed()) == table_of(sheets)
}

test "a new board has no days" {
  board = build([sample("2"), sample("1")])
  expect board.days().is_empty() and board.unscheduled() == board.strips()
}

test "arranging a board makes its days, and leaves its table in script order" {
  sheets = [sample("1", "Cast: 1 = Mara", 11), sample("2", "Cast: 1 = MARA", 3), sample("3")]
  [one, two, three] = sheets.map(sheet => sheet.scene) else panic("there are three sheets")
  var board = build(sheets)
  board.arrange([
    :day_break,
    :strip(two),
    :comment("# Pier"),
    :strip(one),
    :day_break,
    :strip(three),
  ])

  expect board.strips() == [two, one, three]
  expect board.days() == [Day { scenes: [], eighths: 0 }, Day { scenes: [two, one], eighths: 14 }]
  expect board.unscheduled() == [three]
  expect board.element_table() == build(sheets).element_table()
}
