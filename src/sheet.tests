import /tests/helpers/text { line_breaks, message_of, sheet_text }

const header: Text = sheet_text("12A", eighths: 11, setting: "INT", time: "NIGHT")

fn refusal(text: Str) -> Text { message_of(() => parse("a.txt", text)) }

test "a sheet gives a scene and its elements" {
  sheet = parse("a.txt", header + "Cast: 1 = Mara\nProp: P4 = Key: brass, #2\nVehicle: V1 = Van")
  expect sheet.file == "a.txt"
  expect sheet.scene == Scene { number: "12A", eighths: 11, setting: :interior, time: :night }
  expect sheet.elements == [
    Element { id: "1", category: :cast, name: "Mara" },
    Element { id: "P4", category: :prop, name: "Key: brass, #2" },
    Element { id: "V1", category: :vehicle, name: "Van" },
  ]
}

test "order, case, spacing, comments and line endings don't matter" {
  lines = [
    "\u{feff}# Draft 3",
    "cast :\t01=  Old\u{a0}Tom ",
    "",
    "TIME:night",
    "  setting: Int.",
    "eighths: 011",
    "scene: 12a",
  ]
  text = lines.join(each("\n", "\r\n", "\r"))
  expect parse("a.txt", text) == parse("a.txt", header + "Cast: 1 = Old Tom")
}

test "no kind of line break lets a comment or a name swallow the next line" {
  line_break = each(line_breaks)
  lines = ["# Draft 3", "Cast: 1 = Mara", "Cast: 2 = Tom"]
  elements = parse("a.txt", header + lines.join(line_break)).elements
  expect elements.map(element => "{element.id} {element.name}") == ["1 Mara", "2 Tom"]
}

test "a setting can be written in full" {
  expect parse("a.txt", header.replace("INT", "Interior")).scene.setting == :interior
  exterior = each("EXT", "ext.", "Exterior")
  expect parse("a.txt", header.replace("INT", exterior)).scene.setting == :exterior
}

test "each field but Was has to be there exactly once" {
  field = each(Field.all.filter(listed => listed is not :was))
  line = header.lines()[Int(field)]
  expect refusal(header.replace(line, "")) == "a.txt: the {field.name} line is missing"
  expect refusal(header + line) == "a.txt:5: the sheet already has a line for {field.name}"
}

test "a sheet may give its scene's earlier number, spelled as any scene number" {
  expect parse("a.txt", header).earlier_number is none
  line = each("Was: 4A", "WAS:004a", " was :\t4\u{200b}A ")
  sheet = parse("a.txt", each("{line}\n{header}", header + line))
  expect sheet.earlier_number == "4A"
  expect sheet.scene == parse("a.txt", header).scene and sheet.elements == []
}

test "Was takes just what Scene takes" (value: Text) {
  as_scene = some(parse("a.txt", header.replace("12A", value)).scene.number) catch _ { none }
  as_earlier = parse("a.txt", "Was: {value}\n{header}").earlier_number catch _ { none }
  expect as_earlier == as_scene
}

test "a sheet gives at most one earlier number" {
  expect refusal(header + "Was: 8, 9")
    == "a.txt:5: was must be the scene's earlier number, as one word without , or # or ="
  expect refusal(header + "Was: 8\nWas: {each(8, 9)}")
    == "a.txt:6: the sheet already has a line for was"
}

test "a length is a whole number of eighths" {
  expect parse("a.txt", header.replace("11", "0")).scene.eighths == 0
  length = each("", "-1", "1 3/8", "1.5", "9223372036854775808")
  expect refusal(header.replace("11", length))
    == "a.txt:2: eighths must be a whole number of eighths, such as 11"
}

test "a value that has no color is refused" {
  expect refusal(header.replace("INT", "INT/EXT")) == "a.txt:3: setting must be INT or EXT"
  expect refusal(header.replace("NIGHT", "DUSK")) == "a.txt:4: time must be DAY or NIGHT"
}

test "a sheet is for one scene" {
  expect parse("a.txt", header.replace("12A", each("", "12, 13", "12 13"))) fails BadSheet {
    line: 1,
    mistake: :invalid(:scene),
    ..,
  }
}

test "no line is skipped for being wrong" {
  expect parse("a.txt", header + each("Porp: P4 = Key", "Brass key")) fails BadSheet {
    line: 5,
    mistake: :unknown_line,
    ..,
  }
}

test "an element needs an ID and a name" {
  line = each("Cast:", "Cast: Old Tom", "Cast: 1 =", "Cast: = Mara", "Cast: 1, 2 = Twins")
  expect parse("a.txt", header + line) fails BadSheet { line: 5, mistake: :invalid_element, .. }
}

test "a refusal says what the line should look like" {
  expect refusal("Scene: 1, 2")
    == "a.txt:1: scene must be one word without , or # or =, such as 12A"
  expect refusal("Brass key")
    == "a.txt:1: expected Scene:, Eighths:, Setting:, Time:, Was:, Cast:, Prop: or Vehicle:"
  expect refusal("Cast: Old Tom")
    == "a.txt:1: expected a one-word ID without , or # and a name, as in P4 = Brass key"
}

test "a second element or a comment is sent to a line of its own" {
  expect refusal("Cast: 1 = Mara, 2 = Tom")
    == "a.txt:1: a name can't have =, since each element needs a line of its own"
  expect refusal("Cast: 1 = Mara # lead")
    == "a.txt:1: this # begins a comment, and each comment needs a line of its own"
}

test "a comma doesn't split a name" {
  expect parse("a.txt", header + "Cast: 1 = Mara, Tom").elements
    == [Element { id: "1", category: :cast, name: "Mara, Tom" }]
}

test "a control character can't reach the board" {
  expect refusal(header + "Cast: 1 = \u{1b}[2J") == "a.txt:5: the line has a control character"
}

test "any text after a valid sheet leaves its scene alone, or is refused" (text: Text) {
  sheet = parse("a.txt", header + text) catch _ { return }
  expect sheet.scene == parse("a.txt", header).scene
}
