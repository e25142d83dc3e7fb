// Compares the saved file with one that's worked out plainly from README.md, for generated folders.
// It shares no code with the package, so it also covers what isn't proved: parsing, matching names,
// ordering and reading the director's board.

import grants { fake_folder }
import stripboard
import system { FakeDisk }

with Fs, Disk, FileInfo, FileControl = FakeDisk.new()

// In the order of the board's table. Some names are alike, but no two are the same element.
table Need | id: Str | category: Str | called: Str {
  guard    | "2"     | "cast"        | "Guard #1"
  guard_2  | "10"    | "cast"        | "Guard #2"
  horse    | "X1"    | "cast"        | "Horse"
  key      | "1"     | "prop"        | "Key: brass, C#"
  toy      | "P9"    | "prop"        | "Horse"
  cart     | "P10"   | "prop"        | "Horse cart"
  poster   | "P11"   | "prop"        | "\"Wanted\"--Tom's poster"
  carriage | "3"     | "vehicle"     | "Horse-cart"
}

table Look       | setting: Str | time: Str | color: Str {
  interior_day   | "INT"        | "DAY"     | "white"
  exterior_day   | "EXT"        | "DAY"     | "yellow"
  interior_night | "INT"        | "NIGHT"   | "blue"
  exterior_night | "EXT"        | "NIGHT"   | "green"
}

data Line { need: Need, is_in_capitals: Bool, is_typeset: Bool = false }

// A number on a strip or a Was line, which may have no sheet.
type SceneNumber = Int where 0 <= it <= 11

// Scene n is the nth plan. Its file is placed at random, so the folder's order isn't the script's.
data Plan { place: u8, eighths: u32, look: Look, lines: List<Line>, was: SceneNumber? = none }

fn Line.spelling(self) -> Text {
  name = if @is_in_capitals { @need.called.upper_ascii() } else { @need.called }
  if @is_typeset {
    name.replace("\"", "» ").replace("'", "›").replace("--", "—")
  } else {
    name
  }
}

fn put_sheets(plans: [Plan]) {
  for number, plan in plans {
    var text = "Scene: {number}\nEighths: {plan.eighths}\nSetting: {plan.look.setting}\n"
    for line in plan.lines {
      text.add("{line.need.category}: {line.need.id} = {line.spelling()}\n")
    }

    if plan.was is some(earlier) { text.add("Was: {earlier}\n") }
    text.add("Time: {plan.look.time}")
    Fs.write_file("{plan.place}/{number}.txt", text)
  }
}

fn expected_file(plans: [Plan]) -> Text {
  var text = "stripboard 1\ntotal eighths\t{plans.sum(plan => Int(plan.eighths))}\n\n[strips]\n"
  text.add("# Move these lines into shooting order.\n# scene\tcolor\tsetting\ttime\teighths\n")
  for number, plan in plans {
    look = plan.look
    text.add("{number}\t{look.color}\t{look.setting}\t{look.time}\t{plan.eighths}\n")
  }

  text.add("\n[elements]\n# id\tcategory\tname\tscenes\n")
  all_lines = plans.flat_map(plan => plan.lines)
  for need in Need.all {
    first = all_lines.first_where(line => line.need == need) else continue
    var scenes = List<Text>()
    for number, plan in plans {
      if plan.lines.any(line => line.need == need) { scenes.push("{number}") }
    }

    text.add("{need.id}\t{need.category}\t{first.spelling()}\t{scenes.join(", ")}\n")
  }

  text
}

fn saved_file(plans: [Plan]) -> Text {
  put_sheets(plans)
  _ = stripboard.write(fake_folder().readable, fake_folder(), "board")
  fake_folder().readable.read_text("board")
}

test "the file is what the sheets say" (first: Plan, others: List<Plan>) {
  plans = [first] + others
  expect saved_file(plans) == expected_file(plans)
}

test "the file is what the sheets say, for a feature film with crowded sheets" {
  plans = List.filled_by(120, n => Plan {
    place: u8(n % 7),
    eighths: u32(n % 50),
    look: Look.all[n % 4],
    lines: List.filled_by(n, at => Line { need: Need.all[at / 17], is_in_capitals: n % 3 == 0 }),
  })

  expect saved_file(plans) == expected_file(plans)
}

// What a director may leave between the headings.
data TypedStrip { number: SceneNumber, has_zero: Bool, is_stale: Bool }
type Typed = strip(TypedStrip) | day_break(u8) | comment(u8) | blank

fn details_of(plan: Plan) -> Text {
  "{plan.look.color}\t{plan.look.setting}\t{plan.look.time}\t{plan.eighths}"
}

// Unless it's stale, a strip matches its own sheet, or else the last one that was that scene.
fn TypedStrip.details(self, plans: [Plan]) -> Text {
  source = plans.get(@number) else plans.last_where(plan => plan.was == @number)
  current = source.map(plan => details_of(plan)) else "pink\text\t Day\t0"
  current + if @is_stale { "1" } else { "" }
}

fn Typed.text(self, plans: [Plan]) -> Text {
  match self {
    :strip(strip) => "{if strip.has_zero { "0" } else { "" }}{strip.number}\t{strip.details(plans)}"
    :day_break(digits) => "End of Day {digits}"
    :comment(n) => "#{"\tx".repeat(n % 6)} {n}"
    :blank => " \t"
  }
}

fn Typed.number(self) -> Int? {
  if self is :strip(strip) { strip.number } else { none }
}

data Outcome {
  lines: List<Text> = [],
  days: List<(List<Text>, Int)> = [],
  unscheduled: List<Text> = [],
  added: List<Text> = [],
  dropped: List<Text> = [],
  changed: List<Text> = [],
  renumbered: List<stripboard.Renumbering> = [],
}

// Returns the scene that gets the strip with this number: its own, or else the first that has no
// strip and was that scene.
fn scene_for(strip: Int, plans: [Plan], typed: [Typed]) -> Int? {
  if strip < plans.size { return strip }
  for number, plan in plans {
    if plan.was == strip and not typed.any(line => line.number() == number) { return number }
  }

  none
}

fn expected_update(plans: [Plan], typed: [Typed]) -> Outcome {
  var outcome = Outcome {}, eighths = 0, placed = Set<Int>()
  for line in typed {
    match line {
      :strip(strip) => {
        number = scene_for(strip.number, plans, typed) else {
          outcome.dropped.push("{strip.number}")
          continue
        }

        placed.add(number)
        outcome.lines.push("{number}\t{details_of(plans[number])}")
        outcome.unscheduled.push("{number}")
        eighths += plans[number].eighths
        if strip.details(plans) != details_of(plans[number]) { outcome.changed.push("{number}") }
        if number != strip.number {
          outcome.renumbered.push(stripboard.Renumbering {
            old_number: "{strip.number}",
            new_number: "{number}",
          })
        }
      }
      :day_break(_) => {
        outcome.days.push((replace(edit outcome.unscheduled, []), eighths))
        outcome.lines.push("end of day\t{outcome.days.size}\t{eighths}")
        eighths = 0
      }
      :comment(_) => outcome.lines.push(line.text(plans))
      :blank => {}
    }
  }

  for number, plan in plans {
    if placed.has(number) { continue }
    outcome.lines.push("{number}\t{details_of(plan)}")
    outcome.unscheduled.push("{number}")
    outcome.added.push("{number}")
  }

  outcome
}

// Returns the new board's file, with these lines in place of its strips.
fn file_with(plans: [Plan], lines: [Text]) -> Text {
  new_lines = expected_file(plans).lines().map(line => copy line)
  (new_lines[..6] + lines + new_lines[6 + plans.size..]).join("\n") + "\n"
}

fn check_update(plans: [Plan], drawn: [Typed]) {
  put_sheets(plans)
  var typed = List<Typed>()
  for line in drawn {
    is_repeat = line.number() is not none and typed.any(other => other.number() == line.number())
    if not is_repeat { typed.push(line) }
  }

  Fs.write_file("board", file_with(plans, typed.map(line => line.text(plans))))
  expected = expected_update(plans, typed)
  result = stripboard.update(fake_folder().readable, fake_folder(), "board")
  expect fake_folder().readable.read_text("board") == file_with(plans, expected.lines)
  expect result.board.days().map(day => (day.scenes.map(scene => scene.number), Int(day.eighths)))
    == expected.days
  expect result.board.unscheduled().map(scene => scene.number) == expected.unscheduled
  expect result.added == expected.added and result.dropped == expected.dropped
  expect result.changed == expected.changed and result.renumbered == expected.renumbered

  again = stripboard.update(fake_folder().readable, fake_folder(), "board")
  expect fake_folder().readable.read_text("board") == file_with(plans, expected.lines)
  expect again.added == [] and again.dropped == [] and again.changed == []
  expect again.renumbered == []
}

test "an update is what the sheets and the director say" (
  first: Plan,
  others: List<Plan>,
  drawn: List<Typed>,
) {
  check_update([first] + others, drawn)
}

// Drawn sheets seldom compete for a strip, so this tries each way that three sheets can.
test "an update is what they say, whichever strips there are and whichever the sheets name" {
  plans = List.filled_by(3, n => Plan {
    place: u8(3 - n),
    eighths: u32(n),
    look: Look.all[n],
    lines: [],
    was: each<SceneNumber?>(none, 0, 3, 4),
  })

  var typed = List<Typed>()
  for number in [4, 0, 3, 1] {
    if each(true, false) {
      typed.push(:strip(TypedStrip { number, has_zero: false, is_stale: false }))
      typed.push(:day_break(0))
    }
  }

  check_update(plans, typed)
}
