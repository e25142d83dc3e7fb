// Compares the saved file with one that's worked out plainly from README.md, for generated folders.
// It shares no code with the package, so it also covers what isn't proved: parsing, matching names,
// ordering and reading the director's board.

import grants { fake_folder }
import stripboard
import system { FakeDisk }

with Fs, Disk, FileInfo, FileControl = FakeDisk.new()

// In the order of the board's table. Some names are alike, but no two are the same element.
table Need | id: Str | category: Str | called: Str {
  guard    | "2"     | "cast"        | "Guard #1"
  guard_2  | "10"    | "cast"        | "Guard #2"
  horse    | "X1"    | "cast"        | "Horse"
  key      | "1"     | "prop"        | "Key: brass, C#"
  toy      | "P9"    | "prop"        | "Horse"
  cart     | "P10"   | "prop"        | "Horse cart"
  carriage | "3"     | "vehicle"     | "Horse-cart"
}

table Look       | setting: Str | time: Str | color: Str {
  interior_day   | "INT"        | "DAY"     | "white"
  exterior_day   | "EXT"        | "DAY"     | "yellow"
  interior_night | "INT"        | "NIGHT"   | "blue"
  exterior_night | "EXT"        | "NIGHT"   | "green"
}

data Line { need: Need, is_in_capitals: Bool }

// Scene n is the nth plan. Its file is placed at random, so the folder's order isn't the script's.
data Plan { place: u8, eighths: u32, look: Look, lines: List<Line> }

fn Line.spelling(self) -> Text {
  if @is_in_capitals { @need.called.upper_ascii() } else { @need.called }
}

fn put_sheets(plans: [Plan]) {
  for number, plan in plans {
    var text = "Scene: {number}\nEighths: {plan.eighths}\nSetting: {plan.look.setting}\n"
    for line in plan.lines {
      text.add("{line.need.category}: {line.need.id} = {line.spelling()}\n")
    }

    text.add("Time: {plan.look.time}")
    Fs.write_file("{plan.place}/{number}.txt", text)
  }
}

fn expected_file(plans: [Plan]) -> Text {
  var text = "stripboard 1\ntotal eighths\t{plans.sum(plan => Int(plan.eighths))}\n\n[strips]\n"
  text.add("# Move these lines into shooting order.\n# scene\tcolor\tsetting\ttime\teighths\n")
  for number, plan in plans {
    look = plan.look
    text.add("{number}\t{look.color}\t{look.setting}\t{look.time}\t{plan.eighths}\n")
  }

  text.add("\n[elements]\n# id\tcategory\tname\tscenes\n")
  all_lines = plans.flat_map(plan => plan.lines)
  for need in Need.all {
    first = all_lines.first_where(line => line.need == need) else continue
    var scenes = List<Text>()
    for number, plan in plans {
      if plan.lines.any(line => line.need == need) { scenes.push("{number}") }
    }

    text.add("{need.id}\t{need.category}\t{first.spelling()}\t{scenes.join(", ")}\n")
  }

  text
}

fn saved_file(plans: [Plan]) -> Text {
  put_sheets(plans)
  _ = stripboard.write(fake_folder().readable, fake_folder(), "board")
  fake_folder().readable.read_text("board")
}

test "the file is what the sheets say" (first: Plan, others: List<Plan>) {
  plans = [first] + others
  expect saved_file(plans) == expected_file(plans)
}

test "the file is what the sheets say, for a feature film with crowded sheets" {
  plans = List.filled_by(120, n => Plan {
    place: u8(n % 7),
    eighths: u32(n % 50),
    look: Look.all[n % 4],
    lines: List.filled_by(n, at => Line { need: Need.all[at / 17], is_in_capitals: n % 3 == 0 }),
  })

  expect saved_file(plans) == expected_file(plans)
}

// What a director may leave between the headings. A strip's number may have no sheet.
type SceneNumber = Int where 0 <= it <= 11
data TypedStrip { number: SceneNumber, has_zero: Bool, is_stale: Bool }
type Typed = strip(TypedStrip) | day_break(u8) | comment(u8) | blank

fn details_of(plan: Plan) -> Text {
  "{plan.look.color}\t{plan.look.setting}\t{plan.look.time}\t{plan.eighths}"
}

fn Typed.text(self, plans: [Plan]) -> Text {
  match self {
    :strip(strip) => {
      current = plans.get(strip.number).map(plan => details_of(plan)) else "a\tb\tc\td"
      "{if strip.has_zero { "0" } else { "" }}{strip.number}\t{current}"
        + if strip.is_stale { "1" } else { "" }
    }
    :day_break(digits) => "End of Day {digits}"
    :comment(n) => "#{"\tx".repeat(n % 6)} {n}"
    :blank => " \t"
  }
}

fn Typed.number(self) -> Int? {
  if self is :strip(strip) { strip.number } else { none }
}

data Outcome {
  lines: List<Text> = [],
  days: List<(List<Text>, Int)> = [],
  unscheduled: List<Text> = [],
  added: List<Text> = [],
  dropped: List<Text> = [],
  changed: List<Text> = [],
}

fn expected_update(plans: [Plan], typed: [Typed]) -> Outcome {
  var outcome = Outcome {}, eighths = 0
  for line in typed {
    match line {
      :strip(strip) if strip.number >= plans.size => outcome.dropped.push("{strip.number}")
      :strip(strip) => {
        outcome.lines.push("{strip.number}\t{details_of(plans[strip.number])}")
        outcome.unscheduled.push("{strip.number}")
        eighths += plans[strip.number].eighths
        if strip.is_stale { outcome.changed.push("{strip.number}") }
      }
      :day_break(_) => {
        outcome.days.push((replace(edit outcome.unscheduled, []), eighths))
        outcome.lines.push("end of day\t{outcome.days.size}\t{eighths}")
        eighths = 0
      }
      :comment(_) => outcome.lines.push(line.text(plans))
      :blank => {}
    }
  }

  for number, plan in plans {
    if typed.any(line => line.number() == number) { continue }
    outcome.lines.push("{number}\t{details_of(plan)}")
    outcome.unscheduled.push("{number}")
    outcome.added.push("{number}")
  }

  outcome
}

// Returns the new board's file, with these lines in place of its strips.
fn file_with(plans: [Plan], lines: [Text]) -> Text {
  new_lines = expected_file(plans).lines().map(line => copy line)
  (new_lines[..6] + lines + new_lines[6 + plans.size..]).join("\n") + "\n"
}

test "an update is what the sheets and the director say" (
  first: Plan,
  others: List<Plan>,
  drawn: List<Typed>,
) {
  plans = [first] + others
  put_sheets(plans)
  var typed = List<Typed>()
  for line in drawn {
    is_repeat = line.number() is not none and typed.any(other => other.number() == line.number())
    if not is_repeat { typed.push(line) }
  }

  Fs.write_file("board", file_with(plans, typed.map(line => line.text(plans))))
  expected = expected_update(plans, typed)
  result = stripboard.update(fake_folder().readable, fake_folder(), "board")
  expect fake_folder().readable.read_text("board") == file_with(plans, expected.lines)
  expect result.board.days().map(day => (day.scenes.map(scene => scene.number), Int(day.eighths)))
    == expected.days
  expect result.board.unscheduled().map(scene => scene.number) == expected.unscheduled
  expect result.added == expected.added and result.dropped == expected.dropped
  expect result.changed == expected.changed

  again = stripboard.update(fake_folder().readable, fake_folder(), "board")
  expect fake_folder().readable.read_text("board") == file_with(plans, expected.lines)
  expect again.added == [] and again.dropped == [] and again.changed == []
}
