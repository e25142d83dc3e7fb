// Compares the saved file with one that's worked out plainly from README.md, for generated folders.
// It shares no code with the package, so it also covers what isn't proved: parsing, matching names
// and ordering.

import grants { fake_folder }
import stripboard
import system { FakeDisk }

with Fs, Disk, FileInfo, FileControl = FakeDisk.new()

// In the order of the board's table. Some names are alike, but no two are the same element.
table Need | id: Str | category: Str | called: Str {
  guard    | "2"     | "cast"        | "Guard #1"
  guard_2  | "10"    | "cast"        | "Guard #2"
  horse    | "X1"    | "cast"        | "Horse"
  key      | "1"     | "prop"        | "Key: brass, C#"
  toy      | "P9"    | "prop"        | "Horse"
  cart     | "P10"   | "prop"        | "Horse cart"
  carriage | "3"     | "vehicle"     | "Horse-cart"
}

table Look       | setting: Str | time: Str | color: Str {
  interior_day   | "INT"        | "DAY"     | "white"
  exterior_day   | "EXT"        | "DAY"     | "yellow"
  interior_night | "INT"        | "NIGHT"   | "blue"
  exterior_night | "EXT"        | "NIGHT"   | "green"
}

data Line { need: Need, is_in_capitals: Bool }

// Scene n is the nth plan. Its file is placed at random, so the folder's order isn't the script's.
data Plan { place: u8, eighths: u32, look: Look, lines: List<Line> }

fn Line.spelling(self) -> Text {
  if @is_in_capitals { @need.called.upper_ascii() } else { @need.called }
}

fn put_sheets(plans: [Plan]) {
  for number, plan in plans {
    var text = "Scene: {number}\nEighths: {plan.eighths}\nSetting: {plan.look.setting}\n"
    for line in plan.lines {
      text.add("{line.need.category}: {line.need.id} = {line.spelling()}\n")
    }

    text.add("Time: {plan.look.time}")
    Fs.write_file("{plan.place}/{number}.txt", text)
  }
}

fn expected_file(plans: [Plan]) -> Text {
  var text = "stripboard 1\ntotal eighths\t{plans.sum(plan => Int(plan.eighths))}\n\n[strips]\n"
  text.add("# Move these lines into shooting order.\n# scene\tcolor\tsetting\ttime\teighths\n")
  for number, plan in plans {
    look = plan.look
    text.add("{number}\t{look.color}\t{look.setting}\t{look.time}\t{plan.eighths}\n")
  }

  text.add("\n[elements]\n# id\tcategory\tname\tscenes\n")
  all_lines = plans.flat_map(plan => plan.lines)
  for need in Need.all {
    first = all_lines.first_where(line => line.need == need) else continue
    var scenes = List<Text>()
    for number, plan in plans {
      if plan.lines.any(line => line.need == need) { scenes.push("{number}") }
    }

    text.add("{need.id}\t{need.category}\t{first.spelling()}\t{scenes.join(", ")}\n")
  }

  text
}

fn saved_file(plans: [Plan]) -> Text {
  put_sheets(plans)
  _ = stripboard.write(fake_folder().readable, fake_folder(), "board")
  fake_folder().readable.read_text("board")
}

test "the file is what the sheets say" (first: Plan, others: List<Plan>) {
  plans = [first] + others
  expect saved_file(plans) == expected_file(plans)
}

test "the file is what the sheets say, for a feature film with crowded sheets" {
  plans = List.filled_by(120, n => Plan {
    place: u8(n % 7),
    eighths: u32(n % 50),
    look: Look.all[n % 4],
    lines: List.filled_by(n, at => Line { need: Need.all[at / 17], is_in_capitals: n % 3 == 0 }),
  })

  expect saved_file(plans) == expected_file(plans)
}
