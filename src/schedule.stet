// The lines that the director arranges, and the shooting days that they make.

import ./scene { Eighths, Scene }

pub type Line = strip(Scene) | day_break | comment(Text)

// The lines in the file's order. `scenes` repeats what's on the strips, because `Board.strips`
// lends its callers a slice of scenes, and would otherwise have to build a list on every call.
pub type Schedule { pub readonly lines: List<Line>, pub readonly scenes: List<Scene> }
  claim @scenes == scenes_on(@lines)

pub fn Schedule.new(take lines: List<Line>) -> Schedule {
  claim result.lines == old lines

  scenes = lines.filter_map(line => if line is :strip(scene) { scene } else { none })
  Schedule { lines, scenes }
}

pub fn Schedule.add_strip(edit self, scene: Scene) {
  claim @lines == old @lines + [Line.strip(scene)] and @scenes == old @scenes + [scene]

  @lines.push(:strip(scene))
  @scenes.push(scene)
}

// A shooting day: its scenes in shooting order, and their length together.
pub data Day { scenes: List<Scene>, eighths: Eighths }

// True if the text is one line, which can't be taken for anything but a comment.
pub spec fn is_comment(text: [u8]) -> Bool {
  text.starts_with("#") and every byte in text { byte is not '\n' | '\r' }
}

pub spec fn has_valid_comments(lines: [Line]) -> Bool {
  every line in lines {
    if line is :comment(text) { is_comment(text) }
  }
}

pub spec fn length_of(scenes: [Scene]) -> Int { scenes.sum(scene => scene.eighths) }

pub spec fn breaks_in(lines: [Line]) -> Int { lines.count(line => line is :day_break) }

pub spec fn scenes_on(lines: [Line]) -> [Scene] {
  lines.filter_map(line => if line is :strip(scene) { scene } else { none })
}

// The scenes since the last day break, or since the top if there's none.
pub spec fn since_last_break(lines: [Line]) -> [Scene] {
  last = lines.last() else return []
  earlier = since_last_break(lines[..lines.size - 1])
  match last {
    :strip(scene) => earlier + [scene]
    :day_break => []
    :comment(_) => earlier
  }
}

// True if there's a day for each break, with the scenes since the break before it and their length.
pub spec fn are_days_of(days: [Day], lines: [Line]) -> Bool {
  days.size == breaks_in(lines) and every at in 0..lines.size {
    if lines[at] is :day_break {
      days.get(breaks_in(lines[..at])) is some(day)
        and day.scenes == since_last_break(lines[..at])
        and day.eighths == length_of(day.scenes)
    }
  }
}

// Returns a day for each break, and then the scenes after the last one, which are unscheduled.
pub fn split_into_days(lines: [Line]) -> (List<Day>, List<Scene>) {
  proved require length_of(scenes_on(lines)) <= Int.max_value()
  claim are_days_of(result.0, lines) and result.1 == since_last_break(lines)
  claim result.0.flat_map(day => day.scenes) + result.1 == scenes_on(lines)
  claim result.0.sum(day => day.eighths) + length_of(result.1) == length_of(scenes_on(lines))

  var days = List<Day>(), scenes = List<Scene>()
  for at, line in lines {
    invariant are_days_of(days, lines[..at]) and scenes == since_last_break(lines[..at])
    invariant days.flat_map(day => day.scenes) + scenes == scenes_on(lines[..at])
    invariant days.sum(day => day.eighths) + length_of(scenes) == length_of(scenes_on(lines[..at]))

    prove scenes_on(lines) == scenes_on(lines[..at]) + scenes_on(lines[at..])
    prove length_of(scenes_on(lines[..at])) <= length_of(scenes_on(lines))
    match line {
      :strip(scene) => scenes.push(scene)
      :day_break => {
        days.push(Day { eighths: scenes.sum(scene => scene.eighths), scenes })
        scenes = []
      }
      :comment(_) => {}
    }
  }

  (days, scenes)
}
