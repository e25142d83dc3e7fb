// The lines that the director arranges, and the shooting days that they make.

import ./scene { Eighths, Scene }

pub type Line = strip(Scene) | day_break | comment(Text)

// A shooting day: its scenes in shooting order, and their length together.
pub data Day { scenes: List<Scene>, eighths: Eighths }

pub fn strips_in(lines: [Line]) -> List<Scene> {
  lines.filter_map(line => if line is :strip(scene) { scene } else { none })
}

// Returns a day for each break, and then the scenes after the last one, which are unscheduled.
pub fn split_into_days(lines: [Line]) -> (List<Day>, List<Scene>) {
  var days = List<Day>(), scenes = List<Scene>()
  for line in lines {
    match line {
      :strip(scene) => scenes.push(scene)
      :day_break => {
        days.push(Day { eighths: scenes.sum(scene => scene.eighths), scenes })
        scenes = []
      }
      :comment(_) => {}
    }
  }

  (days, scenes)
}
