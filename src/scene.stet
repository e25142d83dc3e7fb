// A scene, and the color of its strip.

pub table Setting | label: Str {
  interior        | "INT"
  exterior        | "EXT"
}

pub table Time | label: Str {
  day          | "DAY"
  night        | "NIGHT"
}

pub type Color = white | yellow | blue | green

// A length in eighths of a page.
pub type Eighths = Int where it >= 0

// `number` is text, since a revised script has scenes such as 12A.
pub data Scene { number: Text, eighths: Eighths, setting: Setting, time: Time }

table conventional_color(setting: Setting, time: Time) -> Color {
  :interior | :day   => :white
  :exterior | :day   => :yellow
  :interior | :night => :blue
  :exterior | :night => :green
}

// Returns the color of this scene's strip.
pub fn Scene.color(self) -> Color { conventional_color(@setting, @time) }

// Nothing but the setting and the time affects a color, and no two combinations share one.
pub proof fn each_combination_has_its_own_color(a: Scene, b: Scene) {
  claim (a.color() == b.color()) == (a.setting == b.setting and a.time == b.time)
}
