// Text for any test to use. Nothing here comes from the package, so that it can't share a mistake.

pub fn sheet_text(
  number: Str,
  elements: Str = "",
  eighths: Int = 8,
  setting: Str = "INT",
  time: Str = "DAY",
) -> Text {
  "Scene: {number}\nEighths: {eighths}\nSetting: {setting}\nTime: {time}\n{elements}"
}

pub const line_breaks: List<Text> = [
  "\n",
  "\r",
  "\r\n",
  "\u{b}",
  "\u{c}",
  "\u{85}",
  "\u{2028}",
  "\u{2029}",
]

pub type OnOneLine = Text
  where it.chars.all(c => c is not '\n'..='\r' | '\u{85}' | '\u{2028}' | '\u{2029}')

// Returns the message that the call fails with, or "accepted" if it succeeds.
pub fn message_of<T, E: Shown>(call: fn() -> T fails E) -> Text {
  _ = call() catch problem { return "{problem}" }
  "accepted"
}

// A board whose lines are padded to five fields and end with CR, with an accent in Latin-1.
pub fn spreadsheet_board() -> List<u8> {
  lines = [
    "stripboard 1\t\t\t\t",
    "total eighths\t3\t\t\t",
    "\t\t\t\t",
    "[strips]\t\t\t\t",
    "9\twhite\tINT\tDAY\t3",
    "\t\t\t\t",
    "[elements]\t\t\t\t",
    "1\tcast\tRen",
  ]

  concat([lines.join("\r"), [0xe9], "e\t9\t\r"])
}
