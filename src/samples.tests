// Sheets for the tests of several modules.

import ./sheet { Sheet }
import /tests/helpers/text { sheet_text }

// Returns the sheet of an interior day scene, as if from the file NUMBER.txt.
pub fn sample(number: Str, elements: Str = "", eighths: Int = 8) -> Sheet {
  sheet.parse("{number}.txt", sheet_text(number, elements, eighths))
}
