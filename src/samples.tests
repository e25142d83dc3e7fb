// Sheets for the tests of several modules.

import ./sheet { Sheet }

// Returns the sheet of an interior day scene, as if from the file NUMBER.txt.
pub fn sample(number: Str, elements: Str = "", eighths: Int = 8) -> Sheet {
  text = "Scene: {number}\nEighths: {eighths}\nSetting: INT\nTime: DAY\n{elements}"
  sheet.parse("{number}.txt", text)
}
