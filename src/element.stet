// The cast, props and vehicles that scenes need.

import unicode
import ./labels
import ./spelling

pub type Category = cast | prop | vehicle

pub data Element { id: Text, category: Category, name: Text }

// Returns true if the ID and the name can each be one field of one line in a board's file.
pub fn fits_on_a_line(element: Element) -> Bool {
  labels.is_label(element.id) and element.name.bytes.all(byte => byte is not '\t' | '\n' | '\r')
}

// What makes two mentions the same element, whatever IDs they were given.
pub type Identity = (Category, Text)

// Names are typed by hand, so "MARA" and "Mara" are one person. The name itself keeps its invisible
// characters, since Persian and other scripts need some of them to be drawn properly.
pub fn Element.identity(self) -> Identity {
  (@category, unicode.name_key(spelling.plain_name(@name)))
}

// Describes the element for a message, as in: prop "Brass key".
pub fn Element.description(self) -> Text { "{@category.name} \"{@name}\"" }
