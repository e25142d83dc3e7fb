// The cast, props and vehicles that scenes need.

import unicode
import ./labels { Label }

pub type Category = cast | prop | vehicle

// A name is one field of one line in a board's file.
pub type Name = Text where it.bytes.all(byte => byte is not '\t' | '\n' | '\r')

pub data Element { id: Label, category: Category, name: Name }

// What makes two mentions the same element, whatever IDs they were given.
pub type Identity = (Category, Text)

// Names are typed by hand, so "MARA" and "Mara" are one person.
pub fn Element.identity(self) -> Identity { (@category, unicode.name_key(@name)) }

// Describes the element for a message, as in: prop "Brass key".
pub fn Element.description(self) -> Text { "{@category.name} \"{@name}\"" }
