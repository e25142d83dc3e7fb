// The cast, props and vehicles that scenes need.

import unicode

pub type Category = cast | prop | vehicle

pub data Element { id: Text, category: Category, name: Text }

// What makes two mentions the same element, whatever IDs they were given.
pub type Identity = (Category, Text)

// Names are typed by hand, so "MARA" and "Mara" are one person.
pub fn Element.identity(self) -> Identity { (@category, unicode.name_key(@name)) }

// Describes the element for a message, as in: prop "Brass key".
pub fn Element.description(self) -> Text { "{@category.name} \"{@name}\"" }
