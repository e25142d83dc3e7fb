// Finds sheets that contradict each other.

import ./element { Element, Identity }
import ./sheet { Sheet }

// An element as one sheet gives it.
pub data Mention { file: Text, element: Element }

pub type Conflict =
  | one_id_for_two_elements(first: Mention, second: Mention)
  | two_ids_for_one_element(first: Mention, second: Mention)
  | one_scene_on_two_sheets(number: Text, first_file: Text, second_file: Text)

pub Conflict is Shown {
  fn text(self) -> Text {
    match self {
      :one_id_for_two_elements(first, second) => {
        "ID {first.element.id} is {first.element.description()} in {first.file}"
          + ", but {second.element.description()} in {second.file}"
      }
      :two_ids_for_one_element(first, second) => {
        "{first.element.description()} has ID {first.element.id} in {first.file}"
          + ", but ID {second.element.id} in {second.file}"
      }
      :one_scene_on_two_sheets(number, first_file, second_file) => {
        "scene {number} is on both {first_file} and {second_file}"
      }
    }
  }
}

pub spec fn has_distinct_scenes(sheets: [Sheet]) -> Bool {
  every j in 0..sheets.size {
    every i in 0..j { sheets[i].scene.number != sheets[j].scene.number }
  }
}

// Two mentions agree if they have the same ID exactly when they're the same element.
pub spec fn agree(a: Element, b: Element) -> Bool {
  (a.id == b.id) == (a.identity() == b.identity())
}

pub spec fn has_consistent_ids(sheets: [Sheet]) -> Bool {
  every first in sheets {
    every second in sheets {
      every a in first.elements {
        every b in second.elements { agree(a, b) }
      }
    }
  }
}

spec fn is_on(sheets: [Sheet], mention: Mention) -> Bool {
  any sheet in sheets {
    sheet.file == mention.file and sheet.elements.has(mention.element)
  }
}

// True if the sheets that the conflict names really say what it reports, and that is a conflict.
pub spec fn is_real(conflict: Conflict, sheets: [Sheet]) -> Bool {
  match conflict {
    :one_id_for_two_elements(a, b) => {
      is_on(sheets, a)
        and is_on(sheets, b)
        and a.element.id == b.element.id
        and a.element.identity() != b.element.identity()
    }
    :two_ids_for_one_element(a, b) => {
      is_on(sheets, a)
        and is_on(sheets, b)
        and a.element.id != b.element.id
        and a.element.identity() == b.element.identity()
    }
    :one_scene_on_two_sheets(number, first_file, second_file) => any j in 0..sheets.size {
      any i in 0..j {
        sheets[i].file == first_file
          and sheets[i].scene.number == number
          and sheets[j].file == second_file
          and sheets[j].scene.number == number
      }
    }
  }
}

pub fn find(sheets: [Sheet]) -> Conflict? {
  claim (result is none) == (has_distinct_scenes(sheets) and has_consistent_ids(sheets))
  claim if result is some(conflict) { is_real(conflict, sheets) }

  find_repeated_scene(sheets) else find_id_conflict(sheets)
}

fn find_repeated_scene(sheets: [Sheet]) -> Conflict? {
  claim (result is none) == has_distinct_scenes(sheets)
  claim if result is some(conflict) { is_real(conflict, sheets) }

  var positions = Map<Text, Size>()
  for at, sheet in sheets {
    // The map has every scene so far, each with the position of its sheet.
    invariant every i in 0..at { positions.has(sheets[i].scene.number) }
    invariant every number, i in positions { i < at and sheets[i].scene.number == number }

    if positions.get(sheet.scene.number) is some(first) {
      return :one_scene_on_two_sheets(sheet.scene.number, sheets[first].file, sheet.file)
    }

    positions[sheet.scene.number] = at
  }

  none
}

// The first mention of each element, which all later ones have to agree with.
type Register { by_id: Map<Text, Mention> = Map(), ids: Map<Identity, Text> = Map() }
  claim every id, first in @by_id {
    first.element.id == id and @ids.get(first.element.identity()) == id
  }
  claim every identity, id in @ids {
    @by_id.get(id) is some(first) and first.element.identity() == identity
  }

spec fn Register.has(self, element: Element) -> Bool {
  @by_id.get(element.id) is some(first) and first.element.identity() == element.identity()
}

spec fn Register.comes_from(self, sheets: [Sheet]) -> Bool {
  every _, first in @by_id { is_on(sheets, first) }
}

fn find_id_conflict(sheets: [Sheet]) -> Conflict? {
  claim (result is none) == has_consistent_ids(sheets)
  claim if result is some(conflict) { is_real(conflict, sheets) }

  var register = Register {}
  for at, sheet in sheets {
    // The register holds only what the sheets say, so a conflict with it is real.
    invariant register.comes_from(sheets)

    // It holds everything so far, so whatever agrees with it agrees with all the earlier sheets.
    invariant every done in sheets[..at] {
      every element in done.elements { register.has(element) }
    }

    for position, element in sheet.elements {
      invariant register.comes_from(sheets)

      // Adding this sheet's elements loses none of the earlier ones.
      invariant every done in sheets[..at] {
        every other in done.elements { register.has(other) }
      }

      invariant every other in sheet.elements[..position] { register.has(other) }

      mention = Mention { file: sheet.file, element }
      if register.add(mention) is some(conflict) {
        prove is_on(sheets, mention)
        prove is_real(conflict, sheets)
        return conflict
      }
    }
  }

  none
}

// Records a mention, unless it conflicts with an earlier one.
fn Register.add(edit self, mention: Mention) -> Conflict? {
  claim match result {
    none => @has(mention.element)
    some(:one_id_for_two_elements(first, second)) => {
      second == mention
        and (old @by_id).get(first.element.id) == first
        and first.element.id == second.element.id
        and first.element.identity() != second.element.identity()
    }
    some(:two_ids_for_one_element(first, second)) => {
      second == mention
        and (old @by_id).get(first.element.id) == first
        and first.element.id != second.element.id
        and first.element.identity() == second.element.identity()
    }
    some(:one_scene_on_two_sheets(_, _, _)) => false
  }

  claim every id, first in old @by_id { @by_id.get(id) == first }
  claim every id, first in @by_id { first == mention or (old @by_id).get(id) == first }

  id = mention.element.id
  identity = mention.element.identity()
  if @by_id.get(id) is some(first) {
    if first.element.identity() != identity { return :one_id_for_two_elements(first, mention) }
  } else if @ids.get(identity) is some(first_id) {
    first = @by_id.get(first_id) else panic("both maps get each new element")
    return :two_ids_for_one_element(first, mention)
  } else {
    @by_id[id] = mention
    @ids[identity] = id
  }

  none
}
