import ./samples { sample }

fn report(all: [Sheet]) -> Text {
  if find(all) is some(conflict) { "{conflict}" } else { "none" }
}

test "one ID for two elements names both sheets" {
  all = [sample("1", "Cast: 1 = Mara"), sample("2", "Cast: 2 = Tom"), sample("3", "Cast: 1 = Ines")]
  expect report(all) == `ID 1 is cast "Mara" in 1.txt, but cast "Ines" in 3.txt`
}

test "two IDs for one element names both sheets" {
  all = [sample("1", "Prop: P1 = Key"), sample("2"), sample("3", "Prop: P2 = KEY")]
  expect report(all) == `prop "Key" has ID P1 in 1.txt, but ID P2 in 3.txt`
}

test "a sheet can conflict with itself" {
  expect report([sample("1", "Cast: 1 = Mara\nCast: 1 = Tom")])
    == `ID 1 is cast "Mara" in 1.txt, but cast "Tom" in 1.txt`
}

test "the categories share their IDs, but not their names" {
  expect report([sample("1", "Prop: 1 = Bike"), sample("2", "Vehicle: 1 = Bike")])
    == `ID 1 is prop "Bike" in 1.txt, but vehicle "Bike" in 2.txt`
  expect report([sample("1", "Prop: 1 = Bike"), sample("2", "Vehicle: 2 = Bike")]) == "none"
}

test "a name's case and encoding don't make another element, but an accent does" {
  first = sample("1", "Cast: 1 = Ren\u{e9}e")
  expect report([first, sample("2", "Cast: 01 = RENE\u{301}E")]) == "none"
  expect find([first, sample("2", "Cast: 1 = Renee")]) is some(:one_id_for_two_elements(_, _))
}

test "a scene can't have two sheets" {
  expect report([sample("12a"), sample("2"), sample("012A")])
    == "scene 12A is on both 12a.txt and 012A.txt"
}

test "an invisible character doesn't hide a conflict" {
  first = sample("1", "Cast: 1 = Mara")
  expect find([first, sample("2", "Cast: 2 = Mara\u{200b}")])
    is some(:two_ids_for_one_element(_, _))
  expect find([first, sample("2", "Cast: \u{200e}1 = Tom")]) is some(:one_id_for_two_elements(_, _))
  expect find([first, sample("1\u{feff}")]) is some(:one_scene_on_two_sheets(_, _, _))
}

test "a curly apostrophe or a typeset hyphen doesn't hide a conflict" {
  first = sample("1", "Prop: P-1 = Mara's key")
  expect report([first, sample("2", "Prop: P-2 = Mara\u{2019}s key")])
    == "prop \"Mara's key\" has ID P-1 in 1.txt, but ID P-2 in 2.txt"
  expect report([first, sample("2", "Prop: P\u{2011}1 = Map")])
    == `ID P-1 is prop "Mara's key" in 1.txt, but prop "Map" in 2.txt`
}
