test "case and leading zeros don't make a different label" {
  expect parse("12a") == "12A"
  expect parse("012A") == "12A"
  expect parse("p007") == "P7"
  expect parse("100") == "100"
  expect parse("1.05") == "1.05"
  expect parse("van") == "VAN"
}

test "zero keeps one digit" {
  expect parse("000") == "0"
  expect parse("00a") == "0A"
}

test "a label is one word" {
  expect parse(each("", "12 A", "12\u{a0}A", "1,2", "#1", "1\t2")) is none
}

test "a standard spelling stays as it is" (text: Text) {
  if parse(text) is some(label) { expect parse(label) == label }
}

test "numbers sort by value" {
  ids: List<Text> = ["1", "2", "10", "P2", "P10", "V1"]
  expect ids.reversed().sorted_by(id => natural_key(id)) == ids
}

test "scenes sort as they do in a script" {
  numbers: List<Text> = [
    "TITLES", "2", "3-9", "3-10", "11", "A12", "B12", "12", "12A", "12A1", "12B", "100",
    "99999999999999999999999",
  ]
  expect numbers.reversed().sorted_by(number => script_key(number)) == numbers
}

test "zeros before a later number don't change its place" {
  numbers: List<Text> = ["101-01", "101-2", "101-003", "101-10"]
  expect numbers.reversed().sorted_by(number => script_key(number)) == numbers
  expect numbers.reversed().sorted_by(id => natural_key(id)) == numbers
}
