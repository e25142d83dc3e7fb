import ./samples { sample }

test "each sheet has a strip, in script order" {
  board = build([sample("10", eighths: 3), sample("2A", eighths: 20), sample("2", eighths: 1)])
  expect board.strips().map(strip => (strip.number, strip.eighths))
    == [("2", 1), ("2A", 20), ("10", 3)]
  expect board.total_eighths == 24
}

test "sheets that conflict make no board" {
  expect build([
    sample("1", "Cast: 1 = Mara"),
    sample("2", "Cast: 1 = Tom"),
  ]) fails :one_id_for_two_elements(_, _)
}

test "a total that doesn't fit is refused" {
  longest = sample("1", eighths: Int.max_value())
  expect build([longest, sample("2", eighths: 0)]).total_eighths == Int.max_value()
  expect build([longest, sample("2", eighths: 1)]) fails TooLong {}
}
