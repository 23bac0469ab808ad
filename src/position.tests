fn with_tuzdyk() -> Position {
  var position = start
  position.black.pits[2] = Pit { is_tuzdyk: true }
  position.white.store = 9
  position
}

test "the pits and the stores are counted" {
  expect start.stones() == 162
  expect with_tuzdyk().stones() == 162
  expect Position {}.stones() == 0
}

test "a position is written with each side's pits in order" {
  expect with_tuzdyk().summary() == "9 9 9 9 9 9 9 9 9 (9) / 9 9 X 9 9 9 9 9 9 (0)"
}

test "a diagram is drawn from White's side" {
  expect with_tuzdyk().diagram().lines() == [
    "  pit   9   8   7   6   5   4   3   2   1  store",
    "Black   9   9   9   9   9   9   X   9   9      0",
    "White   9   9   9   9   9   9   9   9   9      9",
    "  pit   1   2   3   4   5   6   7   8   9",
  ]
}

test "differences are named" {
  expect start.differences(with_tuzdyk()) == ["White's store", "Black's pit 3"]
}

test "only equal positions have no differences" (a: Position, b: Position) {
  expect a.differences(b).is_empty() == (a == b)
  expect a.differences(a).is_empty()
}
