test "openings are read a line at a time" {
  openings = parse_openings("# Two openings\r\n\r\nstart\r\n 7  5\t9 # and a comment")
  expect openings == [[], [7, 5, 9]]
  expect openings.map(opening => describe(opening)) == ["start", "7 5 9"]
}

test "an opening is made of pits from 1 to 9" {
  word = each("0", "10", "-1", "a", "start", "99999999999999999999")
  expect parse_openings("1\n2 {word}") fails Mistake.bad_move(2, word)
  expect parse_openings(each("", "# nothing\n")) fails Mistake.no_openings
}

test "each opening is played from both sides before the next game" {
  expect pairings(3, 1).map(game => (game.white, game.black))
    == [(0, 1), (1, 0), (0, 2), (2, 0), (1, 2), (2, 1)]
  expect pairings(2, 2).map(game => (game.opening, game.white)) == [(0, 0), (0, 1), (1, 0), (1, 1)]
}
