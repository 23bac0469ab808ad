import ./position { Pit, Row }

const numbers: Labels = ["1", "2", "3", "4", "5", "6", "7", "8", "9"]
const letters: Labels = ["a", "b", "c", "d", "e", "f", "g", "h", "i"]

fn notation(computer: Side) -> Notation {
  Notation {
    computer,
    white_pits: numbers,
    black_pits: letters,
    tuzdyk: ["X"],
    empty: ["."],
    no_tuzdyk: ["none"],
  }
}

const computer_on_top: List<Text> = [
  `Me {c9} {c8} {c7} {c6} {c5} {c4} {c3} {c2} {c1} ({cs})`,
  `You {h1} {h2} {h3} {h4} {h5} {h6} {h7} {h8} {h9} ({hs})`,
]

const by_color: List<Text> = [
  `{w1} {w2} {w3} {w4} {w5} {w6} {w7} {w8} {w9} = {ws}, {wt}`,
  `{b1} {b2} {b3} {b4} {b5} {b6} {b7} {b8} {b9} = {bs}, {bt}`,
]

fn find(source: [Text], computer: Side, screen: [Text]) -> Position? {
  Template(source, notation(computer)).find(screen.map(line => pattern.tokenize(line)))
}

const sample: List<Text> = ["Me 1 2 3 4 5 6 X 8 . (20)", "You 11 12 13 14 15 16 17 18 19 (.)"]

test "a board that's drawn from the human's side is turned round" {
  expect find(computer_on_top, :black, sample)?.summary()
    == "11 12 13 14 15 16 17 18 19 (0) / 0 8 X 6 5 4 3 2 1 (20)"
  expect find(computer_on_top, :white, sample)?.summary()
    == "0 8 X 6 5 4 3 2 1 (20) / 11 12 13 14 15 16 17 18 19 (0)"
}

test "a tuzdyk may be named beside the board" {
  screen: List<Text> = ["1 2 3 4 5 6 7 8 9 = 10, c", "9 9 0 9 9 9 9 9 9 = 0, none"]
  expect find(by_color, each(Side.all), screen)?.summary()
    == "1 2 3 4 5 6 7 8 9 (10) / 9 9 X 9 9 9 9 9 9 (0)"
}

test "the lowest of several boards is found" {
  later: List<Text> = [sample[0], "You 1 1 1 1 1 1 1 1 1 (7)", "Your move?"]
  expect find(computer_on_top, :black, sample + later)?.white.store == 7
}

test "a board that's damaged isn't read" {
  top = each("", "Me 1 2 3 4 5 6 7 8 (0)", "Me 1 2 3 4 5 6 7 8 -9 (0)", "Me 1 2 3 4 5 6 7 8 9 (X)")
  expect find(computer_on_top, :black, [top, sample[1]]) is none
  expect find(computer_on_top, :black, [sample[1]]) is none
}

test "a count that's too large doesn't wrap round to a small one" {
  top = "Me 1 2 3 4 5 6 7 8 {each("4294967305", "18446744073709551625")} (0)"
  expect find(computer_on_top, :black, [top, sample[1]]) is none
}

test "a template needs every pit and store once" {
  [top, bottom] = computer_on_top else panic("the template has two lines")
  expect find([top], :black, []) fails Mistake.missing("White's (the human's) pit 1")
  expect find([top, bottom, `{cs}`], :black, []) fails Mistake.repeated(
    "Black's (the computer's) store"
  )
  expect find([top, " ", bottom], :black, []) fails Mistake.blank_line
  expect find([top, bottom, `{c0}`], :black, []) fails pattern.UnknownHole { name: "c0" }
}

fn cells(row: Row) -> List<Text> {
  row.pits.map(pit => if pit.is_tuzdyk { "X" } else { "{pit.stones}" })
}

test "any position is read back from either side" (drawn: Position, computer: Side) {
  var expected = drawn
  for side in Side.all {
    for edit pit in expected.row(side).pits {
      if pit.is_tuzdyk { pit = Pit { is_tuzdyk: true } }
    }
  }

  (mine, yours) = (drawn.row(computer), drawn.row(computer.other()))
  screen = [
    "Me {cells(mine).reversed().join(" ")} ({mine.store})",
    "You {cells(yours).join(" ")} ({yours.store})",
  ]

  expect find(computer_on_top, computer, screen) == expected
}
