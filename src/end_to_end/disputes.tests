// The reasons for which a game is set aside, other than its last boards.
import server/scenarios
import ../main { with_tool }
import ./commands {
  both_set_aside, expect_both_games, expect_in_disputed_record, expect_printed, play_two,
}
import ./programs { Program, after_1, after_7, after_9, install, printing, white_has_82 }

with scenarios

// It plays pits 7, 9 and 1, and draws these boards for the move that's typed to it.
fn replying(name: Str, as_white: [Text], as_black: [Text]) -> Program {
  printing(
    name,
    ["I play 7", after_7, "Move?"] + as_white + ["I play 1", after_1, "Move?"],
    ["Move?"] + as_black + ["I play 9", after_9, "Move?"],
  )
}

test "a program that draws only the position after its reply is reported as that" {
  with_tool(() => {
    install([
      replying("A", as_white: [], as_black: []),
      replying("B", as_white: [after_9], as_black: [after_7]),
    ])
    expect_both_games("a program drew only one board for two moves")
    for number, place in ["move 2, Black's pit 9", "move 1, White's pit 7"] {
      expect_in_disputed_record(number + 1, [
        "The dispute began at {place}: ",
        "(White) showed this, with 162 stones, and asked for a move",
        "(Black) showed this, with 162 stones, and asked for a move",
      ])
    }
  })
}

test "a program that draws the typed move wrongly, and then its reply, shows a different position" {
  with_tool(() => {
    install([
      replying(
        "A",
        as_white: ["11 9 10 10 10 10 2 11 10 (10) / 10 10 10 10 10 0 9 9 1 (0)"],
        as_black: ["10 8 9 9 9 9 1 10 10 (10) / 10 10 10 10 10 0 9 9 9 (0)"],
      ),
      replying("B", as_white: [after_9], as_black: [after_7]),
    ])
    expect_both_games("the programs show different positions")
  })
}

// Plays A against B. Their two games have to be set aside for these reasons.
fn expect_set_aside(first: Str, second: Str) {
  lines = ["Game 1 of 2: A - B: set aside: {first}", "Game 2 of 2: B - A: set aside: {second}"]
  expect_printed(play_two, lines, both_set_aside)
}

test "one program begins at another position, and the other refuses a move" {
  with_tool(() => {
    opens: List<Text> = ["I play 7", after_7, "Move?"]
    var refuser = printing("A", opens, ["Move?", "Illegal", "Move?"])
    refuser.profile.refuses = ["Illegal"]
    misplaced: Text = "8 10 9 9 9 9 9 9 9 (0) / 9 9 9 9 9 9 9 9 9 (0)"
    install([refuser, printing("B", opens, [misplaced, "Move?"])])
    expect_set_aside(
      "a program wasn't ready to play from the agreed position",
      "a program didn't show the position after a move that was typed",
    )
  })
}

test "one program moves after the other has ended the game, and the other doesn't name a move" {
  with_tool(() => {
    reply: Text = "3 3 3 3 1 4 1 1 1 (82) / 2 1 2 3 2 2 2 3 3 (40)"
    install([
      printing("A", ["I play 5", white_has_82, "White wins"], ["Move?", after_7, after_9, "Move?"]),
      printing(
        "B",
        ["I play 7", after_7, "Move?"],
        ["Move?", white_has_82, "I play 2", reply, "White wins"],
      ),
    ])

    expect_set_aside(
      "one program ended the game, but the other made another move",
      "a program didn't name a move, show it and ask for the next",
    )
  })
}

test "a position may come up four times, but a fifth sets the game aside" {
  with_tool(() => {
    fourth: Text = "0 11 11 11 11 11 3 12 11 (10) / 11 10 10 10 10 0 9 9 0 (2)"
    var white = List<Text>(), black = List<Text>()
    for _ in 0..4 {
      white += ["I play 7", after_7, "Move?", after_9, "I play 1", after_1, "Move?", fourth]
      black += ["Move?", after_7, "I play 9", after_9, "Move?", after_1, "I play 9", fourth]
    }

    won: List<Text> = [white_has_82, "White wins"]
    install([
      printing("A", white + ["I play 7", after_7, "Move?"], black + ["Move?"] + won),
      printing(
        "B",
        white + ["I play 5"] + won,
        black + ["Move?", after_7, "I play 9", after_9, "Move?"],
      ),
    ])

    reason = "the same position keeps coming back, and neither program ends the game"
    expect_printed(
      play_two,
      ["Game 1 of 2: A - B: set aside: {reason}", "Game 2 of 2: B - A: 1-0"],
      [
        "    1  B           1.0    1      0     0          1",
        "    2  A           0.0    0      0     1          1",
      ],
    )
  })
}
