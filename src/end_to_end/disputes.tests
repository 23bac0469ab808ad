// Why a game is set aside before its end.
import server/scenarios
import ../main { with_tool }
import ./commands { expect_both_games, expect_in_disputed_record }
import ./programs { Program, after_1, after_7, after_9, install, printing }

with scenarios

// It plays pits 7, 9 and 1, and draws these boards for the move that's typed to it.
fn replying(name: Str, as_white: [Text], as_black: [Text]) -> Program {
  printing(
    name,
    ["I play 7", after_7, "Move?"] + as_white + ["I play 1", after_1, "Move?"],
    ["Move?"] + as_black + ["I play 9", after_9, "Move?"],
  )
}

test "a program that draws only the position after its reply is reported as that" {
  with_tool(() => {
    install([
      replying("A", as_white: [], as_black: []),
      replying("B", as_white: [after_9], as_black: [after_7]),
    ])
    expect_both_games("a program drew only one board for two moves")
    for number, place in ["move 2, Black's pit 9", "move 1, White's pit 7"] {
      expect_in_disputed_record(number + 1, [
        "The dispute began at {place}: ",
        "(White) showed this, with 162 stones, and asked for a move",
        "(Black) showed this, with 162 stones, and asked for a move",
      ])
    }
  })
}

test "a program that draws the typed move wrongly, and then its reply, shows a different position" {
  with_tool(() => {
    install([
      replying(
        "A",
        as_white: ["11 9 10 10 10 10 2 11 10 (10) / 10 10 10 10 10 0 9 9 1 (0)"],
        as_black: ["10 8 9 9 9 9 1 10 10 (10) / 10 10 10 10 10 0 9 9 9 (0)"],
      ),
      replying("B", as_white: [after_9], as_black: [after_7]),
    ])
    expect_both_games("the programs show different positions")
  })
}
