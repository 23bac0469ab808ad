// Tournaments with --stop-at-82.
import exec { Exec, Script }
import server/scenarios { read_file, run_command }
import ../main { with_tool }
import ../position
import ../profile { Profile }
import ../stand_in { Steps, asks, hangs, says, waits, writes }
import ../vt100 { at, clear_screen, on_row }
import ./commands {
  expect_both_games, expect_printed, files_in, games_played, listed_rows, one_win_each, play_two,
}
import ./programs {
  Program, ending_with, install, next_as_black, one_line_profile, printing, white_has_82,
}

with scenarios

const play_to_82 = "{play_two} --stop-at-82"

// A and B, which print these lines once White, with 81 stones, has named move 3.
fn at_third_move(as_white: [Text], as_black: [Text]) -> List<Program> {
  first: Text = "3 3 3 3 3 3 1 1 1 (81) / 2 2 2 2 2 2 2 3 3 (40)"
  second: Text = "3 3 3 3 3 3 1 1 1 (81) / 2 2 1 3 2 2 2 3 3 (40)"
  white = ["I play 7", first, "Move?", second, "I play 5"] + as_white
  black = ["Move?", first, "I play 3", second, "Move?"] + as_black
  [printing("A", white, black), printing("B", white, black)]
}

test "programs that play on are stopped at 82 stones, and the record ends there" {
  with_tool(() => {
    ending: List<Text> = ["0 0 0 0 0 0 0 0 0 (90) / 0 0 0 0 0 0 0 0 0 (72)", "White wins"]
    install(at_third_move([white_has_82, "Move?"] + ending, [white_has_82, "I play 2"] + ending))
    expect_printed(
      play_to_82,
      ["Game 1 of 2: A - B: 1-0 (A has 82 stones)", "Game 2 of 2: B - A: 1-0 (B has 82 stones)"],
      one_win_each,
    )

    expect listed_rows("results")
      == ["1 A B start 1-0 (A has 82 stones)", "2 B A start 1-0 (B has 82 stones)"]
    expect read_file("results/game-001.txt")?.cut_text("Result: ").1 == """
      1-0 (A has 82 stones)

      Move  Side   Pit  White's pits 1-9 (store) / Black's
         1  White    7  3 3 3 3 3 3 1 1 1 (81) / 2 2 2 2 2 2 2 3 3 (40)
         2  Black    3  3 3 3 3 3 3 1 1 1 (81) / 2 2 1 3 2 2 2 3 3 (40)
         3  White    5  3 3 3 3 1 4 1 1 1 (82) / 2 2 1 3 2 2 2 3 3 (40)

      The final position:
        pit   9   8   7   6   5   4   3   2   1  store
      Black   3   3   2   2   2   3   1   2   2     40
      White   3   3   3   3   1   4   1   1   1     82
        pit   1   2   3   4   5   6   7   8   9

      """
  })
}

test "a result that both programs announce at 82 stones or sooner is written as usual" {
  with_tool(() => {
    (ending, score, tally): (List<Text>, Str, Str) = each(
      ([white_has_82, "White wins"], "1-0", "1      0     1"),
      (["0 0 0 0 0 0 0 0 0 (81) / 0 0 0 0 0 0 0 0 0 (81)", "Drawn"], "1/2-1/2", "0      2     0"),
    )

    install(at_third_move(ending, ending))
    lines = ["Game 1 of 2: A - B: {score}", "Game 2 of 2: B - A: {score}"]
    rows = ["A", "B"].map(name => "    1  {name}           1.0    {tally}          0")
    expect_printed(play_to_82, lines, rows)
  })
}

test "a side that's given its 82nd stone wins, though it then resigns or crashes" {
  with_tool(() => {
    first: Text = "3 3 3 3 3 3 1 1 1 (43) / 2 2 2 2 2 2 2 3 3 (78)"
    second: Text = "3 X 3 3 3 3 1 1 1 (43) / 2 2 2 2 2 2 2 3 3 (81)"
    third: Text = "1 X 4 3 3 3 1 1 1 (43) / 2 2 2 2 2 2 2 3 3 (82)"
    white: List<Text> = ["I play 7", first, "Move?", second, "I play 1", third, "Move?"]
    black: List<Text> = ["Move?", first, "I play 9", second, "Move?", third]
    var programs = [printing("A", white, black + ["I resign"]), printing("B", white, black)]
    programs[1].as_black.code = 1
    for edit program in programs {
      program.profile.tuzdyk = ["X"]
      program.profile.resigns = ["I resign"]
    }

    install(programs)
    expect_printed(
      play_to_82,
      ["Game 1 of 2: A - B: 0-1 (B has 82 stones)", "Game 2 of 2: B - A: 0-1 (A has 82 stones)"],
      one_win_each,
    )
  })
}

test "a move to 82 that's drawn in place wins, though its board then leaves the screen" {
  with_tool(() => {
    error = says(at(24, 1, "\r\nError in line 40\r\nDivision by zero"))
    clear = writes(at(1, 1, clear_screen))
    (then, code): (Steps, Int) = each((error, 1), (clear + hangs, 0), (clear, 0))
    start = writes(on_row(1, position.start.summary()))
    white = start + writes(on_row(5, "Thinking")) + waits(100ms) + writes(on_row(3, "I play 5"))
    black = start + writes(on_row(5, "")) + asks()
    ending = writes(on_row(5, "") + on_row(1, white_has_82)) + waits(500ms) + then
    in_place = Program {
      profile: Profile { ..one_line_profile("A"), drawn: ["Thinking"] },
      as_white: Script { steps: white + ending, code },
      as_black: Script { steps: black + ending, code },
    }

    install([in_place, ending_with("B", [white_has_82, "White wins"])])
    expect_printed(
      "{play_to_82}{each("", " --time 2s --patience 1s")}",
      ["Game 1 of 2: A - B: 1-0 (A has 82 stones)", "Game 2 of 2: B - A: 1-0 (B has 82 stones)"],
      one_win_each,
    )
  })
}

// Black has 84 stones after move 2. A stops there, and B plays on.
fn both_kinds() -> List<Program> {
  first: Text = "3 3 3 3 3 3 1 1 1 (41) / 2 2 2 2 2 2 2 3 3 (80)"
  second: Text = "4 0 3 3 3 3 1 1 1 (41) / 2 2 2 2 2 2 2 3 1 (84)"
  third: Text = "1 1 4 4 3 3 1 1 1 (41) / 2 2 2 2 2 2 2 3 1 (84)"
  ending: List<Text> = ["0 0 0 0 0 0 0 0 0 (62) / 0 0 0 0 0 0 0 0 0 (100)", "Black wins"]
  white: List<Text> = ["I play 7", first, "Move?", second]
  black: List<Text> = ["Move?", first, "I play 9", second]
  stops = printing("A", white + ["Black wins"], black + ["Black wins"])
  plays_on = printing(
    "B",
    white + ["I play 1", third, "Move?"] + ending,
    black + ["Move?", third, "I play 8"] + ending,
  )

  [stops, plays_on]
}

test "a program that stops at 82 and one that plays on disagree, unless the option is given" {
  with_tool(() => {
    install(both_kinds())
    expect_both_games("the programs disagree about the end of the game")
    expect games_played("replay results").all(line => line.contains("set aside"))
  })
}

test "a tournament keeps --stop-at-82 when it's resumed" {
  with_tool(() => {
    install(both_kinds())
    expect_printed(
      "{play_to_82} --games 1",
      ["Game 1 of 2: A - B: 0-1 (B has 84 stones)"],
      [
        "    1  B           1.0    1      0     0          0",
        "    2  A           0.0    0      0     1          0",
      ],
    )

    expect_printed("resume results", ["Game 2 of 2: B - A: 0-1 (A has 84 stones)"], one_win_each)
  })
}

test "a tournament keeps --stop-at-82 when it's replayed" {
  with_tool(() => {
    install(both_kinds())
    next_as_black("B", [white_has_82])
    expect games_played("{play_to_82} --games 1")
      == ["Game 1 of 2: A - B: set aside: the programs show different positions"]
    expect games_played("replay results")
      == ["Game 1 of 2, attempt 2: A - B: 0-1 (B has 84 stones)"]
  })
}

test "only play takes --stop-at-82" {
  with_tool(() => {
    install(both_kinds())
    _ = games_played("{play_to_82} --games 1")
    (files, starts) = (files_in("results"), Exec.calls.size)
    command = each("resume results", "replay results", "check A.json")
    result = run_command(each("{command} --stop-at-82", "--stop-at-82 {command}"))
    expect (result.exit_code, result.stdout) == (2, "") and result.stderr.contains("--stop-at-82")
    expect (files_in("results"), Exec.calls.size) == (files, starts)
  })
}
