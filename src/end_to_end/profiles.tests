// What a profile may say, and what it may not.
import exec { Exec, Script }
import server/scenarios { run_command, write_file }
import ../helpers { sample_json }
import ../main { with_tool }
import ../position
import ../profile { Pits, Profile }
import ../stand_in { asks, reads, says, writes }
import ../template { Labels }
import ./commands { expect_both_games, expect_printed, games_played, play_two, refusal }
import ./programs {
  Program, ending_with, fair_count, install, one_line_profile, printing, white_has_82,
}

with scenarios

test "a bad profile is refused" {
  with_tool(() => {
    expect run_command("check x.json") == refusal("x.json: no such file or folder")
    write_file("x.json", sample_json.replace(`{pit}`, ""))
    expect run_command("check x.json") == refusal(`x.json: "plays": needs {pit} once`)
    write_file("x.json", sample_json.replace("resigns", "resign"))
    expect run_command("check x.json")
      == refusal("x.json: line 17: resign isn't allowed here. Did you mean resigns?")
    write_file("x.json", sample_json)
    Exec.only_scripts = true
    expect run_command("check x.json")
      == refusal("can't start Sample: sample: no such file or folder")
    expect run_command("check x.json --time 0s").exit_code == 2
  })
}

test "blank pits with only spaces between them are refused before any game" {
  with_tool(() => {
    for (name, row) in [("A", "  3 3 3 4 4 1 1 1"), ("B", "3 3 3   4 4 1 1 1")] {
      var blank = ending_with(name, ["{row} (82) / 2 2 1 3 2 2 2 3 3 (40)", "White wins"])
      blank.profile.empty = [" "]
      install([blank])
    }

    expect run_command(each(play_two, "check A.json")) == refusal(
      `A.json: "empty": can't be blank, since no word or sign shows its place in the board's line 1`
    )
    expect Exec.calls.is_empty()
  })
}

test "blank pits between brackets are read where they're drawn" {
  with_tool(() => {
    white = `[{w1}] [{w2}] [{w3}] [{w4}] [{w5}] [{w6}] [{w7}] [{w8}] [{w9}] ([{ws}])`
    rows: List<Text> = ["{white} / {white.replace("w", "b")}"]
    ending = says("[ ][3][3][3][4][4][1][1][1]([82]) / [2][2][1][3][2][2][2][3][3]([40])")
      + writes("White wins")
    bracketed = Program {
      profile: Profile { ..one_line_profile("A"), board: rows, empty: [" "] },
      as_white: Script { steps: says("I play 5") + ending },
      as_black: Script { steps: says("Move?") + reads("\r") + ending },
    }

    rest = "4 4 1 1 1 (82) / 2 2 1 3 2 2 2 3 3 (40)"
    plain = printing(
      "B",
      ["I play 5", "3 3 3 0 {rest}", "White wins"],
      ["Move?", "0 3 3 3 {rest}", "White wins"],
    )

    install([bracketed, plain])
    expect games_played(play_two) == [
      "Game 1 of 2: A - B: 1-0",
      "Game 2 of 2: B - A: set aside: the programs show different positions",
    ]
  })
}

test "a move may be named by two digits, or by a label that begins with another" {
  with_tool(() => {
    ending: List<Text> = [white_has_82, "White wins"]
    var digits = printing("A", ["I play 81"] + ending, ["Move?"] + ending)
    digits.profile.plays = [`I play {pit}{*}`]
    digits.profile.endings.white = [`White w{*}`]
    digits.profile.endings.black = [`Black w{*}`]

    labels: Labels = ["I", "II", "III", "IV", "V", "VI", "VII", "VIII", "IX"]
    var roman = printing("B", ["I play VII."] + ending, ["Move?"] + ending)
    roman.profile.plays = [`I play {pit}{*}`]
    roman.profile.pits = Pits { white: labels, black: labels }

    install([digits, roman])
    expect_both_games(none)
    expect (Exec.stdin_of(0), Exec.stdin_of(2)) == ("VIII\r", "7\r")
  })
}

test "boards whose two rows have no labels may follow one another" {
  with_tool(() => {
    [start, move, count] = [position.start.summary(), white_has_82, fair_count].map(
      shown => says(shown.replace(" / ", "\r\n"))
    ) else panic("there are three boards")

    ends = count + says("White wins")
    var two_rows = Program {
      profile: one_line_profile("A"),
      as_white: Script { steps: start + move + says("I play 5") + ends },
      as_black: Script { steps: start + says("Move?") + reads("\r") + move + ends },
    }

    two_rows.profile.board = two_rows.profile.board[0].split_text(" / ").map(row => Text(row))
    install([two_rows, ending_with("B", [white_has_82, fair_count, "White wins"])])
    expect_both_games(none)
  })
}

test "a tuzdyk that's named beside the board is compared with one that's marked in its pit" {
  with_tool(() => {
    marked: Text = "3 3 3 3 1 4 1 1 1 (83) / 2 2 X 3 2 2 2 3 3 (40)"
    var marks = printing("A", ["I play 5", marked, "White wins"], ["Move?", marked, "White wins"])
    marks.profile.tuzdyk = ["X"]

    // As White, this one leaves the tuzdyk out.
    (start, unmarked) = (says("{position.start.summary()} tuzdyks -, -"), marked.replace("X", "0"))
    wins = says("White wins")
    var names = Program {
      profile: Profile { ..one_line_profile("B"), no_tuzdyk: ["-"] },
      as_white: Script { steps: start + says("I play 5") + says("{unmarked} tuzdyks -, -") + wins },
      as_black: Script { steps: start + asks() + says("{unmarked} tuzdyks 3, -") + wins },
    }

    names.profile.board[0] += ` tuzdyks {wt}, {bt}`
    install([marks, names])
    expect_printed(
      play_two,
      [
        "Game 1 of 2: A - B: 1-0",
        "Game 2 of 2: B - A: set aside: the programs show different positions",
      ],
      [
        "    1  A           1.0    1      0     0          1",
        "    2  B           0.0    0      0     1          1",
      ],
    )
  })
}
