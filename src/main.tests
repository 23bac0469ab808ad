// These tests run the real main on a simulated machine.
import exec { Exec, Script }
import json
import server/scenarios {
  CommandResult, main_host, read_file, remove_file, run_command, start_command, wait, write_file,
}
import ./end_to_end/programs {
  Program, after_1, after_7, after_9, ending_with, install, next_as_black, one_line_profile,
  play_three, prepare_game, printing, profile_with_openings, quick, sample_profile, slow,
  three_programs, white_has_82, write_profile,
}
import ./helpers { board, sample_json }
import ./position { PitNumber }
import ./profile { Pits, Profile }
import ./stand_in { Plan, PlannedMove, Steps, asks, hangs, reads, says, shows, waits, writes }
import ./template { Labels }
import ./vt100 { at, clear_screen, on_row }

with scenarios

fn with_tool(scene: fn()) { scenarios.run(main, autostart: false, scene) }

test "check plays a program against itself" {
  with_tool(() => {
    install([quick("aru")])
    result = run_command("check aru.json")
    expect (result.exit_code, result.stderr) == (0, "")
    expect result.stdout.contains("\nResult: 1-0\n")
  })
}

test "check fails if the game doesn't finish" {
  with_tool(() => {
    install([quick("aru", as_black: "I win")])
    result = run_command("check aru.json")
    expect result.exit_code == 1
    expect result.stdout.contains("set aside: the programs disagree about the end of the game")
  })
}

fn refusal(message: Str) -> CommandResult {
  CommandResult { exit_code: 2, stderr: "referee: {message}\n" }
}

test "a bad profile is refused" {
  with_tool(() => {
    expect run_command("check x.json") == refusal("x.json: no such file or folder")
    write_file("x.json", sample_json.replace(`{pit}`, ""))
    expect run_command("check x.json") == refusal(`x.json: "plays": needs {pit} once`)
    write_file("x.json", sample_json.replace("resigns", "resign"))
    expect run_command("check x.json")
      == refusal("x.json: line 17: resign isn't allowed here. Did you mean resigns?")
    write_file("x.json", sample_json)
    Exec.only_scripts = true
    expect run_command("check x.json")
      == refusal("can't start Sample: sample: no such file or folder")
    expect run_command("check x.json --time 0s").exit_code == 2
  })
}

test "a tournament saves its records and standings, and sets disputed games aside" {
  with_tool(() => {
    install([quick("aru"), quick("bek"), quick("dana", as_black: "Draw")])
    expect run_command("play aru.json bek.json dana.json --out results") == CommandResult {
      stdout: """
        Game 1 of 6: aru - bek: 1-0
        Game 2 of 6: bek - aru: 1-0
        Game 3 of 6: aru - dana: set aside: the programs disagree about the end of the game
        Game 4 of 6: dana - aru: 1-0
        Game 5 of 6: bek - dana: set aside: the programs disagree about the end of the game
        Game 6 of 6: dana - bek: 1-0

        Place  Program  Points  Won  Drawn  Lost  Set aside
            1  dana        2.0    2      0     0          2
            2  aru         1.0    1      0     2          1
            2  bek         1.0    1      0     2          1

        """,
    }

    saved = (read_file("results/standings.txt") else "").lines()
    expect saved.first() == "Final standings, after 6 of 6 games"
    expect saved.last() == "   6  dana   bek    start    1-0"
    expect read_file("results/game-002.txt")?.starts_with("Game 2\nOpening: start\nWhite: bek")
      == true
    expect read_file("results/game-003.txt") is none
    expect read_file("results/disputed/game-003.txt")?.contains("said that it's a draw") == true
  })
}

// Plays A against B. Both games have to be won by White, or else set aside for this reason.
fn expect_both_games(reason: Str?) {
  (summary, rows) = if reason is some(given) {
    (Text("set aside: {given}"), both_set_aside)
  } else {
    (Text("1-0"), one_win_each)
  }

  lines = ["Game 1 of 2: A - B: {summary}", "Game 2 of 2: B - A: {summary}"]
  expect_printed(play_two, lines, rows)
}

const play_two = "play A.json B.json --out results"

const both_set_aside: List<Text> = [
  "    1  A           0.0    0      0     0          2",
  "    1  B           0.0    0      0     0          2",
]

fn expect_in_disputed_record(number: Int, phrases: [Text]) {
  saved = read_file("results/disputed/game-00{number}.txt") else ""
  for phrase in phrases { expect saved.contains(phrase) }
}

const last_move: Text = "0 0 0 0 0 0 0 0 7 (85) / 0 0 0 0 0 0 0 0 0 (70)"
const half_sown: Text = "0 0 0 0 0 0 0 0 6 (85) / 0 0 0 0 0 0 0 0 0 (70)"
const right_count: Text = "0 0 0 0 0 0 0 0 0 (92) / 0 0 0 0 0 0 0 0 0 (70)"
const short_count: Text = "0 0 0 0 0 0 0 0 0 (91) / 0 0 0 0 0 0 0 0 0 (70)"
const count_with_full_pits: Text = "0 0 0 0 0 0 0 0 7 (92) / 0 0 0 0 0 0 0 0 0 (70)"

test "a wrong final count that only one program draws sets the game aside" {
  with_tool(() => {
    (count, stones) = each((count_with_full_pits, 169), (short_count, 161))
    (wrong, right) = each(("A", "B"), ("B", "A"))
    install([
      ending_with(wrong, [last_move, count, "White wins"]),
      ending_with(right, [last_move, "White wins"]),
    ])
    expect_both_games("the position doesn't have 162 stones")
    for number, (as_a, as_b) in [("White", "Black"), ("Black", "White")] {
      expect_in_disputed_record(number + 1, [
        "The dispute began at move 1, White's pit 8: ",
        "A ({as_a}) showed this, with {if wrong == "A" { stones } else { 162 }} stones",
        "B ({as_b}) showed this, with {if wrong == "B" { stones } else { 162 }} stones",
      ])
    }
  })
}

test "a wrong final count is found if it comes after the result and another board" {
  with_tool(() => {
    install([
      ending_with("A", ["White wins", last_move, count_with_full_pits]),
      ending_with("B", [last_move, "White wins"]),
    ])
    expect_both_games("the position doesn't have 162 stones")
    expect_in_disputed_record(1, ["A (White) showed this, with 169 stones"])
    expect_in_disputed_record(2, ["A (Black) showed this, with 169 stones"])
  })
}

test "a board that's drawn between the result and a right final count isn't counted" {
  with_tool(() => {
    install([
      ending_with("A", [last_move, "White wins", count_with_full_pits, right_count]),
      ending_with("B", [last_move, "White wins"]),
    ])
    expect_both_games(none)
  })
}

test "a right final count that only one program draws lets the result stand" {
  with_tool(() => {
    install([
      ending_with("A", [last_move, right_count, "White wins"]),
      ending_with("B", [last_move, "White wins"]),
    ])
    expect_both_games(none)
  })
}

test "a board that one program draws as it sows the last move isn't counted" {
  with_tool(() => {
    ending = [last_move, "White wins"]
    install([
      printing("A", ["I play 8", half_sown] + ending, ["Move?"] + ending),
      ending_with("B", ending),
    ])
    expect_both_games(none)
  })
}

test "final counts that differ are reported as that, even if one has too many stones" {
  with_tool(() => {
    install([
      ending_with("A", [last_move, count_with_full_pits, "White wins"]),
      ending_with("B", [last_move, right_count, "White wins"]),
    ])
    expect_both_games("the programs show different positions")
  })
}

const fair_count: Text = "0 0 0 0 0 0 0 0 0 (102) / 0 0 0 0 0 0 0 0 0 (60)"
const unfair_count: Text = "0 0 0 0 0 0 0 0 0 (122) / 0 0 0 0 0 0 0 0 0 (40)"

test "final counts that differ are found, though the result comes before the last move" {
  with_tool(() => {
    install([
      printing(
        "A",
        ["I play 5", "White wins", white_has_82, fair_count],
        ["Move?", white_has_82, fair_count, "White wins"],
      ),
      ending_with("B", ["White wins", white_has_82, unfair_count]),
    ])
    expect_both_games("the programs show different positions")
    for number in 1..=2 {
      expect_in_disputed_record(number, [
        " 102\n",
        " 122\n",
        "differ in White's store, Black's store.",
      ])
    }
  })
}

test "a final count after the result stands if it's the only one, or the same as the other" {
  with_tool(() => {
    ending: List<Text> = ["White wins", white_has_82, fair_count]
    install([
      printing("A", ["I play 5"] + ending, ["Move?", white_has_82, "White wins"]),
      printing("B", ["I play 5"] + ending, ["Move?"] + ending + [position.start.summary()]),
    ])
    expect_both_games(none)
  })
}

test "blank pits with only spaces between them are refused before any game" {
  with_tool(() => {
    for (name, row) in [("A", "  3 3 3 4 4 1 1 1"), ("B", "3 3 3   4 4 1 1 1")] {
      var blank = ending_with(name, ["{row} (82) / 2 2 1 3 2 2 2 3 3 (40)", "White wins"])
      blank.profile.empty = [" "]
      install([blank])
    }

    expect run_command(each(play_two, "check A.json")) == refusal(
      `A.json: "empty": can't be blank, since no word or sign shows its place in the board's line 1`
    )
    expect Exec.calls.is_empty()
  })
}

test "blank pits between brackets are read where they're drawn" {
  with_tool(() => {
    white = `[{w1}] [{w2}] [{w3}] [{w4}] [{w5}] [{w6}] [{w7}] [{w8}] [{w9}] ([{ws}])`
    rows: List<Text> = ["{white} / {white.replace("w", "b")}"]
    ending = says("[ ][3][3][3][4][4][1][1][1]([82]) / [2][2][1][3][2][2][2][3][3]([40])")
      + writes("White wins")
    bracketed = Program {
      profile: Profile { ..one_line_profile("A"), board: rows, empty: [" "] },
      as_white: Script { steps: says("I play 5") + ending },
      as_black: Script { steps: says("Move?") + reads("\r") + ending },
    }

    rest = "4 4 1 1 1 (82) / 2 2 1 3 2 2 2 3 3 (40)"
    plain = printing(
      "B",
      ["I play 5", "3 3 3 0 {rest}", "White wins"],
      ["Move?", "0 3 3 3 {rest}", "White wins"],
    )

    install([bracketed, plain])
    expect games_played(play_two) == [
      "Game 1 of 2: A - B: 1-0",
      "Game 2 of 2: B - A: set aside: the programs show different positions",
    ]
  })
}

test "a move may be named by two digits, or by a label that begins with another" {
  with_tool(() => {
    ending: List<Text> = [white_has_82, "White wins"]
    var digits = printing("A", ["I play 81"] + ending, ["Move?"] + ending)
    digits.profile.plays = [`I play {pit}{*}`]
    digits.profile.endings.white = [`White w{*}`]
    digits.profile.endings.black = [`Black w{*}`]

    labels: Labels = ["I", "II", "III", "IV", "V", "VI", "VII", "VIII", "IX"]
    var roman = printing("B", ["I play VII."] + ending, ["Move?"] + ending)
    roman.profile.plays = [`I play {pit}{*}`]
    roman.profile.pits = Pits { white: labels, black: labels }

    install([digits, roman])
    expect_both_games(none)
    expect (Exec.stdin_of(0), Exec.stdin_of(2)) == ("VIII\r", "7\r")
  })
}

test "boards whose two rows have no labels may follow one another" {
  with_tool(() => {
    [start, move, count] = [position.start.summary(), white_has_82, fair_count].map(
      shown => says(shown.replace(" / ", "\r\n"))
    ) else panic("there are three boards")

    ends = count + says("White wins")
    var two_rows = Program {
      profile: one_line_profile("A"),
      as_white: Script { steps: start + move + says("I play 5") + ends },
      as_black: Script { steps: start + says("Move?") + reads("\r") + move + ends },
    }

    two_rows.profile.board = two_rows.profile.board[0].split_text(" / ").map(row => Text(row))
    install([two_rows, ending_with("B", [white_has_82, fair_count, "White wins"])])
    expect_both_games(none)
  })
}

// It plays pits 7, 9 and 1, and draws these boards for the move that's typed to it.
fn replying(name: Str, as_white: [Text], as_black: [Text]) -> Program {
  printing(
    name,
    ["I play 7", after_7, "Move?"] + as_white + ["I play 1", after_1, "Move?"],
    ["Move?"] + as_black + ["I play 9", after_9, "Move?"],
  )
}

test "a program that draws only the position after its reply is reported as that" {
  with_tool(() => {
    install([
      replying("A", as_white: [], as_black: []),
      replying("B", as_white: [after_9], as_black: [after_7]),
    ])
    expect_both_games("a program drew only one board for two moves")
    for number, place in ["move 2, Black's pit 9", "move 1, White's pit 7"] {
      expect_in_disputed_record(number + 1, [
        "The dispute began at {place}: ",
        "(White) showed this, with 162 stones, and asked for a move",
        "(Black) showed this, with 162 stones, and asked for a move",
      ])
    }
  })
}

test "a program that draws the typed move wrongly, and then its reply, shows a different position" {
  with_tool(() => {
    install([
      replying(
        "A",
        as_white: ["11 9 10 10 10 10 2 11 10 (10) / 10 10 10 10 10 0 9 9 1 (0)"],
        as_black: ["10 8 9 9 9 9 1 10 10 (10) / 10 10 10 10 10 0 9 9 9 (0)"],
      ),
      replying("B", as_white: [after_9], as_black: [after_7]),
    ])
    expect_both_games("the programs show different positions")
  })
}

test "each opening is played from both sides, and its records and standings say so" {
  with_tool(() => {
    write_file("list", "7 9\nstart\n3\n3")
    openings: List<Opening> = [[7, 9], [], [3], [3]]
    for opening in openings {
      prepare_game("aru", "bek", opening)
      prepare_game("bek", "aru", opening)
    }

    expect run_command("play aru.json bek.json --openings list --out results").exit_code == 0
    expect read_file("results/standings.txt") == """
      Final standings, after 8 of 8 games

      Place  Program  Points  Won  Drawn  Lost  Set aside
          1  aru         4.0    0      8     0          0
          1  bek         4.0    0      8     0          0

      Game  White  Black  Opening  Result
         1  aru    bek    7 9      1/2-1/2
         2  bek    aru    7 9      1/2-1/2
         3  aru    bek    start    1/2-1/2
         4  bek    aru    start    1/2-1/2
         5  aru    bek    3        1/2-1/2
         6  bek    aru    3        1/2-1/2
         7  aru    bek    3        1/2-1/2
         8  bek    aru    3        1/2-1/2

      """

    expect (read_file("results/game-006.txt") else "").lines().first_items(9) == [
      "Game 6",
      "Opening: 3",
      "White: bek, 0.00 s used",
      "Black: aru, 0.00 s used",
      "Result: 1/2-1/2",
      "",
      "Move  Side   Pit  White's pits 1-9 (store) / Black's",
      "   1  White    3  8 9 9 9 9 9 9 9 9 (1) / 9 9 9 9 9 9 9 9 9 (0)",
      "   2  Black    5  7 9 9 9 9 9 9 9 9 (2) / 9 9 9 9 9 9 9 9 9 (0)",
    ]

    expect read_file("results/game-006.txt")?.ends_with(board(2).diagram()) == true
  })
}

test "check tries a profile's openings too" {
  with_tool(() => {
    (expected_opening, exit_code) = each((trial_opening, 0), (trial_opening + [9], 1))
    prepare_game("aru", "aru", [])
    prepare_game("aru", "aru", expected_opening)
    result = run_command("check aru.json")
    expect result.stdout.contains("\nAfter an opening\n")
    expect result.exit_code == exit_code
  })
}

table Finish         | summary: Str {
  agrees             | "1/2-1/2"
  resigns            | "1-0 (aru resigned)"
  crashes            | "1-0 (aru crashed)"
  hangs              | "1-0 (aru ran out of time)"
  resigns_in_dispute | "set aside: a program didn't name a move, show it and ask for the next"
}

// Sets a program up for a game against itself, which `finish` ends at Black's first own move.
fn prepare_finish(finish: Finish, opening: [PitNumber]) {
  moves: List<PitNumber> = if opening.is_empty() { [1] } else { opening }
  planned = (moves + [5]).map(pit => PlannedMove { pit })
  plan = Plan { moves: planned, opening_size: opening.size }
  var black = plan.script("aru", :black)
  if finish is not :agrees {
    reply = black.steps.find(:stdout("I play e\r\n")) else panic("Black's reply is pit 5")
    black.steps.truncate(reply)
    black.steps += match finish {
      :resigns => says("I resign")
      :resigns_in_dispute => shows(9, :black) + says("I resign")
      :hangs => hangs
      :crashes | :agrees => []
    }

    black.code = 1
  }

  arguments: List<Text> = if opening.is_empty() { ["--first"] } else { [] }
  Exec.register_once("aru", plan.script("aru", :white), arguments)
  Exec.register_once("aru", black)
}

test "check goes on to its opening after a result or a resignation, and passes only results" {
  with_tool(() => {
    (first, second) = (each(Finish.all), each(Finish.agrees, Finish.resigns))
    has_openings = each(true, false)
    write_profile(if has_openings { profile_with_openings("aru") } else { sample_profile("aru") })
    prepare_finish(first, [])
    prepare_finish(second, trial_opening)
    result = run_command("check aru.json")
    goes_on = has_openings and first is :agrees | :resigns
    played: List<Finish> = if goes_on { [first, second] } else { [first] }
    expect result.stdout.lines().filter_map(line => line.strip_prefix("Result: "))
      == played.map(finish => finish.summary)
    expect result.stdout.contains("\nAfter an opening\n") == goes_on
    expect result.exit_code == if played.all(finish => finish is :agrees) { 0 } else { 1 }
  })
}

test "a loss on time is scored and recorded like any other, but fails a check" {
  with_tool(() => {
    install([slow("aru"), quick("bek", as_white: "Draw")])
    expect run_command("play aru.json bek.json --out results --time 5s --patience 1m").stdout == """
      Game 1 of 2: aru - bek: 0-1 (aru ran out of time)
      Game 2 of 2: bek - aru: 1/2-1/2

      Place  Program  Points  Won  Drawn  Lost  Set aside
          1  bek         1.5    1      1     0          0
          2  aru         0.5    0      1     1          0

      """

    expect read_file("results/game-001.txt")?.contains("The last screen of aru (White):") == true
    expect run_command("check aru.json --time 5s").exit_code == 1
  })
}

test "a signal abandons the game in progress, and keeps every game that has ended" {
  with_tool(() => {
    install([slow("aru"), slow("bek")])

    // The first game ends after 13 seconds, and its programs are stopped in the next two.
    (delay, games) = each((5s, 0), (14s, 1), (20s, 1))
    running = start_command("play aru.json bek.json --out results")
    wait(delay)
    running.signal(each(:int, :term, :hup))
    expect running.wait_for_exit(4s) is some(code) and code > 128
    expect running.stderr() == "referee: interrupted\n"
    expect (read_file("results/standings.txt") else "").lines().first()
      == "Unfinished standings, after {games} of 2 games"
    expect (read_file("results/game-001.txt") is not none) == (games == 1)
    expect read_file("results/disputed/game-00{games + 1}.txt") is none
  })
}

test "a tournament that can't be played is refused before it begins" {
  with_tool(() => {
    install([quick("aru"), quick("bek")])
    play = "play aru.json bek.json --out results"
    expect run_command("play aru.json --out results").exit_code == 2
    expect run_command("{play} aru.json") == refusal("two programs are named aru")
    install([quick("ARU")])
    expect run_command("{play} ARU.json") == refusal("two programs are named ARU")
    write_file("list", "7 10")
    expect run_command("{play} --openings list")
      == refusal(`list: line 1: "10" isn't a pit from 1 to 9`)
    write_file("list", "start\n7")
    expect run_command("{play} --openings list")
      == refusal("the profile of aru doesn't say how to enter an opening")
    expect read_file("results/standings.txt") is none
  })
}

test "earlier results are left alone" {
  with_tool(() => {
    install([quick("aru"), quick("bek")])
    earlier = each("results/standings.txt", "results/game-001.txt")
    write_file(earlier, "earlier")
    expect run_command("play aru.json bek.json --out results") == refusal("results isn't empty")
    expect read_file(earlier) == "earlier"
  })
}

test "of two runs that start at once, only one gets the folder" {
  with_tool(() => {
    install([quick("aru"), quick("bek")])
    one = start_command("play aru.json bek.json --out results")
    other = start_command("play bek.json aru.json --out results")
    codes = [one.wait_for_exit(1m), other.wait_for_exit(1m)]
    expect codes == [0, 2] or codes == [2, 0]
    expect Exec.calls.size == 4
  })
}

test "whatever fails, the standings only count games whose records were saved" {
  with_tool(() => {
    install([quick("aru"), quick("bek")])
    result = simulate(() => run_command("play aru.json bek.json --out results"))
    saved = read_file("results/standings.txt") else ""
    if result.exit_code == 0 { expect saved.starts_with("Final standings") }
    for number in 1..=2 {
      row = saved.lines().first_where(line => line.starts_with("   {number}  ")) else continue
      folder = if row.contains("set aside") { "results/disputed" } else { "results" }
      expect read_file("{folder}/game-00{number}.txt")?.contains(" position:\n") == true
    }
  })
}

test "a tournament stops after as many games as were asked for" {
  with_tool(() => {
    install([quick("aru"), quick("bek")])
    (limit, games, title) = each((1, 1, "Unfinished"), (2, 2, "Final"), (3, 2, "Final"))
    result = run_command("play aru.json bek.json --out results --games {limit}")
    expect (result.exit_code, result.stdout.count("Game ")) == (0, games)
    expect (read_file("results/standings.txt") else "").lines().first()
      == "{title} standings, after {games} of 2 games"
  })
}

test "the number of games is a whole number from 1" {
  with_tool(() => {
    install([quick("aru"), quick("bek")])
    result =
      run_command("play aru.json bek.json --out results --games {each("0", "-1", "1.5", "x")}")
    expect result.exit_code == 2 and result.stderr.contains("--games")
    expect read_file("results/standings.txt") is none
  })
}

// Every file below the folder, by its path from there.
fn files_in(folder: Str) -> Map<Text, Text> {
  main_host().edit_disk(disk => {
    var found = Map<Text, Text>()
    for path, contents in disk.files {
      if path.strip_prefix("{folder}/") is some(name) { found[name] = contents.utf8_lossy() }
    }

    found
  })
}

fn mend_dana() {
  install([quick("mended")])
  write_profile(Profile { ..sample_profile("dana"), command: ["mended"] })
}

// Runs a command that has to succeed, and returns what it prints above the table.
fn games_played(command: Str) -> List<Text> {
  result = run_command(command)
  expect (result.exit_code, result.stderr) == (0, "")
  result.stdout.cut_text("\n\nPlace").0.lines().map(line => Text(line))
}

test "a tournament that's played in pieces ends like one that's played at once" {
  with_tool(() => {
    install(three_programs())
    at_once = games_played("{play_three} --out whole")
    (first, second) = each((1, 1), (2, 3), (3, 2))
    expect games_played("{play_three} --out results --games {first}") == at_once[..first]
    expect games_played("resume results --games {second}") == at_once[first..first + second]
    expect games_played("resume results") == at_once[first + second..]
    expect files_in("results") == files_in("whole")
  })
}

test "with nothing to play, the table is printed and the standings are made right" {
  with_tool(() => {
    install(three_programs())
    table = run_command("{play_three} --out results").stdout.cut_text("\n\n").1 else ""
    finished = files_in("results")
    if each(true, false) {
      remove_file("results/standings.txt")
    } else {
      write_file("results/standings.txt", "stale")
    }

    expect run_command("resume results") == CommandResult { stdout: "No games to play.\n\n{table}" }
    expect files_in("results") == finished
  })
}

test "a resumed tournament keeps its openings, whatever has become of their file" {
  with_tool(() => {
    write_file("list", "7 9")
    prepare_game("aru", "bek", [7, 9])
    prepare_game("bek", "aru", [7, 9])
    _ = games_played("play aru.json bek.json --openings list --out results --games 1")
    if each(true, false) { remove_file("list") } else { write_file("list", "3\n4") }
    expect games_played("resume results") == ["Game 2 of 2: bek - aru: 1/2-1/2"]
    expect read_file("results/game-002.txt")?.starts_with("Game 2\nOpening: 7 9\n") == true
  })
}

test "a resumed tournament keeps its clocks, and new patience is for one run" {
  with_tool(() => {
    install([slow("aru"), slow("bek"), slow("dana")])
    not_ready = "set aside: a program wasn't ready to play from the agreed position"
    expect games_played("{play_three} --out results --games 1 --time 5s --patience 500ms")
      == ["Game 1 of 6: aru - bek: {not_ready}"]
    expect games_played("resume results --games 1 --patience 1m")
      == ["Game 2 of 6: bek - aru: 0-1 (bek ran out of time)"]
    expect games_played("resume results --games 1") == ["Game 3 of 6: aru - dana: {not_ready}"]
  })
}

// The command has to be refused, start no program and leave the folder as it was.
fn expect_refused(command: Str, message: Str) {
  (files, starts) = (files_in("results"), Exec.calls.size)
  expect run_command(command) == refusal(message)
  expect (files_in("results"), Exec.calls.size) == (files, starts)
}

test "a folder with no saved tournament is refused" {
  with_tool(() => {
    write_file("results/standings.txt", "Unfinished standings, after 1 of 2 games")
    write_file("results/game-001.txt", "Game 1")
    folder = each("missing", "results", "results/game-001.txt")
    expect_refused(
      "{each("resume", "replay")} {folder}",
      "{folder} has no tournament to go on with",
    )
  })
}

test "a tournament can't go on with another time, another name or a bad profile" {
  with_tool(() => {
    write_file("list", "7 9")
    prepare_game("aru", "bek", [7, 9])
    _ = games_played("play aru.json bek.json --openings list --out results --games 1")
    command = each("resume results", "replay results")
    expect_refused("{command} --time 5m", "--time can't be changed once a tournament has begun")
    for name in ["Bek", "aru"] {
      write_file("bek.json", json.encode(Profile { ..profile_with_openings("aru"), name }))
      expect_refused(command, "bek.json: bek has been renamed to {name}")
    }

    install([quick("bek")])
    expect_refused(command, "the profile of bek doesn't say how to enter an opening")
    write_profile(Profile { ..sample_profile("bek"), plays: ["I play"] })
    expect_refused(command, `bek.json: "plays": needs {pit} once`)
    remove_file("bek.json")
    expect_refused(command, "bek.json: no such file or folder")
  })
}

test "a folder is refused while another run is using it" {
  with_tool(() => {
    install([slow("aru"), slow("bek")])
    play = "play aru.json bek.json --out results"
    for holder in ["{play} --games 1 --patience 500ms", "replay results", "resume results"] {
      running = start_command(holder)
      wait(200ms)
      expect_refused(play, "results is in use by another run")
      expect_refused("resume results", "results is in use by another run")
      expect_refused("replay results", "results is in use by another run")
      expect running.wait_for_exit(1m) == 0
    }
  })
}

fn records_in(folder: Str) -> Map<Text, Text> {
  files_in(folder).filter((path, _) => path.trim_prefix("disputed/").starts_with("game-"))
}

// What standings.txt has to list, going by the records alone.
fn rows_from_records(records: Map<Text, Text>) -> List<Text> {
  var latest = Map<Text, (Int, Text)>()
  for _, text in records {
    fields = text.lines()[..5].map(line => Text(line.cut(' ').1 else ""))
    [title, opening, white, black, result] = fields else panic("there are five")
    (game, digits) = title.cut_text(", attempt ")
    attempt = digits?.to_int() else 1
    var row = "{game} {white.cut(',').0} {black.cut(',').0} {opening} {result}"
    if attempt > 1 { row.add(" (attempt {attempt})") }
    if attempt > (latest.get(game)?.0 else 0) { latest[game] = (attempt, row) }
  }

  latest.map((_, found) => found.1).sorted()
}

fn listed_rows(folder: Str) -> List<Text> {
  saved = read_file("{folder}/standings.txt") else ""
  (saved.cut_text("Result\n").1 else "").lines().map(line => line.words().list().join(" "))
}

test "whatever stops a run, resume plays just the games that have no record" {
  with_tool(() => {
    install([quick("aru"), quick("dana", as_black: "Draw")])
    play = "play aru.json dana.json --out results"
    is_resumed = each(false, true)
    if is_resumed { _ = games_played("{play} --games 1") }
    _ = simulate(() => run_command(if is_resumed { "resume results" } else { play }))
    if read_file("results/tournament.json") is none {
      expect Exec.calls.is_empty()
      _ = games_played("{play} --games 1")
    }

    earlier = records_in("results")
    expect games_played("resume results").count(line => line.starts_with("Game"))
      == 2 - earlier.size
    records = records_in("results")
    expect records.size == 2 and earlier.all((path, text) => records.get(path) == text)
    expect listed_rows("results") == rows_from_records(records)
  })
}

test "runs that start at once play each game once" {
  with_tool(() => {
    install(three_programs())
    _ = games_played("{play_three} --out results --games 4")
    simulate(only: [], () => {
      for running in List.filled_by(3, _ => start_command("resume results")) {
        code = running.wait_for_exit(10m)
        expect code == 0 or (code == 2 and running.stderr().contains("in use"))
      }
    })

    expect Exec.calls.size == 12
    expect listed_rows("results") == rows_from_records(records_in("results"))
  })
}

test "a tournament whose files don't fit together is refused until they're put back" {
  with_tool(() => {
    install(three_programs())
    _ = games_played("{play_three} --out results --games 4")
    (command, damaged) = (each("resume results", "replay results"), "results is damaged")
    for name in ["tournament.json", "game-001.txt", "disputed/game-003.txt", "game-004.txt"] {
      whole = read_file("results/{name}") else ""
      for changed in ["", whole[..whole.size - 1], whole.replace("aru", "bek")] {
        write_file("results/{name}", changed)
        expect_refused(command, "{damaged}: {name} has been cut short or changed")
      }

      remove_file("results/{name}")
      if name != "tournament.json" { expect_refused(command, "{damaged}: {name} is missing") }
      write_file("results/{name}", whole)
    }

    for name in ["game-003.txt", "game-005.txt", "game-001-2.txt", "disputed/game-001.txt"] {
      write_file("results/{name}", "Game")
      expect_refused(command, "{damaged}: {name} isn't one of its records")
      remove_file("results/{name}")
    }

    write_file("results/disputed/game-003-notes.txt", "Ask Dana")
    expect games_played("resume results").size == 2
  })
}

test "replay plays the games that are set aside, and only their latest attempts count" {
  with_tool(() => {
    install(three_programs())
    _ = games_played("{play_three} --out results --games 4")
    expect games_played("replay results --program bek") == ["No games to play."]
    expect games_played("replay results --program dana") == [
      "Game 3 of 6, attempt 2: aru - dana: set aside: the programs disagree about the end of the game",
    ]

    expect games_played("resume results --games 5").size == 2
    earlier = records_in("results")
    mend_dana()
    expect games_played("replay results --games 1") == ["Game 3 of 6, attempt 3: aru - dana: 1-0"]
    expect games_played("resume results") == ["No games to play."]
    expect games_played("replay results --patience 5s")
      == ["Game 5 of 6, attempt 2: bek - dana: 1-0"]
    remove_file("results/standings.txt")
    expect games_played("replay results") == ["No games to play."]
    expect read_file("results/standings.txt") == """
      Final standings, after 6 of 6 games

      Place  Program  Points  Won  Drawn  Lost  Set aside
          1  aru         2.0    2      0     2          0
          1  bek         2.0    2      0     2          0
          1  dana        2.0    2      0     2          0

      Game  White  Black  Opening  Result
         1  aru    bek    start    1-0
         2  bek    aru    start    1-0
         3  aru    dana   start    1-0 (attempt 3)
         4  dana   aru    start    1-0
         5  bek    dana   start    1-0 (attempt 2)
         6  dana   bek    start    1-0

      """

    records = records_in("results")
    expect records.size == 9 and earlier.all((path, text) => records.get(path) == text)
    expect records.get("disputed/game-003-2.txt")?.starts_with("Game 3, attempt 2\n") == true
    expect records.get("game-003-3.txt")?.starts_with("Game 3, attempt 3\n") == true
  })
}

test "a game is replayed with its own opening and colors" {
  with_tool(() => {
    write_file("list", "7 9\n3")
    prepare_game("aru", "bek", [7, 9])
    prepare_game("bek", "aru", [7, 9])
    prepare_game("aru", "bek", [3])
    prepare_game("bek", "aru", [4])
    _ = games_played("play aru.json bek.json --openings list --out results")
    prepare_game("bek", "aru", [3])
    expect games_played("replay results") == ["Game 4 of 4, attempt 2: bek - aru: 1/2-1/2"]
    expect (read_file("results/game-004-2.txt") else "").lines().first_items(3)
      == ["Game 4, attempt 2", "Opening: 3", "White: bek, 0.00 s used"]
  })
}

test "a forfeit isn't replayed" {
  with_tool(() => {
    install([slow("aru"), slow("bek")])
    _ = games_played("play aru.json bek.json --out results --games 1 --time 5s --patience 500ms")
    expect games_played("replay results --patience 1m")
      == ["Game 1 of 2, attempt 2: aru - bek: 0-1 (aru ran out of time)"]
    expect games_played("replay results") == ["No games to play."]
  })
}

test "the program to replay has to be named exactly" {
  with_tool(() => {
    install(three_programs())
    _ = games_played("{play_three} --out results")
    name = each("Dana", "dan", "dana.json")
    expect_refused(
      "replay results --program {name}",
      "the tournament has no program named {name}, only aru, bek, dana",
    )
  })
}

test "whatever stops a replay, its attempt counts exactly if it has a record" {
  with_tool(() => {
    install([quick("aru"), quick("dana", as_black: "Draw")])
    _ = games_played("play aru.json dana.json --out results")
    if each(true, false) { mend_dana() }
    earlier = records_in("results")
    _ = simulate(() => run_command("replay results"))
    records = records_in("results")
    expect earlier.all((path, text) => records.get(path) == text)
    expect games_played("resume results") == ["No games to play."]
    expect listed_rows("results") == rows_from_records(records)

    // What has been counted once is still there after a power cut.
    main_host().power_loss()
    expected: Text = if records.has("game-001-2.txt") {
      "No games to play."
    } else {
      "Game 1 of 2, attempt {records.size}: "
    }

    expect games_played("replay results") is [line] and line.starts_with(expected)
  })
}

type Entered = aru | bek | dana
type FewGames = Int where 1 <= it <= 7
type Lesson = resume(FewGames) | replay(FewGames, Entered?) | mend | spoil

test "any series of runs agrees with a plain model" (first: FewGames, lessons: [Lesson; 6]) {
  with_tool(() => {
    install(three_programs())
    pairs = ["aru - bek", "bek - aru", "aru - dana", "dana - aru", "bek - dana", "dana - bek"]
    var attempts = [0; 6], has_scored = [false; 6], is_mended = false
    for step, lesson in [Lesson.resume(first)] + lessons.map(each => each) {
      (command, limit, is_replay, only): (Text, Int, Bool, Text) = match lesson {
        :resume(count) if step == 0 => ("{play_three} --out", count, false, "")
        :resume(count) => ("resume", count, false, "")
        :replay(count, none) => ("replay", count, true, "")
        :replay(count, some(one)) => ("replay --program {one.name}", count, true, one.name)
        :mend | :spoil => {
          is_mended = lesson is :mend
          if is_mended { mend_dana() } else { write_profile(sample_profile("dana")) }
          continue
        }
      }

      var expected = List<Text>()
      for game, pair in pairs {
        if has_scored[game] or (attempts[game] > 0) != is_replay { continue }
        if expected.size == limit or not pair.contains(only) { continue }
        attempts[game] += 1
        has_scored[game] = is_mended or not pair.ends_with("dana")
        attempt: Text = if is_replay { ", attempt {attempts[game]}" } else { "" }
        summary = if has_scored[game] {
          "1-0"
        } else {
          "set aside: the programs disagree about the end of the game"
        }

        expected.push("Game {game + 1} of 6{attempt}: {pair}: {summary}")
      }

      if expected.is_empty() { expected.push("No games to play.") }
      earlier = records_in("results")
      expect games_played("{command} results --games {limit}") == expected
      records = records_in("results")
      expect records.size == attempts.sum()
        and earlier.all((path, text) => records.get(path) == text)
      expect listed_rows("results") == rows_from_records(records)
    }
  })
}

fn expect_printed(command: Str, lines: [Text], rows: [Text]) {
  heading = "Place  Program  Points  Won  Drawn  Lost  Set aside"
  expect run_command(command)
    == CommandResult { stdout: "{lines.join("\n")}\n\n{heading}\n{rows.join("\n")}\n" }
}

test "each run prints its own games and the whole tournament's table" {
  with_tool(() => {
    won: List<Text> = [right_count, "White wins"]
    miscounted: List<Text> = ["0 0 0 0 0 0 0 0 0 (90) / 0 0 0 0 0 0 0 0 0 (72)", "White wins"]
    drawn: List<Text> = ["0 0 0 0 0 0 0 0 0 (81) / 0 0 0 0 0 0 0 0 0 (81)", "Drawn"]
    var resigner = printing("C", ["I resign"], ["Move?"] + miscounted)
    resigner.profile.resigns = ["I resign"]
    install([
      printing("A", ["I play 8"] + won, ["Move?"] + drawn),
      printing("B", ["I play 7"] + drawn, ["Move?"] + miscounted),
      resigner,
    ])
    aside = "set aside: the programs show different positions"
    after_four: List<Text> = [
      "    1  A           1.5    1      1     0          2",
      "    2  B           0.5    0      1     0          1",
      "    3  C           0.0    0      0     1          1",
    ]

    expect_printed(
      "play A.json B.json C.json --out results --games 4",
      [
        "Game 1 of 6: A - B: {aside}",
        "Game 2 of 6: B - A: 1/2-1/2",
        "Game 3 of 6: A - C: {aside}",
        "Game 4 of 6: C - A: 0-1 (C resigned)",
      ],
      after_four,
    )
    expect_printed(
      "replay results --program C",
      ["Game 3 of 6, attempt 2: A - C: {aside}"],
      after_four,
    )
    expect_printed(
      "resume results --games 5",
      ["Game 5 of 6: B - C: {aside}", "Game 6 of 6: C - B: 0-1 (C resigned)"],
      [
        "    1  A           1.5    1      1     0          2",
        "    1  B           1.5    1      1     0          2",
        "    3  C           0.0    0      0     2          2",
      ],
    )

    for name in ["B", "C"] { next_as_black(name, won) }
    after_mending: List<Text> = [
      "    1  A           3.5    3      1     0          0",
      "    2  B           1.5    1      1     1          1",
      "    3  C           0.0    0      0     3          1",
    ]

    expect_printed(
      "replay results --games 2",
      ["Game 1 of 6, attempt 2: A - B: 1-0", "Game 3 of 6, attempt 3: A - C: 1-0"],
      after_mending,
    )
    expect_printed("resume results", ["No games to play."], after_mending)
    next_as_black("C", drawn)
    expect_printed(
      "replay results --patience 5s",
      ["Game 5 of 6, attempt 2: B - C: 1/2-1/2"],
      [
        "    1  A           3.5    3      1     0          0",
        "    2  B           2.0    1      2     1          0",
        "    3  C           0.5    0      1     3          0",
      ],
    )
  })
}

const play_to_82 = "{play_two} --stop-at-82"

const one_win_each: List<Text> = [
  "    1  A           1.0    1      0     1          0",
  "    1  B           1.0    1      0     1          0",
]

// A and B, which print these lines once White, with 81 stones, has named move 3.
fn at_third_move(as_white: [Text], as_black: [Text]) -> List<Program> {
  first: Text = "3 3 3 3 3 3 1 1 1 (81) / 2 2 2 2 2 2 2 3 3 (40)"
  second: Text = "3 3 3 3 3 3 1 1 1 (81) / 2 2 1 3 2 2 2 3 3 (40)"
  white = ["I play 7", first, "Move?", second, "I play 5"] + as_white
  black = ["Move?", first, "I play 3", second, "Move?"] + as_black
  [printing("A", white, black), printing("B", white, black)]
}

test "programs that play on are stopped at 82 stones, and the record ends there" {
  with_tool(() => {
    ending: List<Text> = ["0 0 0 0 0 0 0 0 0 (90) / 0 0 0 0 0 0 0 0 0 (72)", "White wins"]
    install(at_third_move([white_has_82, "Move?"] + ending, [white_has_82, "I play 2"] + ending))
    expect_printed(
      play_to_82,
      ["Game 1 of 2: A - B: 1-0 (A has 82 stones)", "Game 2 of 2: B - A: 1-0 (B has 82 stones)"],
      one_win_each,
    )

    expect listed_rows("results")
      == ["1 A B start 1-0 (A has 82 stones)", "2 B A start 1-0 (B has 82 stones)"]
    expect read_file("results/game-001.txt")?.cut_text("Result: ").1 == """
      1-0 (A has 82 stones)

      Move  Side   Pit  White's pits 1-9 (store) / Black's
         1  White    7  3 3 3 3 3 3 1 1 1 (81) / 2 2 2 2 2 2 2 3 3 (40)
         2  Black    3  3 3 3 3 3 3 1 1 1 (81) / 2 2 1 3 2 2 2 3 3 (40)
         3  White    5  3 3 3 3 1 4 1 1 1 (82) / 2 2 1 3 2 2 2 3 3 (40)

      The final position:
        pit   9   8   7   6   5   4   3   2   1  store
      Black   3   3   2   2   2   3   1   2   2     40
      White   3   3   3   3   1   4   1   1   1     82
        pit   1   2   3   4   5   6   7   8   9

      """
  })
}

test "a result that both programs announce at 82 stones or sooner is written as usual" {
  with_tool(() => {
    (ending, score, tally): (List<Text>, Str, Str) = each(
      ([white_has_82, "White wins"], "1-0", "1      0     1"),
      (["0 0 0 0 0 0 0 0 0 (81) / 0 0 0 0 0 0 0 0 0 (81)", "Drawn"], "1/2-1/2", "0      2     0"),
    )

    install(at_third_move(ending, ending))
    lines = ["Game 1 of 2: A - B: {score}", "Game 2 of 2: B - A: {score}"]
    rows = ["A", "B"].map(name => "    1  {name}           1.0    {tally}          0")
    expect_printed(play_to_82, lines, rows)
  })
}

// Black has 84 stones after move 2. A stops there, and B plays on.
fn both_kinds() -> List<Program> {
  first: Text = "3 3 3 3 3 3 1 1 1 (41) / 2 2 2 2 2 2 2 3 3 (80)"
  second: Text = "4 0 3 3 3 3 1 1 1 (41) / 2 2 2 2 2 2 2 3 1 (84)"
  third: Text = "1 1 4 4 3 3 1 1 1 (41) / 2 2 2 2 2 2 2 3 1 (84)"
  ending: List<Text> = ["0 0 0 0 0 0 0 0 0 (62) / 0 0 0 0 0 0 0 0 0 (100)", "Black wins"]
  white: List<Text> = ["I play 7", first, "Move?", second]
  black: List<Text> = ["Move?", first, "I play 9", second]
  stops = printing("A", white + ["Black wins"], black + ["Black wins"])
  plays_on = printing(
    "B",
    white + ["I play 1", third, "Move?"] + ending,
    black + ["Move?", third, "I play 8"] + ending,
  )

  [stops, plays_on]
}

test "a program that stops at 82 and one that plays on disagree, unless the option is given" {
  with_tool(() => {
    install(both_kinds())
    expect_both_games("the programs disagree about the end of the game")
    expect games_played("replay results").all(line => line.contains("set aside"))
  })
}

test "a tournament keeps --stop-at-82 when it's resumed" {
  with_tool(() => {
    install(both_kinds())
    expect_printed(
      "{play_to_82} --games 1",
      ["Game 1 of 2: A - B: 0-1 (B has 84 stones)"],
      [
        "    1  B           1.0    1      0     0          0",
        "    2  A           0.0    0      0     1          0",
      ],
    )

    expect_printed("resume results", ["Game 2 of 2: B - A: 0-1 (A has 84 stones)"], one_win_each)
  })
}

test "a tournament keeps --stop-at-82 when it's replayed" {
  with_tool(() => {
    install(both_kinds())
    next_as_black("B", [white_has_82])
    expect games_played("{play_to_82} --games 1")
      == ["Game 1 of 2: A - B: set aside: the programs show different positions"]
    expect games_played("replay results")
      == ["Game 1 of 2, attempt 2: A - B: 0-1 (B has 84 stones)"]
  })
}

test "only play takes --stop-at-82" {
  with_tool(() => {
    install(both_kinds())
    _ = games_played("{play_to_82} --games 1")
    (files, starts) = (files_in("results"), Exec.calls.size)
    command = each("resume results", "replay results", "check A.json")
    result = run_command(each("{command} --stop-at-82", "--stop-at-82 {command}"))
    expect (result.exit_code, result.stdout) == (2, "") and result.stderr.contains("--stop-at-82")
    expect (files_in("results"), Exec.calls.size) == (files, starts)
  })
}

test "a side that's given its 82nd stone wins, though it then resigns or crashes" {
  with_tool(() => {
    first: Text = "3 3 3 3 3 3 1 1 1 (43) / 2 2 2 2 2 2 2 3 3 (78)"
    second: Text = "3 X 3 3 3 3 1 1 1 (43) / 2 2 2 2 2 2 2 3 3 (81)"
    third: Text = "1 X 4 3 3 3 1 1 1 (43) / 2 2 2 2 2 2 2 3 3 (82)"
    white: List<Text> = ["I play 7", first, "Move?", second, "I play 1", third, "Move?"]
    black: List<Text> = ["Move?", first, "I play 9", second, "Move?", third]
    var programs = [printing("A", white, black + ["I resign"]), printing("B", white, black)]
    programs[1].as_black.code = 1
    for edit program in programs {
      program.profile.tuzdyk = ["X"]
      program.profile.resigns = ["I resign"]
    }

    install(programs)
    expect_printed(
      play_to_82,
      ["Game 1 of 2: A - B: 0-1 (B has 82 stones)", "Game 2 of 2: B - A: 0-1 (A has 82 stones)"],
      one_win_each,
    )
  })
}

test "a move to 82 that's drawn in place wins, though its board then leaves the screen" {
  with_tool(() => {
    error = says(at(24, 1, "\r\nError in line 40\r\nDivision by zero"))
    clear = writes(at(1, 1, clear_screen))
    (then, code): (Steps, Int) = each((error, 1), (clear + hangs, 0), (clear, 0))
    start = writes(on_row(1, position.start.summary()))
    white = start + writes(on_row(5, "Thinking")) + waits(100ms) + writes(on_row(3, "I play 5"))
    black = start + writes(on_row(5, "")) + asks()
    ending = writes(on_row(5, "") + on_row(1, white_has_82)) + waits(500ms) + then
    in_place = Program {
      profile: Profile { ..one_line_profile("A"), drawn: ["Thinking"] },
      as_white: Script { steps: white + ending, code },
      as_black: Script { steps: black + ending, code },
    }

    install([in_place, ending_with("B", [white_has_82, "White wins"])])
    expect_printed(
      "{play_to_82}{each("", " --time 2s --patience 1s")}",
      ["Game 1 of 2: A - B: 1-0 (A has 82 stones)", "Game 2 of 2: B - A: 1-0 (B has 82 stones)"],
      one_win_each,
    )
  })
}
