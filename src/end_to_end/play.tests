// Playing a tournament in one run.
import exec { Exec }
import server/scenarios { CommandResult, read_file, run_command, start_command, wait, write_file }
import ../helpers { board }
import ../main { with_tool }
import ../position { Side }
import ../profile { Openings, Pits, Profile }
import ../schedule { Opening }
import ../stand_in { waits }
import ./commands { expect_printed, expect_refused, one_win_each, play_two, refusal }
import ./programs {
  after_7, after_9, install, one_line_profile, prepare_game, printing, quick, script_of, slow,
  white_has_82, write_profile,
}

with scenarios

test "a tournament saves its records and standings, and sets disputed games aside" {
  with_tool(() => {
    install([quick("aru"), quick("bek"), quick("dana", as_black: "Draw")])
    expect run_command("play aru.json bek.json dana.json --out results") == CommandResult {
      stdout: """
        Game 1 of 6: aru - bek: 1-0
        Game 2 of 6: bek - aru: 1-0
        Game 3 of 6: aru - dana: set aside: the programs disagree about the end of the game
        Game 4 of 6: dana - aru: 1-0
        Game 5 of 6: bek - dana: set aside: the programs disagree about the end of the game
        Game 6 of 6: dana - bek: 1-0

        Place  Program  Points  Won  Drawn  Lost  Set aside
            1  dana        2.0    2      0     0          2
            2  aru         1.0    1      0     2          1
            2  bek         1.0    1      0     2          1

        """,
    }

    saved = (read_file("results/standings.txt") else "").lines()
    expect saved.first() == "Final standings, after 6 of 6 games"
    expect saved.last() == "   6  dana   bek    start    1-0"
    expect read_file("results/game-002.txt")?.starts_with("Game 2\nOpening: start\nWhite: bek")
      == true
    expect read_file("results/game-003.txt") is none
    expect read_file("results/disputed/game-003.txt")?.contains("said that it's a draw") == true
  })
}

test "each opening is played from both sides, and its records and standings say so" {
  with_tool(() => {
    write_file("list", "7 9\nstart\n3\n3")
    openings: List<Opening> = [[7, 9], [], [3], [3]]
    for opening in openings {
      prepare_game("aru", "bek", opening)
      prepare_game("bek", "aru", opening)
    }

    expect run_command("play aru.json bek.json --openings list --out results").exit_code == 0
    expect read_file("results/standings.txt") == """
      Final standings, after 8 of 8 games

      Place  Program  Points  Won  Drawn  Lost  Set aside
          1  aru         4.0    0      8     0          0
          1  bek         4.0    0      8     0          0

      Game  White  Black  Opening  Result
         1  aru    bek    7 9      1/2-1/2
         2  bek    aru    7 9      1/2-1/2
         3  aru    bek    start    1/2-1/2
         4  bek    aru    start    1/2-1/2
         5  aru    bek    3        1/2-1/2
         6  bek    aru    3        1/2-1/2
         7  aru    bek    3        1/2-1/2
         8  bek    aru    3        1/2-1/2

      """

    expect (read_file("results/game-006.txt") else "").lines().first_items(9) == [
      "Game 6",
      "Opening: 3",
      "White: bek, 0.00 s used",
      "Black: aru, 0.00 s used",
      "Result: 1/2-1/2",
      "",
      "Move  Side   Pit  White's pits 1-9 (store) / Black's",
      "   1  White    3  8 9 9 9 9 9 9 9 9 (1) / 9 9 9 9 9 9 9 9 9 (0)",
      "   2  Black    5  7 9 9 9 9 9 9 9 9 (2) / 9 9 9 9 9 9 9 9 9 (0)",
    ]

    expect read_file("results/game-006.txt")?.ends_with(board(2).diagram()) == true
  })
}

// One line of a board, with Black's row first and backward.
fn turned(shown: Str) -> Text {
  (white, some(black)) = shown.cut_text(" / ") else panic("a board has two rows")
  cells = black.words().list()
  "{cells[..9].reversed().join(" ")} {cells[9]} / {white}"
}

// Sets a program up for two games that open with 7 9, and that White then wins by its pit `label`.
fn prepare_opening(source: Profile, boards: [Text], label: Str, sides: [Side]) {
  write_profile(Profile { ..source, openings: Openings { play: "go\r", wait: "wait\r" } })
  for side in sides {
    move: Text = if side is :white { "I play {label}" } else { "Move?" }
    lines = ["Move?", boards[0], "Move?", boards[1], "Move?", move, boards[2], "White wins"]
    Exec.register_once(source.name, script_of(lines))
  }
}

test "an opening is typed in each program's labels, and its folder can't be reused or edited" {
  with_tool(() => {
    var lettered = one_line_profile("B")
    lettered.board = lettered.board.map(line => turned(line))
    lettered.pits = Pits {
      white: ["a", "b", "c", "d", "e", "f", "g", "h", "i"],
      black: ["10", "11", "12", "13", "14", "15", "16", "17", "18"],
    }

    boards = [after_7, after_9, white_has_82]
    prepare_opening(one_line_profile("A"), boards, "5", [:white, :black])
    prepare_opening(lettered, boards.map(shown => turned(shown)), "e", [:black, :white])
    write_file("list", "# The usual start\n7 9\n")
    lines: List<Text> = ["Game 1 of 2: A - B: 1-0", "Game 2 of 2: B - A: 1-0"]
    expect_printed("{play_two} --openings list", lines, one_win_each)
    expect List.filled_by(4, index => Exec.stdin_of(index))
      == ["7\r9\rgo\r", "g\r18\rwait\re\r", "g\r18\rgo\r", "7\r9\rwait\r5\r"]

    expect_refused(play_two, "results isn't empty")
    write_file("results/game-002.txt", "Game 2\n")
    expect_refused(
      "resume results",
      "results is damaged: game-002.txt has been cut short or changed",
    )
  })
}

test "a program that crashes or hangs after it has shown its opponent's move loses" {
  with_tool(() => {
    var programs =
      ["A", "B"].map(name => printing(name, ["I play 7", after_7, "Move?"], ["Move?", after_7]))

    programs[0].as_black.steps += waits(8s)
    programs[1].as_black.code = 1
    install(programs)
    expect_printed(
      "{play_two} --time 2s --patience 2s",
      ["Game 1 of 2: A - B: 1-0 (B crashed)", "Game 2 of 2: B - A: 1-0 (A ran out of time)"],
      one_win_each,
    )
  })
}

test "a loss on time is scored and recorded like any other, but fails a check" {
  with_tool(() => {
    install([slow("aru"), quick("bek", as_white: "Draw")])
    expect run_command("play aru.json bek.json --out results --time 5s --patience 1m").stdout == """
      Game 1 of 2: aru - bek: 0-1 (aru ran out of time)
      Game 2 of 2: bek - aru: 1/2-1/2

      Place  Program  Points  Won  Drawn  Lost  Set aside
          1  bek         1.5    1      1     0          0
          2  aru         0.5    0      1     1          0

      """

    expect read_file("results/game-001.txt")?.contains("The last screen of aru (White):") == true
    expect run_command("check aru.json --time 5s").exit_code == 1
  })
}

test "a tournament stops after as many games as were asked for" {
  with_tool(() => {
    install([quick("aru"), quick("bek")])
    (limit, games, title) = each((1, 1, "Unfinished"), (2, 2, "Final"), (3, 2, "Final"))
    result = run_command("play aru.json bek.json --out results --games {limit}")
    expect (result.exit_code, result.stdout.count("Game ")) == (0, games)
    expect (read_file("results/standings.txt") else "").lines().first()
      == "{title} standings, after {games} of 2 games"
  })
}

test "the number of games is a whole number from 1" {
  with_tool(() => {
    install([quick("aru"), quick("bek")])
    result =
      run_command("play aru.json bek.json --out results --games {each("0", "-1", "1.5", "x")}")
    expect result.exit_code == 2 and result.stderr.contains("--games")
    expect read_file("results/standings.txt") is none
  })
}

test "a tournament that can't be played is refused before it begins" {
  with_tool(() => {
    install([quick("aru"), quick("bek")])
    play = "play aru.json bek.json --out results"
    expect run_command("play aru.json --out results").exit_code == 2
    expect run_command("{play} aru.json") == refusal("two programs are named aru")
    install([quick("ARU")])
    expect run_command("{play} ARU.json") == refusal("two programs are named ARU")
    write_file("list", "7 10")
    expect run_command("{play} --openings list")
      == refusal(`list: line 1: "10" isn't a pit from 1 to 9`)
    write_file("list", "start\n7")
    expect run_command("{play} --openings list")
      == refusal("the profile of aru doesn't say how to enter an opening")
    expect read_file("results/standings.txt") is none
  })
}

test "earlier results are left alone" {
  with_tool(() => {
    install([quick("aru"), quick("bek")])
    earlier = each("results/standings.txt", "results/game-001.txt")
    write_file(earlier, "earlier")
    expect run_command("play aru.json bek.json --out results") == refusal("results isn't empty")
    expect read_file(earlier) == "earlier"
  })
}

test "of two runs that start at once, only one gets the folder" {
  with_tool(() => {
    install([quick("aru"), quick("bek")])
    one = start_command("play aru.json bek.json --out results")
    other = start_command("play bek.json aru.json --out results")
    codes = [one.wait_for_exit(1m), other.wait_for_exit(1m)]
    expect codes == [0, 2] or codes == [2, 0]
    expect Exec.calls.size == 4
  })
}

test "a signal abandons the game in progress, and keeps every game that has ended" {
  with_tool(() => {
    install([slow("aru"), slow("bek")])

    // The first game ends after 13 seconds, and its programs are stopped in the next two.
    (delay, games) = each((5s, 0), (14s, 1), (20s, 1))
    running = start_command("play aru.json bek.json --out results")
    wait(delay)
    running.signal(each(:int, :term, :hup))
    expect running.wait_for_exit(4s) is some(code) and code > 128
    expect running.stderr() == "referee: interrupted\n"
    expect (read_file("results/standings.txt") else "").lines().first()
      == "Unfinished standings, after {games} of 2 games"
    expect (read_file("results/game-001.txt") is not none) == (games == 1)
    expect read_file("results/disputed/game-00{games + 1}.txt") is none
  })
}

test "whatever fails, the standings only count games whose records were saved" {
  with_tool(() => {
    install([quick("aru"), quick("bek")])
    result = simulate(() => run_command("play aru.json bek.json --out results"))
    saved = read_file("results/standings.txt") else ""
    if result.exit_code == 0 { expect saved.starts_with("Final standings") }
    for number in 1..=2 {
      row = saved.lines().first_where(line => line.starts_with("   {number}  ")) else continue
      folder = if row.contains("set aside") { "results/disputed" } else { "results" }
      expect read_file("{folder}/game-00{number}.txt")?.contains(" position:\n") == true
    }
  })
}
