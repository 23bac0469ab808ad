// Replaying the games that are set aside, alone and in a series of runs.
import server/scenarios { main_host, read_file, remove_file, run_command, write_file }
import ../main { with_tool }
import ./commands {
  expect_printed, expect_refused, games_played, listed_rows, records_in, rows_from_records,
}
import ./programs {
  install, mend_dana, next_as_black, play_three, prepare_game, printing, quick, sample_profile,
  slow, three_programs, write_profile,
}

with scenarios

test "replay plays the games that are set aside, and only their latest attempts count" {
  with_tool(() => {
    install(three_programs())
    _ = games_played("{play_three} --out results --games 4")
    expect games_played("replay results --program bek") == ["No games to play."]
    expect games_played("replay results --program dana") == [
      "Game 3 of 6, attempt 2: aru - dana: set aside: the programs disagree about the end of the game",
    ]

    expect games_played("resume results --games 5").size == 2
    earlier = records_in("results")
    mend_dana()
    expect games_played("replay results --games 1") == ["Game 3 of 6, attempt 3: aru - dana: 1-0"]
    expect games_played("resume results") == ["No games to play."]
    expect games_played("replay results --patience 5s")
      == ["Game 5 of 6, attempt 2: bek - dana: 1-0"]
    remove_file("results/standings.txt")
    expect games_played("replay results") == ["No games to play."]
    expect read_file("results/standings.txt") == """
      Final standings, after 6 of 6 games

      Place  Program  Points  Won  Drawn  Lost  Set aside
          1  aru         2.0    2      0     2          0
          1  bek         2.0    2      0     2          0
          1  dana        2.0    2      0     2          0

      Game  White  Black  Opening  Result
         1  aru    bek    start    1-0
         2  bek    aru    start    1-0
         3  aru    dana   start    1-0 (attempt 3)
         4  dana   aru    start    1-0
         5  bek    dana   start    1-0 (attempt 2)
         6  dana   bek    start    1-0

      """

    records = records_in("results")
    expect records.size == 9 and earlier.all((path, text) => records.get(path) == text)
    expect records.get("disputed/game-003-2.txt")?.starts_with("Game 3, attempt 2\n") == true
    expect records.get("game-003-3.txt")?.starts_with("Game 3, attempt 3\n") == true
  })
}

test "a game is replayed with its own opening and colors" {
  with_tool(() => {
    write_file("list", "7 9\n3")
    prepare_game("aru", "bek", [7, 9])
    prepare_game("bek", "aru", [7, 9])
    prepare_game("aru", "bek", [3])
    prepare_game("bek", "aru", [4])
    _ = games_played("play aru.json bek.json --openings list --out results")
    prepare_game("bek", "aru", [3])
    expect games_played("replay results") == ["Game 4 of 4, attempt 2: bek - aru: 1/2-1/2"]
    expect (read_file("results/game-004-2.txt") else "").lines().first_items(3)
      == ["Game 4, attempt 2", "Opening: 3", "White: bek, 0.00 s used"]
  })
}

test "a forfeit isn't replayed" {
  with_tool(() => {
    install([slow("aru"), slow("bek")])
    _ = games_played("play aru.json bek.json --out results --games 1 --time 5s --patience 500ms")
    expect games_played("replay results --patience 1m")
      == ["Game 1 of 2, attempt 2: aru - bek: 0-1 (aru ran out of time)"]
    expect games_played("replay results") == ["No games to play."]
  })
}

test "the program to replay has to be named exactly" {
  with_tool(() => {
    install(three_programs())
    _ = games_played("{play_three} --out results")
    name = each("Dana", "dan", "dana.json")
    expect_refused(
      "replay results --program {name}",
      "the tournament has no program named {name}, only aru, bek, dana",
    )
  })
}

test "whatever stops a replay, its attempt counts exactly if it has a record" {
  with_tool(() => {
    install([quick("aru"), quick("dana", as_black: "Draw")])
    _ = games_played("play aru.json dana.json --out results")
    if each(true, false) { mend_dana() }
    earlier = records_in("results")
    _ = simulate(() => run_command("replay results"))
    records = records_in("results")
    expect earlier.all((path, text) => records.get(path) == text)
    expect games_played("resume results") == ["No games to play."]
    expect listed_rows("results") == rows_from_records(records)

    // What has been counted once is still there after a power cut.
    main_host().power_loss()
    expected: Text = if records.has("game-001-2.txt") {
      "No games to play."
    } else {
      "Game 1 of 2, attempt {records.size}: "
    }

    expect games_played("replay results") is [line] and line.starts_with(expected)
  })
}

test "each run prints its own games and the whole tournament's table" {
  with_tool(() => {
    won: List<Text> = ["0 0 0 0 0 0 0 0 0 (92) / 0 0 0 0 0 0 0 0 0 (70)", "White wins"]
    miscounted: List<Text> = ["0 0 0 0 0 0 0 0 0 (90) / 0 0 0 0 0 0 0 0 0 (72)", "White wins"]
    drawn: List<Text> = ["0 0 0 0 0 0 0 0 0 (81) / 0 0 0 0 0 0 0 0 0 (81)", "Drawn"]
    var resigner = printing("C", ["I resign"], ["Move?"] + miscounted)
    resigner.profile.resigns = ["I resign"]
    install([
      printing("A", ["I play 8"] + won, ["Move?"] + drawn),
      printing("B", ["I play 7"] + drawn, ["Move?"] + miscounted),
      resigner,
    ])
    aside = "set aside: the programs show different positions"
    after_four: List<Text> = [
      "    1  A           1.5    1      1     0          2",
      "    2  B           0.5    0      1     0          1",
      "    3  C           0.0    0      0     1          1",
    ]

    expect_printed(
      "play A.json B.json C.json --out results --games 4",
      [
        "Game 1 of 6: A - B: {aside}",
        "Game 2 of 6: B - A: 1/2-1/2",
        "Game 3 of 6: A - C: {aside}",
        "Game 4 of 6: C - A: 0-1 (C resigned)",
      ],
      after_four,
    )
    expect_printed(
      "replay results --program C",
      ["Game 3 of 6, attempt 2: A - C: {aside}"],
      after_four,
    )
    expect_printed(
      "resume results --games 5",
      ["Game 5 of 6: B - C: {aside}", "Game 6 of 6: C - B: 0-1 (C resigned)"],
      [
        "    1  A           1.5    1      1     0          2",
        "    1  B           1.5    1      1     0          2",
        "    3  C           0.0    0      0     2          2",
      ],
    )

    for name in ["B", "C"] { next_as_black(name, won) }
    after_mending: List<Text> = [
      "    1  A           3.5    3      1     0          0",
      "    2  B           1.5    1      1     1          1",
      "    3  C           0.0    0      0     3          1",
    ]

    expect_printed(
      "replay results --games 2",
      ["Game 1 of 6, attempt 2: A - B: 1-0", "Game 3 of 6, attempt 3: A - C: 1-0"],
      after_mending,
    )
    expect_printed("resume results", ["No games to play."], after_mending)
    next_as_black("C", drawn)
    expect_printed(
      "replay results --patience 5s",
      ["Game 5 of 6, attempt 2: B - C: 1/2-1/2"],
      [
        "    1  A           3.5    3      1     0          0",
        "    2  B           2.0    1      2     1          0",
        "    3  C           0.5    0      1     3          0",
      ],
    )
  })
}

type Entered = aru | bek | dana
type FewGames = Int where 1 <= it <= 7
type Lesson = resume(FewGames) | replay(FewGames, Entered?) | mend | spoil

test "any series of runs agrees with a plain model" (first: FewGames, lessons: [Lesson; 6]) {
  with_tool(() => {
    install(three_programs())
    pairs = ["aru - bek", "bek - aru", "aru - dana", "dana - aru", "bek - dana", "dana - bek"]
    var attempts = [0; 6], has_scored = [false; 6], is_mended = false
    for step, lesson in [Lesson.resume(first)] + lessons.map(each => each) {
      (command, limit, is_replay, only): (Text, Int, Bool, Text) = match lesson {
        :resume(count) if step == 0 => ("{play_three} --out", count, false, "")
        :resume(count) => ("resume", count, false, "")
        :replay(count, none) => ("replay", count, true, "")
        :replay(count, some(one)) => ("replay --program {one.name}", count, true, one.name)
        :mend | :spoil => {
          is_mended = lesson is :mend
          if is_mended { mend_dana() } else { write_profile(sample_profile("dana")) }
          continue
        }
      }

      var expected = List<Text>()
      for game, pair in pairs {
        if has_scored[game] or (attempts[game] > 0) != is_replay { continue }
        if expected.size == limit or not pair.contains(only) { continue }
        attempts[game] += 1
        has_scored[game] = is_mended or not pair.ends_with("dana")
        attempt: Text = if is_replay { ", attempt {attempts[game]}" } else { "" }
        summary = if has_scored[game] {
          "1-0"
        } else {
          "set aside: the programs disagree about the end of the game"
        }

        expected.push("Game {game + 1} of 6{attempt}: {pair}: {summary}")
      }

      if expected.is_empty() { expected.push("No games to play.") }
      earlier = records_in("results")
      expect games_played("{command} results --games {limit}") == expected
      records = records_in("results")
      expect records.size == attempts.sum()
        and earlier.all((path, text) => records.get(path) == text)
      expect listed_rows("results") == rows_from_records(records)
    }
  })
}
