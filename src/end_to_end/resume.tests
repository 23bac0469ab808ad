// Going on with a saved tournament.
import exec { Exec }
import json
import server/scenarios {
  CommandResult, read_file, remove_file, run_command, start_command, wait, write_file,
}
import ../main { with_tool }
import ../profile { Profile }
import ./commands {
  expect_refused, files_in, games_played, listed_rows, records_in, rows_from_records,
}
import ./programs {
  install, play_three, prepare_game, profile_with_openings, quick, sample_profile, slow,
  three_programs, write_profile,
}

with scenarios

test "a tournament that's played in pieces ends like one that's played at once" {
  with_tool(() => {
    install(three_programs())
    at_once = games_played("{play_three} --out whole")
    (first, second) = each((1, 1), (2, 3), (3, 2))
    expect games_played("{play_three} --out results --games {first}") == at_once[..first]
    expect games_played("resume results --games {second}") == at_once[first..first + second]
    expect games_played("resume results") == at_once[first + second..]
    expect files_in("results") == files_in("whole")
  })
}

test "with nothing to play, the table is printed and the standings are made right" {
  with_tool(() => {
    install(three_programs())
    table = run_command("{play_three} --out results").stdout.cut_text("\n\n").1 else ""
    finished = files_in("results")
    if each(true, false) {
      remove_file("results/standings.txt")
    } else {
      write_file("results/standings.txt", "stale")
    }

    expect run_command("resume results") == CommandResult { stdout: "No games to play.\n\n{table}" }
    expect files_in("results") == finished
  })
}

test "a resumed tournament keeps its openings, whatever has become of their file" {
  with_tool(() => {
    write_file("list", "7 9")
    prepare_game("aru", "bek", [7, 9])
    prepare_game("bek", "aru", [7, 9])
    _ = games_played("play aru.json bek.json --openings list --out results --games 1")
    if each(true, false) { remove_file("list") } else { write_file("list", "3\n4") }
    expect games_played("resume results") == ["Game 2 of 2: bek - aru: 1/2-1/2"]
    expect read_file("results/game-002.txt")?.starts_with("Game 2\nOpening: 7 9\n") == true
  })
}

test "a resumed tournament keeps its clocks, and new patience is for one run" {
  with_tool(() => {
    install([slow("aru"), slow("bek"), slow("dana")])
    not_ready = "set aside: a program wasn't ready to play from the agreed position"
    expect games_played("{play_three} --out results --games 1 --time 5s --patience 500ms")
      == ["Game 1 of 6: aru - bek: {not_ready}"]
    expect games_played("resume results --games 1 --patience 1m")
      == ["Game 2 of 6: bek - aru: 0-1 (bek ran out of time)"]
    expect games_played("resume results --games 1") == ["Game 3 of 6: aru - dana: {not_ready}"]
  })
}

test "a folder with no saved tournament is refused" {
  with_tool(() => {
    write_file("results/standings.txt", "Unfinished standings, after 1 of 2 games")
    write_file("results/game-001.txt", "Game 1")
    folder = each("missing", "results", "results/game-001.txt")
    expect_refused(
      "{each("resume", "replay")} {folder}",
      "{folder} has no tournament to go on with",
    )
  })
}

test "a tournament can't go on with another time, another name or a bad profile" {
  with_tool(() => {
    write_file("list", "7 9")
    prepare_game("aru", "bek", [7, 9])
    _ = games_played("play aru.json bek.json --openings list --out results --games 1")
    command = each("resume results", "replay results")
    expect_refused("{command} --time 5m", "--time can't be changed once a tournament has begun")
    for name in ["Bek", "aru"] {
      write_file("bek.json", json.encode(Profile { ..profile_with_openings("aru"), name }))
      expect_refused(command, "bek.json: bek has been renamed to {name}")
    }

    install([quick("bek")])
    expect_refused(command, "the profile of bek doesn't say how to enter an opening")
    write_profile(Profile { ..sample_profile("bek"), plays: ["I play"] })
    expect_refused(command, `bek.json: "plays": needs {pit} once`)
    remove_file("bek.json")
    expect_refused(command, "bek.json: no such file or folder")
  })
}

test "a tournament whose files don't fit together is refused until they're put back" {
  with_tool(() => {
    install(three_programs())
    _ = games_played("{play_three} --out results --games 4")
    (command, damaged) = (each("resume results", "replay results"), "results is damaged")
    for name in ["tournament.json", "game-001.txt", "disputed/game-003.txt", "game-004.txt"] {
      whole = read_file("results/{name}") else ""
      for changed in ["", whole[..whole.size - 1], whole.replace("aru", "bek")] {
        write_file("results/{name}", changed)
        expect_refused(command, "{damaged}: {name} has been cut short or changed")
      }

      remove_file("results/{name}")
      if name != "tournament.json" { expect_refused(command, "{damaged}: {name} is missing") }
      write_file("results/{name}", whole)
    }

    for name in ["game-003.txt", "game-005.txt", "game-001-2.txt", "disputed/game-001.txt"] {
      write_file("results/{name}", "Game")
      expect_refused(command, "{damaged}: {name} isn't one of its records")
      remove_file("results/{name}")
    }

    write_file("results/disputed/game-003-notes.txt", "Ask Dana")
    expect games_played("resume results").size == 2
  })
}

test "a folder is refused while another run is using it" {
  with_tool(() => {
    install([slow("aru"), slow("bek")])
    play = "play aru.json bek.json --out results"
    for holder in ["{play} --games 1 --patience 500ms", "replay results", "resume results"] {
      running = start_command(holder)
      wait(200ms)
      expect_refused(play, "results is in use by another run")
      expect_refused("resume results", "results is in use by another run")
      expect_refused("replay results", "results is in use by another run")
      expect running.wait_for_exit(1m) == 0
    }
  })
}

test "runs that start at once play each game once" {
  with_tool(() => {
    install(three_programs())
    _ = games_played("{play_three} --out results --games 4")
    simulate(only: [], () => {
      for running in List.filled_by(3, _ => start_command("resume results")) {
        code = running.wait_for_exit(10m)
        expect code == 0 or (code == 2 and running.stderr().contains("in use"))
      }
    })

    expect Exec.calls.size == 12
    expect listed_rows("results") == rows_from_records(records_in("results"))
  })
}

test "whatever stops a run, resume plays just the games that have no record" {
  with_tool(() => {
    install([quick("aru"), quick("dana", as_black: "Draw")])
    play = "play aru.json dana.json --out results"
    is_resumed = each(false, true)
    if is_resumed { _ = games_played("{play} --games 1") }
    _ = simulate(() => run_command(if is_resumed { "resume results" } else { play }))
    if read_file("results/tournament.json") is none {
      expect Exec.calls.is_empty()
      _ = games_played("{play} --games 1")
    }

    earlier = records_in("results")
    expect games_played("resume results").count(line => line.starts_with("Game"))
      == 2 - earlier.size
    records = records_in("results")
    expect records.size == 2 and earlier.all((path, text) => records.get(path) == text)
    expect listed_rows("results") == rows_from_records(records)
  })
}
