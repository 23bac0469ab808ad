// These tests run the real main on a simulated machine, as do those in end_to_end/. The ones here
// are about `check`.
import exec { Exec }
import server/scenarios { run_command }
import ./position { PitNumber }
import ./stand_in { Plan, PlannedMove, hangs, says, shows }
import ./end_to_end/programs {
  install, prepare_game, profile_with_openings, quick, sample_profile, write_profile,
}

with scenarios

pub fn with_tool(scene: fn()) { scenarios.run(main, autostart: false, scene) }

test "check plays a program against itself" {
  with_tool(() => {
    install([quick("aru")])
    result = run_command("check aru.json")
    expect (result.exit_code, result.stderr) == (0, "")
    expect result.stdout.contains("\nResult: 1-0\n")
  })
}

test "check fails if the game doesn't finish" {
  with_tool(() => {
    install([quick("aru", as_black: "I win")])
    result = run_command("check aru.json")
    expect result.exit_code == 1
    expect result.stdout.contains("set aside: the programs disagree about the end of the game")
  })
}

test "check tries a profile's openings too" {
  with_tool(() => {
    (expected_opening, exit_code) = each((trial_opening, 0), (trial_opening + [9], 1))
    prepare_game("aru", "aru", [])
    prepare_game("aru", "aru", expected_opening)
    result = run_command("check aru.json")
    expect result.stdout.contains("\nAfter an opening\n")
    expect result.exit_code == exit_code
  })
}

table Finish         | summary: Str {
  agrees             | "1/2-1/2"
  resigns            | "1-0 (aru resigned)"
  crashes            | "1-0 (aru crashed)"
  hangs              | "1-0 (aru ran out of time)"
  resigns_in_dispute | "set aside: a program didn't name a move, show it and ask for the next"
}

// Sets a program up for a game against itself, which `finish` ends at Black's first own move.
fn prepare_finish(finish: Finish, opening: [PitNumber]) {
  moves: List<PitNumber> = if opening.is_empty() { [1] } else { opening }
  planned = (moves + [5]).map(pit => PlannedMove { pit })
  plan = Plan { moves: planned, opening_size: opening.size }
  var black = plan.script("aru", :black)
  if finish is not :agrees {
    reply = black.steps.find(:stdout("I play e\r\n")) else panic("Black's reply is pit 5")
    black.steps.truncate(reply)
    black.steps += match finish {
      :resigns => says("I resign")
      :resigns_in_dispute => shows(9, :black) + says("I resign")
      :hangs => hangs
      :crashes | :agrees => []
    }

    black.code = 1
  }

  arguments: List<Text> = if opening.is_empty() { ["--first"] } else { [] }
  Exec.register_once("aru", plan.script("aru", :white), arguments)
  Exec.register_once("aru", black)
}

test "check goes on to its opening after a result or a resignation, and passes only results" {
  with_tool(() => {
    (first, second) = (each(Finish.all), each(Finish.agrees, Finish.resigns))
    has_openings = each(true, false)
    write_profile(if has_openings { profile_with_openings("aru") } else { sample_profile("aru") })
    prepare_finish(first, [])
    prepare_finish(second, trial_opening)
    result = run_command("check aru.json")
    goes_on = has_openings and first is :agrees | :resigns
    played: List<Finish> = if goes_on { [first, second] } else { [first] }
    expect result.stdout.lines().filter_map(line => line.strip_prefix("Result: "))
      == played.map(finish => finish.summary)
    expect result.stdout.contains("\nAfter an opening\n") == goes_on
    expect result.exit_code == if played.all(finish => finish is :agrees) { 0 } else { 1 }
  })
}
