// These tests run the real main on a simulated machine.
import exec { Exec, Script, ScriptStep }
import server/scenarios { CommandResult, run_command, write_file }
import ./helpers { sample_json, shows }

with scenarios

// Installs a program that plays a game of one move, and then says `as_white` or `as_black`.
fn install(name: Str, as_white: Str = "I win", as_black: Str = "You win") {
  write_file("{name}.json", sample_json.replace("Sample", name).replace("sample", name))
  white: List<ScriptStep> = [:stdout("I play a\r\n"), shows(1, :white), :stdout(as_white)]
  black: List<ScriptStep> = [
    :stdout("Move? "),
    :read_until("\r"),
    shows(1, :black),
    :stdout(as_black),
  ]
  Exec.register(name, Script { steps: white }, ["--first"])
  Exec.register(name, Script { steps: black })
}

fn with_tool(scene: fn()) { scenarios.run(main, autostart: false, scene) }

test "check plays a program against itself" {
  with_tool(() => {
    install("aru")
    result = run_command("check aru.json")
    expect (result.exit_code, result.stderr) == (0, "")
    expect result.stdout.contains("\nResult: 1-0\n")
  })
}

test "check fails if the game doesn't finish" {
  with_tool(() => {
    install("aru", as_black: "I win")
    result = run_command("check aru.json")
    expect result.exit_code == 1
    expect result.stdout.contains("set aside: the programs disagree about the end of the game")
  })
}

fn refusal(message: Str) -> CommandResult {
  CommandResult { exit_code: 2, stderr: "referee: {message}\n" }
}

test "a bad profile is refused" {
  with_tool(() => {
    expect run_command("check x.json") == refusal("x.json: no such file or folder")
    write_file("x.json", sample_json.replace(`{pit}`, ""))
    expect run_command("check x.json") == refusal(`x.json: "plays": needs {pit} once`)
    write_file("x.json", sample_json.replace("resigns", "resign"))
    expect run_command("check x.json")
      == refusal("x.json: line 17: resign isn't allowed here. Did you mean resigns?")
    write_file("x.json", sample_json)
    Exec.only_scripts = true
    expect run_command("check x.json")
      == refusal("can't start Sample: sample: no such file or folder")
    expect run_command("check x.json --time 0s").exit_code == 2
  })
}
