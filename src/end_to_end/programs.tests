// Stand-in programs with their profiles, for the tests that run main on a simulated machine.
import exec { Exec, Script }
import json
import server/scenarios { write_file }
import ../helpers { sample }
import ../position { PitNumber, Side }
import ../profile { Openings, Profile }
import ../stand_in { Plan, PlannedMove, asks, reads, says, shows, writes }

with scenarios

pub data Program { profile: Profile, as_white: Script, as_black: Script }

// Saves each program's profile under its name, and lets its command be run any number of times.
pub fn install(programs: [Program]) {
  for program in programs {
    write_profile(program.profile)
    Exec.register(program.profile.command[0], program.as_white, ["--first"])
    Exec.register(program.profile.command[0], program.as_black)
  }
}

pub fn write_profile(source: Profile) { write_file("{source.name}.json", json.encode(source)) }

pub fn sample_profile(name: Str) -> Profile { Profile { ..sample(), name, command: [name] } }

// It plays a game of one move, and then says `as_white` or `as_black`.
pub fn quick(name: Str, as_white: Str = "I win", as_black: Str = "You win") -> Program {
  Program {
    profile: sample_profile(name),
    as_white: Script { steps: says("I play a") + shows(1, :white) + writes(as_white) },
    as_black: Script { steps: asks() + shows(1, :black) + writes(as_black) },
  }
}

// It draws a game of one move, for which White thinks for ten seconds. It takes a second to stop.
pub fn slow(name: Str) -> Program {
  plan = Plan { moves: [PlannedMove { pit: 1, thinks: 10s }], opening_size: 0 }
  Program {
    profile: sample_profile(name),
    as_white: Script { ..plan.script(name, :white), ignores_signals: true },
    as_black: Script { ..plan.script(name, :black), ignores_signals: true },
  }
}

// Games 3 and 5 of their six are set aside.
pub fn three_programs() -> List<Program> {
  [quick("aru"), quick("bek"), quick("dana", as_black: "Draw")]
}

// Dana's profile now names a command that agrees with the others.
pub fn mend_dana() {
  install([quick("mended")])
  write_profile(Profile { ..sample_profile("dana"), command: ["mended"] })
}

pub const play_three = "play aru.json bek.json dana.json"

pub fn profile_with_openings(name: Str) -> Profile {
  Profile {
    ..sample_profile(name),
    openings: Openings { play: "go {name}\r", wait: "wait {name}\r" },
  }
}

// Sets two programs up for their next game, which is drawn one move after its opening.
pub fn prepare_game(white: Str, black: Str, opening: [PitNumber]) {
  plan = Plan { moves: (opening + [5]).map(pit => PlannedMove { pit }), opening_size: opening.size }
  for (name, side) in [(white, Side.white), (black, Side.black)] {
    write_profile(profile_with_openings(name))
    arguments: List<Text> = if side is :white and opening.is_empty() { ["--first"] } else { [] }
    Exec.register_once(name, plan.script(name, side), arguments)
  }
}

// The programs below draw their boards on one line, with White's row first.
const one_line_json = `
  {
    "name": "Sample",
    "command": ["sample"],
    "as_white": { "arguments": ["--first"] },
    "board": [
      "{w1} {w2} {w3} {w4} {w5} {w6} {w7} {w8} {w9} ({ws}) / {b1} {b2} {b3} {b4} {b5} {b6} {b7} {b8} {b9} ({bs})"
    ],
    "prompt": ["Move?"],
    "plays": ["I play {pit}"],
    "endings": { "white": ["White wins"], "black": ["Black wins"], "draw": ["Drawn"] }
  }
  `

pub const white_has_82: Text = "3 3 3 3 1 4 1 1 1 (82) / 2 2 1 3 2 2 2 3 3 (40)"
pub const fair_count: Text = "0 0 0 0 0 0 0 0 0 (102) / 0 0 0 0 0 0 0 0 0 (60)"

// The positions after White's pit 7, Black's pit 9 and White's pit 1.
pub const after_7: Text = "9 9 9 9 9 9 1 10 10 (10) / 10 10 10 10 10 0 9 9 9 (0)"
pub const after_9: Text = "10 10 10 10 10 10 2 11 10 (10) / 10 10 10 10 10 0 9 9 1 (0)"
pub const after_1: Text = "1 11 11 11 11 11 3 12 11 (10) / 11 10 10 10 10 0 9 9 1 (0)"

pub fn one_line_profile(name: Str) -> Profile {
  Profile { ..json.decode_strict<Profile>(one_line_json), name, command: [name] }
}

// Draws the starting position and prints these lines. After each "Move?" it waits for a move.
pub fn script_of(lines: [Text]) -> Script {
  var steps = says(position.start.summary())
  for line in lines {
    steps += says(line)
    if line == "Move?" { steps += reads("\r") }
  }

  Script { steps }
}

pub fn printing(name: Str, as_white: [Text], as_black: [Text]) -> Program {
  Program {
    profile: one_line_profile(name),
    as_white: script_of(as_white),
    as_black: script_of(as_black),
  }
}

// It prints these lines after White's first move, whichever side it plays.
pub fn ending_with(name: Str, lines: [Text]) -> Program {
  printing(name, ["I play 8"] + lines, ["Move?"] + lines)
}

// As Black, the program ends its next game with these lines.
pub fn next_as_black(name: Str, lines: [Text]) {
  Exec.register_once(name, script_of(["Move?"] + lines))
}
