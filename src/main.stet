// The command line. Exits with 1 if a check fails, with 2 for bad input or a program that can't be
// started, and with 3 if results can't be written.
import cli
import io
import json
import sockets
import system
import ./dialect
import ./player { CannotStart, Entrant, Interrupted }
import ./position { PitNumber }
import ./profile { Profile }
import ./record
import ./referee { Limits }

// Makes console togyzkumalak programs play each other.
data Options {
  time: Positive = 5m,       // each program's time for a whole game
  patience: Positive = 10s,  // how long to wait for a program that isn't on the clock
  command: Command,
}

type Positive = Duration where it > 0s, "has to be above 0"

type Command =
  | check(profile: cli.File)  // try a profile, by playing its program against itself

Options is cli.Cli { command as "COMMAND" }

data BadInput { message: Text }

fn load_entrant(file: cli.File) -> Entrant {
  source = json.decode_strict<Profile>(read_input(file)) catch json.Error(e) {
    fail BadInput { message: "{file.text()}: {e}" }
  }

  dialect.check(source) catch mistake {
    fail BadInput { message: "{file.text()}: \"{mistake.field}\": {mistake.problem}" }
  }

  entrant = Entrant { profile: source, folder: "{file.setting().parent_folder()}" }
  entrant.check_exists()
  entrant
}

fn read_input(file: cli.File) -> Text {
  io.read_text(file.path()) catch e { fail BadInput { message: "{e.unquoted()}" } }
}

// These moves are legal, and try the labels of both sides.
const trial_opening: List<PitNumber> = [1, 1, 2]

fn check(file: cli.File, limits: Limits) -> u8 {
  entrant = load_entrant(file)
  var openings: List<List<PitNumber>> = [[]]
  if entrant.profile.openings is not none { openings.push(trial_opening) }
  for opening in openings {
    played = referee.play(entrant, entrant, opening, limits)
    title = if opening.is_empty() { "From the start" } else { "\nAfter an opening" }
    io.write_stdout("{title}\n{record.write(played)}")
    if played.outcome is not :agreed(_) { return 1 }
  }

  0
}

fn run(options: Options) -> u8 {
  limits = Limits { time: options.time, patience: options.patience }
  match options.command {
    :check(file) => check(file, limits)
  }
}

fn report(exit_code: u8, message: Str) -> u8 {
  io.report(exit_code, "referee: {system.unquoted_line(message)}")
}

fn run_and_report(options: Options) -> u8 {
  run(options) catch e {
    match e {
      BadInput(bad) => report(2, bad.message)
      CannotStart(failure) => report(2, "can't start {failure.name}: {failure.reason}")
      Interrupted(_) => report(1, "interrupted")
      io.Error(failure) => report(3, "can't write the results: {failure.unquoted()}")
    }
  }
}

fn main() -> u8 {
  options = cli.read<Options>("referee") catch e { return cli.report(e) }

  // Ctrl-Z would stop the referee but not the programs, and the wait would go on a program's clock.
  (exit_code, received) = sockets.receive_signals([:tstp], _ => {
    sockets.until_signal([:int, :term, :hup], 5s, () => run_and_report(options))
  })

  if received is some(signal) { Signals.exit_with_signal(signal) }
  exit_code
}
