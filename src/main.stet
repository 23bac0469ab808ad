// The command line. Exits with 1 if a check fails, with 2 for bad input or a program that can't be
// started, and with 3 if results can't be written.
import cli
import exec
import io
import sockets
import system
import ./inputs { BadInput }
import ./ledger { Choice, Terms }
import ./player { CannotStart, Interrupted }
import ./record
import ./referee { Limits }
import ./results { Refusal, Results }
import ./schedule { Opening }
import ./tournament { GameCount, Session }

// No record is ever changed, moved or removed, and nor is any other file but these two.
claim before io.Folder.save(_, name, _, _, _) {
  name == "standings.txt" or name == "tournament.json"
}

claim never uses files except [
  files.read,
  io.Folder.open_or_create,
  io.Folder.open_to_edit,
  io.Folder.lock,
  io.Folder.make_folders,
  io.Folder.save_new,
  io.Folder.save,
  io.Folder.sync,
  exec.start,
]

// Makes console togyzkumalak programs play each other.
data Options {
  time: Positive?,      // each program's time for a whole game, in play and check (300s by default)
  patience: Positive?,  // how long to wait for a program that's off the clock (10s, or as in play)
  command: Command,
}

const default_time = 5m
const default_patience = 10s

type Positive = Duration where it > 0s, "has to be above 0"

type Command =
  | play(profiles: Profiles, Play)    // play a tournament
  | resume(folder: cli.File, Resume)  // play a tournament's unplayed games
  | replay(folder: cli.File, Replay)  // play the games that are set aside once more
  | check(profile: cli.File)          // try a profile, by playing its program against itself

type Profiles = List<cli.File> where it.size >= 2, "needs at least two programs"

data Play {
  out: cli.File,        // a new or empty folder for the results
  openings: cli.File?,  // a file with one opening on each line
  games: GameCount?,    // stop after this many games
  stop_at_82: Bool,     // end a game once a store has 82 stones
}

data Resume {
  games: GameCount?,  // stop after this many games
}

data Replay {
  program: Text?,     // take only this program's games
  games: GameCount?,  // stop after this many games
}

Options is cli.Cli { command as "COMMAND" }
Play is cli.Cli { out as "--out FOLDER", games as "--games N" }
Resume is cli.Cli { games as "--games N" }
Replay is cli.Cli { program as "--program NAME", games as "--games N" }

fn refuse(folder: cli.File, reason: Refusal) -> BadInput {
  problem: Text = match reason {
    :not_empty => "isn't empty"
    :in_use => "is in use by another run"
    :no_tournament => "has no tournament to go on with"
    :damaged(detail) => "is damaged: {detail}"
  }

  BadInput { message: "{folder.text()} {problem}" }
}

fn run_session(session: Session, take saved: Results) {
  session.run(edit saved, line => io.write_stdout("{line}\n"))
  io.write_stdout("\n{saved.ledger.table()}")
}

fn play(profiles: [cli.File], chosen: Play, time: Duration, patience: Duration) {
  entrants = profiles.map(file => inputs.entrant_from_argument(file))
  var openings: List<Opening> = [[]]
  if chosen.openings is some(file) { openings = inputs.load_openings(file) }
  inputs.check_entrants(entrants, openings)
  programs = List.filled_by(profiles.size, at => inputs.program_of(profiles[at], entrants[at]))
  terms = Terms { programs, openings, time, patience, stop_at_82: chosen.stop_at_82 }
  saved = results.create(chosen.out.path(), terms) catch Refusal(reason) {
    fail refuse(chosen.out, reason)
  }

  run_session(Session { entrants, patience, choice: :unplayed, max_games: chosen.games }, saved)
}

fn go_on(
  folder: cli.File,
  options: Options,
  max_games: GameCount?,
  choose: fn(Terms) -> Choice fails BadInput,
) {
  if options.time is not none {
    fail BadInput { message: "--time can't be changed once a tournament has begun" }
  }

  saved = open_results(folder)
  terms = saved.ledger.terms
  choice = choose(terms)
  entrants = terms.programs.map(program => inputs.entrant_from_ledger(program))
  inputs.check_entrants(entrants, terms.openings)
  patience = options.patience else terms.patience
  run_session(Session { entrants, patience, choice, max_games }, saved)
}

fn find_program(terms: Terms, name: Str) -> Size {
  names = terms.names()
  names.find(name) else fail BadInput {
    message: "the tournament has no program named {name}, only {names.join(", ")}",
  }
}

fn open_results(folder: cli.File) -> Results {
  results.open(folder.path()) catch e {
    match e {
      Refusal(reason) => fail refuse(folder, reason)
      io.Error { reason: :canceled, .. } => fail Interrupted {}
      io.Error(failure) => fail BadInput { message: "can't read the results: {failure.unquoted()}" }
    }
  }
}

// These moves are legal, and try the labels of both sides.
const trial_opening: Opening = [1, 1, 2]

fn check(file: cli.File, time: Duration, patience: Duration) -> u8 {
  limits = Limits { time, patience, stop_at_82: false }
  entrant = inputs.entrant_from_argument(file)
  var openings: List<Opening> = [[]]
  if entrant.profile.openings is not none { openings.push(trial_opening) }
  var exit_code: u8 = 0
  for opening in openings {
    played = referee.play(entrant, entrant, opening, limits)
    title = if opening.is_empty() { "From the start" } else { "\nAfter an opening" }
    io.write_stdout("{title}\n{record.write(played)}")
    match played.outcome {
      :agreed(_) => {}
      :reached_82(_, _) => panic("a check plays each game to its end")
      // A good profile's program may resign, but a wrong `resigns` pattern looks the same.
      :forfeited(_, :resignation) => exit_code = 1
      :forfeited(_, :time | :crash) | :disputed(_) => return 1
    }
  }

  exit_code
}

fn run(options: Options) -> u8 {
  (time, patience) = (options.time else default_time, options.patience else default_patience)
  match options.command {
    :play(profiles, chosen) => {
      play(profiles, chosen, time, patience)
      0
    }
    :resume(folder, chosen) => {
      go_on(folder, options, chosen.games, _ => :unplayed)
      0
    }
    :replay(folder, Replay { program, games }) => {
      go_on(
        folder,
        options,
        games,
        terms => :set_aside(program.map(name => find_program(terms, name))),
      )
      0
    }
    :check(file) => check(file, time, patience)
  }
}

fn report(exit_code: u8, message: Str) -> u8 {
  io.report(exit_code, "referee: {system.unquoted_line(message)}")
}

fn run_and_report(options: Options) -> u8 {
  run(options) catch e {
    match e {
      BadInput(bad) => report(2, bad.message)
      CannotStart(failure) => report(2, "can't start {failure.name}: {failure.reason}")
      Interrupted(_) | io.Error { reason: :canceled, .. } => report(1, "interrupted")
      io.Error(failure) => report(3, "can't write the results: {failure.unquoted()}")
    }
  }
}

fn main() -> u8 {
  options = cli.read<Options>("referee") catch e { return cli.report(e) }

  // Ctrl-Z would stop the referee but not the programs, and the wait would go on a program's clock.
  (exit_code, received) = sockets.receive_signals([:tstp], _ => {
    sockets.until_signal([:int, :term, :hup], 5s, () => run_and_report(options))
  })

  if received is some(signal) { Signals.exit_with_signal(signal) }
  exit_code
}
