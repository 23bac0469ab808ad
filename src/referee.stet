// Plays one game between two programs.
import ./dialect { Dialect }
import ./game { Game, Outcome }
import ./player { Entrant, Player }
import ./position { Side }
import ./profile { Profile, Setup }

pub data Limits {
  time: Duration,      // on each program's clock
  patience: Duration,  // for a program that isn't on the clock, or whose time has run out
}

// How things stood for one program at the end.
pub data Seat { name: Text, used: Duration, screen: List<Text> }

pub data Played { moves: List<game.Move>, outcome: Outcome, white: Seat, black: Seat }

pub fn Played.seat(self, side: Side) -> read Seat {
  if side is :white { @white } else { @black }
}

type Table { state: Game, white: Player, black: Player, limits: Limits }

fn Table.player(self, side: Side) -> edit Player {
  if side is :white { @white } else { @black }
}

// If this fails, dropping the players kills their programs.
pub fn play(white: Entrant, black: Entrant, limits: Limits) -> Played {
  var table = set_up(white, black, limits)
  used = table.play_out()
  Table { state, white: white_player, black: black_player, .. } = take table
  Played {
    moves: state.moves,
    outcome: state.outcome else panic("a game is played until it has an outcome"),
    white: leave(white_player, white, used[Int(Side.white)]),
    black: leave(black_player, black, used[Int(Side.black)]),
  }
}

fn leave(take seated: Player, entrant: Entrant, used: Duration) -> Seat {
  screen = seated.screen()
  seated.stop()
  Seat { name: entrant.profile.name, used, screen }
}

fn dialect_of(source: Profile, side: Side, setup: Setup) -> Dialect {
  Dialect(source, side, setup) catch _ { panic("a profile is checked when it's loaded") }
}

fn start(entrant: Entrant, side: Side, setup: Setup) -> Player {
  player.start(entrant, dialect_of(entrant.profile, side, setup), setup)
}

fn await_ready(edit state: Game, edit seated: Player, side: Side, limits: Limits) {
  if state.outcome is none {
    state.hear_ready(side, seated.finish_turn(limits.patience, 0s).0)
  }
}

// White is started last, since its clock runs from then.
fn set_up(white: Entrant, black: Entrant, limits: Limits) -> Table {
  var state = Game(), second = start(black, :black, black.profile.as_black)
  await_ready(edit state, edit second, :black, limits)
  Table { state, white: start(white, :white, white.profile.as_white), black: second, limits }
}

// Relays moves until the game is over, and returns the time that each side used.
fn Table.play_out(edit self) -> [Duration; 2] {
  var used = [0s; 2]
  limits = @limits
  while @state.outcome is none {
    (side, relayed) = @state.awaited()
    edit seated = @player(side)
    if relayed is some(pit) { seated.type_move(side.other(), pit) }
    (heard, took) = seated.finish_turn(limits.time - used[Int(side)], limits.patience)
    used[Int(side)] += took
    @state.hear(heard)
  }

  used
}
