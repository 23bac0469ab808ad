// Plays one game between two programs.
import ./dialect { Dialect }
import ./game { Game }
import ./outcome { Outcome }
import ./player { Entrant, Player }
import ./position { PitNumber, Side }
import ./profile { Openings, Profile, Setup }
import ./turn { Turn }
import ./watch

pub data Limits {
  time: Duration,      // on each program's clock
  patience: Duration,  // for a program that isn't on the clock, or whose time has run out
  stop_at_82: Bool,
}

// How things stood for one program at the end.
pub data Seat { name: Text, used: Duration, screen: List<Text> }

pub data Played { moves: List<game.Move>, outcome: Outcome, white: Seat, black: Seat }

pub fn Played.seat(self, side: Side) -> read Seat {
  if side is :white { @white } else { @black }
}

type Table { state: Game, white: Player, black: Player, limits: Limits }

fn Table.player(self, side: Side) -> edit Player {
  if side is :white { @white } else { @black }
}

// If there's an opening, both profiles have to say how to enter one. If this fails, dropping the
// players kills their programs.
pub fn play(white: Entrant, black: Entrant, opening: [PitNumber], limits: Limits) -> Played {
  claim if succeeds {
    every move in result.moves { move.position.stones() == 162 }
  }

  // A game begins with its opening, and is set aside unless all of that was accepted.
  claim if succeeds { follows(opening, result.moves, result.outcome) }

  // With the option, no move follows the first one after the opening that leaves 82 stones.
  claim if succeeds and limits.stop_at_82 {
    is_short_of_82(result.moves, opening.size, result.moves.size - 1)
  }

  // Only then is a game won by them, after its opening, and by the side that has them at the end.
  claim if succeeds and result.outcome is :reached_82(winner, store) {
    limits.stop_at_82
      and result.moves.size > opening.size
      and game.ends_with_store(result.moves, winner, store)
  }

  // No turn that a program takes goes unjudged, and none is made up.
  claim if succeeds { all_turns_judged() }
  claim before Game.hear(_, heard) { was_just_heard(heard) }
  claim before Game.hear_ready(_, _, heard) { was_just_heard(heard) }
  claim before Game.hear_opening(_, _, first, second) {
    turns = Player.finish_turn.calls
    turns.get(turns.size - 2)?.result?.0 == first and was_just_heard(second)
  }

  var table = if opening.is_empty() {
    set_up(white, black, limits)
  } else {
    set_up_opening(white, black, opening, limits)
  }

  used = table.play_out()
  Table { state, white: white_player, black: black_player, .. } = take table
  Played {
    moves: state.moves,
    outcome: state.outcome else panic("a game is played until it has an outcome"),
    white: leave(white_player, white, used[Int(Side.white)]),
    black: leave(black_player, black, used[Int(Side.black)]),
  }
}

spec fn follows(opening: [PitNumber], moves: [game.Move], outcome: Outcome?) -> Bool {
  (moves.size >= opening.size or outcome is some(:disputed(_)))
    and every index in 0..min(opening.size, moves.size) { moves[index].pit == opening[index] }
}

spec fn is_short_of_82(moves: [game.Move], from: Size, to: Int) -> Bool {
  every index, move in moves {
    if from <= index < to { not game.has_82(move.position) }
  }
}

spec fn all_turns_judged() -> Bool {
  Player.finish_turn.calls.size
    == Game.hear.calls.size + Game.hear_ready.calls.size + 2 * Game.hear_opening.calls.size
}

spec fn was_just_heard(heard: Turn) -> Bool {
  last Player.finish_turn returned (said, _) and said == heard
}

fn leave(take seated: Player, entrant: Entrant, used: Duration) -> Seat {
  screen = seated.screen()
  seated.stop()
  Seat { name: entrant.profile.name, used, screen }
}

fn dialect_of(source: Profile, side: Side, setup: Setup) -> Dialect {
  Dialect(source, side, setup) catch _ { panic("a profile is checked when it's loaded") }
}

fn start(entrant: Entrant, side: Side, setup: Setup) -> Player {
  player.start(entrant, dialect_of(entrant.profile, side, setup), setup)
}

fn await_ready(edit state: Game, edit seated: Player, side: Side, limits: Limits) {
  if state.outcome is none {
    state.hear_ready(side, seated.finish_turn(limits.patience, 0s).0)
  }
}

// White is started last, since its clock runs from then.
fn set_up(white: Entrant, black: Entrant, limits: Limits) -> Table {
  var state = Game(limits.stop_at_82), second = start(black, :black, black.profile.as_black)
  await_ready(edit state, edit second, :black, limits)
  Table { state, white: start(white, :white, white.profile.as_white), black: second, limits }
}

fn openings_of(entrant: Entrant) -> read Openings {
  entrant.profile.openings else panic("only programs that take openings are given one")
}

// Until it's given a side, a program is read as if it played Black.
fn start_two_player_game(edit state: Game, entrant: Entrant, side: Side, limits: Limits) -> Player {
  var seated = start(entrant, :black, openings_of(entrant).setup())
  await_ready(edit state, edit seated, side, limits)
  if state.outcome is none and openings_of(entrant).begin is some(keys) {
    seated.type_command(keys)
    await_ready(edit state, edit seated, side, limits)
  }

  seated
}

fn set_up_opening(white: Entrant, black: Entrant, opening: [PitNumber], limits: Limits) -> Table {
  claim if succeeds { follows(opening, result.state.moves, result.state.outcome) }
  claim if succeeds {
    result.state.stop_at_82 == limits.stop_at_82
      and result.state.moves.size <= opening.size
      and result.state.outcome is none | some(:disputed(_))
  }

  claim if succeeds { all_turns_judged() }

  var state = Game(limits.stop_at_82)
  first = start_two_player_game(edit state, white, :white, limits)
  second = start_two_player_game(edit state, black, :black, limits)
  var table = Table { state, white: first, black: second, limits }
  for index, pit in opening {
    invariant table.state.moves.size <= index
    invariant table.state.outcome is none | some(:disputed(_))
    invariant follows(opening[..index], table.state.moves, table.state.outcome)

    table.enter_move(pit)
  }

  // The mover is given its side last, since its clock runs from then.
  mover = table.state.mover()
  for side in [mover.other(), mover] {
    table.hand_over(side, if side is :white { white } else { black })
  }

  table
}

fn Table.enter_move(edit self, pit: PitNumber) {
  if @state.outcome is not none { return }
  (mover, patience) = (@state.mover(), @limits.patience)
  @white.type_move(mover, pit)
  (white, _) = @white.finish_turn(patience, 0s)
  @black.type_move(mover, pit)
  (black, _) = @black.finish_turn(patience, 0s)
  @state.hear_opening(pit, white, black)
}

fn Table.hand_over(edit self, side: Side, entrant: Entrant) {
  if @state.outcome is not none { return }
  (openings, is_mover, patience) = (openings_of(entrant), side == @state.mover(), @limits.patience)
  edit seated = @player(side)
  seated.set_dialect(dialect_of(entrant.profile, side, openings.setup()))
  if is_mover { return seated.type_command(openings.play) }
  seated.type_command(openings.wait else return)
  (heard, _) = seated.finish_turn(patience, 0s)
  @state.hear_ready(side, heard)
}

// Relays moves until the game is over, and returns the time that each side used.
fn Table.play_out(edit self) -> [Duration; 2] {
  claim (old @state.moves).is_prefix_of(@state.moves)
  claim if old @state.outcome is not none { @state == old @state }
  claim if succeeds { all_turns_judged() }
  claim @state.stop_at_82 == old @state.stop_at_82
  claim if @state.stop_at_82 {
    is_short_of_82(@state.moves, old @state.moves.size, @state.moves.size - 1)
  }

  claim if old @state.outcome is none and @state.outcome is some(:reached_82(_, _)) {
    @state.moves.size > old @state.moves.size
  }

  var used = [0s; 2], after_82 = [0s; 2]
  limits = @limits
  while @state.outcome is none {
    invariant if @state.stop_at_82 {
      played_from = @state.moves.size - if @state.outcome is none { 0 } else { 1 }
      is_short_of_82(@state.moves, old @state.moves.size, played_from)
    }

    (side, relayed) = @state.awaited()
    watching = watch.of(@state)
    edit seated = @player(side)
    if relayed is some(pit) { seated.type_move(side.other(), pit) }
    (heard, took) = seated.finish_turn(limits.time - used[Int(side)], limits.patience, watching)
    used[Int(side)] += took
    after_82[Int(side)] = heard.time_after_82
    @state.hear(heard)
  }

  // Nobody is charged for what came after the end of the game.
  if @state.outcome is some(:reached_82(_, _)) {
    for index, extra in after_82 { used[index] -= extra }
  }

  used
}
