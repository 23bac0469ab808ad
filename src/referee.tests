// These tests play whole games. Those about how a game ends are in showing.tests and watch.tests.
import exec { Exec, FakeExec, FakeStreams, Script, Scripts }
import sim
import ./game { Move }
import ./helpers { board, sample, stores }
import ./outcome { Account, Dispute }
import ./stand_in {
  Plan, PlannedMove, Steps, asks, draws, hangs, prompts, reads, says, shows, waits, writes,
}

with Exec, Scripts = FakeExec.new(), Net = FakeStreams.new()

pub const limits = Limits { time: 10s, patience: 5s, stop_at_82: false }
pub const to_82 = Limits { ..limits, stop_at_82: true }

pub fn entrant(name: Str, steps: Steps) -> Entrant { quitting(name, steps + hangs) }

pub fn quitting(name: Str, steps: Steps) -> Entrant {
  sim.set_max_delay(0ms)  // These tests compare times exactly.
  Exec.register(name, Script { steps })
  Entrant { profile: Profile { ..sample(), name, command: [name] }, folder: "." }
}

// White plays its pits 1 and 3, and Black plays its pit 2 between them.
fn white(thinks: Duration) -> Entrant {
  entrant(
    "white",
    shows(0, :white)
      + waits(thinks)
      + says("I play a")
      + shows(1, :white)
      + asks()
      + shows(2, :white)
      + waits(thinks)
      + says("I play c")
      + shows(3, :white)
      + says("I win"),
  )
}

fn black(last_board: u32) -> Entrant {
  entrant(
    "black",
    waits(3s)
      + asks()
      + shows(1, :black)
      + waits(1s)
      + says("I play b")
      + shows(2, :black)
      + asks()
      + shows(last_board, :black)
      + says("You win"),
  )
}

test "moves are relayed in each program's own labels" {
  played = play(white(thinks: 5s), black(last_board: 3), [], limits)
  expect played.outcome == :agreed(:white_wins)
  expect played.moves.map(move => (move.pit, move.position))
    == [(1, board(1)), (2, board(2)), (3, board(3))]
  expect Exec.calls == [["black"], ["white", "--first"]]
  expect (Exec.stdin_of(0), Exec.stdin_of(1)) == ("9\r7\r", "8\r")
  expect (played.white.used, played.black.used) == (10s, 1s)
}

test "a program's clock adds up its moves" {
  played = play(white(thinks: 5001ms), black(last_board: 3), [], limits)
  expect played.outcome == :forfeited(:white, :time)
  expect played.moves.size == 2
}

test "a disagreement stops the game, and the screens are kept" {
  played = play(white(thinks: 1s), black(last_board: 4), [], limits)
  expect played.outcome is :disputed(Dispute { reason: :different_positions, .. })
  expect played.moves.size == 2
  expect played.black.screen.last() == "You win"
}

test "a program that never asks for a move isn't given one" {
  played = play(white(thinks: 1s), entrant("black", writes("Level? ")), [], limits)
  expect played.outcome == :disputed(Dispute {
    reason: :not_ready,
    pit: none,
    white: Account {},
    black: Account { stop: :silent },
  })

  expect Exec.stdin_of(0) == ""
}

// A program that's told "both", is given White's pit 1, and then follows `steps`.
fn after_opening(name: Str, first_board: u32, steps: Steps) -> Entrant {
  opening = asks("both") + says("") + asks("9") + waits(4s) + shows(first_board, :black) + prompts

  with_openings(entrant(name, opening + steps))
}

fn with_openings(take program: Entrant) -> Entrant {
  program.profile.openings = Openings { begin: "both\r", play: "go\r", wait: "wait\r" }
  program
}

fn second_mover() -> Entrant {
  after_opening(
    "black",
    1,
    reads("go\r") + waits(1s) + says("I play b") + shows(2, :black) + says("Draw"),
  )
}

test "an opening is typed to both programs off the clock, and then they take their sides" {
  waiter = after_opening(
    "white",
    1,
    reads("wait\r") + shows(1, :white) + asks("8") + shows(2, :white) + says("Draw"),
  )

  played = play(waiter, second_mover(), [1], limits)
  expect played.outcome == :agreed(:draw)
  expect played.moves.map(move => (move.pit, move.position)) == [(1, board(1)), (2, board(2))]
  expect (played.white.used, played.black.used) == (0s, 1s)
}

test "nothing more is typed after a disagreement in the opening" {
  played = play(after_opening("white", 5, []), second_mover(), [1, 2], limits)
  expect played.outcome is :disputed(Dispute { reason: :different_positions, pit: some(1), .. })
  expect Exec.stdin_of(each(0, 1)) == "both\r9\r"
}

type Stage = started | in_two_player_mode | after_move | given_side

// A program that's taken through an opening of White's pit 1, and does `mishap` at one stage.
fn failing_at(name: Str, stage: Stage?, mishap: Steps) -> Entrant {
  stages: List<(Text, Steps)> = [
    ("", shows(0, :black)),
    ("both\r", shows(0, :black)),
    ("9\r", shows(1, :black)),
    ("wait\r", shows(1, :white)),
  ]

  var steps = Steps()
  for index, (keys, drawn) in stages {
    if not keys.is_empty() { steps += reads(keys) }
    if stage == Stage.all[index] { break }
    steps += drawn + prompts
  }

  with_openings(quitting(name, steps + mishap))
}

test "a program that changes its board or quits while an opening is entered is found out" {
  (side, stage, quits) = (each(Side.all), each(Stage.all), each(false, true))
  if side is :black and stage is :given_side { return }  // That begins Black's own move.

  drawn = shows(5, if stage is :given_side { :white } else { :black })
  mishap: Steps = if quits { [] } else { drawn + prompts + hangs }
  entrants = Side.all.map(seated => if seated == side {
    failing_at(seated.name, stage, mishap)
  } else {
    failing_at(seated.name, none, hangs)
  })

  played = play(entrants[0], entrants[1], [1], limits)
  expect played.outcome is :disputed(found)
    and (if side is :white { found.white } else { found.black })
      == if quits {
        Account { stop: :exited }
      } else {
        Account { position: board(5), stop: :prompt }
      }

  expect played.moves.size == if stage is :given_side { 1 } else { 0 }
  expect not Exec.stdin_of(1).contains("go")
}

test "a waiting program isn't allowed to start a new game when it's given its side" {
  waiter = failing_at("white", :given_side, shows(0, :white) + prompts + hangs)
  expect play(waiter, second_mover(), [1], limits).outcome == :disputed(Dispute {
    reason: :not_ready,
    pit: none,
    white: Account { position: board(0), stop: :prompt },
    black: Account {},
  })
}

test "nothing is typed to a program that needs no keys to wait" {
  var waiter = after_opening("white", 1, reads("\r") + shows(2, :white) + says("Draw"))
  waiter.profile.openings = Openings { begin: "both\r", play: "go\r" }
  expect play(waiter, second_mover(), [1], limits).outcome == :agreed(:draw)
  expect Exec.stdin_of(0) == "both\r9\r8\r"
}

type Seconds = Int where 2 <= it <= 5
type Index = Int where 0 <= it < 8
type TimedMoves = List<(PitNumber, Seconds)> where 1 <= it.size <= 8

// `mistake` is a side, and the index of a move whose position it gets wrong.
fn play_plan(plan: Plan, mistake: (Side, Index)?, stop_at_82: Bool) -> Played {
  entrants = Side.all.map(side => {
    name = side.name
    Exec.register(name, plan.script(name, side, if mistake?.0 == side { mistake?.1 } else { none }))
    openings = Openings { play: "go {name}\r", wait: "wait {name}\r" }
    Entrant { profile: Profile { ..sample(), name, command: [name], openings }, folder: "." }
  })

  sim.set_max_delay(0ms)
  opening = plan.moves[..plan.opening_size].map(move => move.pit)
  play(entrants[0], entrants[1], opening, Limits { ..limits, stop_at_82 })
}

type Verdict = drawn | late(Side) | set_aside | stopped(store: u32)
data Expected { moves: List<Move> = [], verdict: Verdict = :drawn, used: [Duration; 2] = [0s; 2] }

fn model(plan: Plan, wrong_at: Int?, stop_at_82: Bool) -> Expected {
  var expected = Expected {}
  if plan.opening_size == 0 { expected.used[0] = stand_in.setup_time }
  for index, move in plan.moves {
    if index >= plan.opening_size { expected.used[index % 2] += move.thinks }
    if expected.used[index % 2] > 10s {
      return Expected { ..expected, verdict: :late(Side.all[index % 2]) }
    }

    if index == wrong_at {
      // The opponent thinks about its reply in the same turn that shows the disagreement.
      if index >= plan.opening_size and plan.moves.get(index + 1) is some(reply) {
        expected.used[(index + 1) % 2] += reply.thinks
      }

      return Expected { ..expected, verdict: :set_aside }
    }

    shown = plan.position_after(index)
    expected.moves.push(Move { pit: move.pit, position: shown })
    both_end_here = index == plan.moves.size - 1
    if stop_at_82 and index >= plan.opening_size and shown.white.store >= 82 and not both_end_here {
      return Expected { ..expected, verdict: :stopped(shown.white.store) }
    }
  }

  expected
}

fn expect_as_model(plan: Plan, mistake: (Side, Index)?, stop_at_82: Bool = false) {
  (played, expected) = (play_plan(plan, mistake, stop_at_82), model(plan, mistake?.1, stop_at_82))
  expect played.moves == expected.moves
  expect [played.white.used, played.black.used] == expected.used
  expect match expected.verdict {
    :drawn => played.outcome == :agreed(:draw)
    :stopped(store) => played.outcome == :reached_82(:white, store)
    :late(side) => played.outcome == :forfeited(side, :time)
    :set_aside => played.outcome is :disputed(Dispute { reason: :different_positions, .. })
  }

  expect Exec.signals.count(signal => signal is :hup) == 2
}

test "a whole game agrees with a plain model" (
  timed: TimedMoves,
  opening_size: Index,
  mistake: (Side, Index)?,
) {
  moves = timed.map(((pit, seconds)) => PlannedMove { pit, thinks: 1s * seconds })
  expect_as_model(Plan { moves, opening_size: opening_size % moves.size }, mistake)
}

test "a game that may reach 82 stones agrees with that model, with the option or without" (
  timed: TimedMoves,
  opening_size: Index,
  mistake: (Side, Index)?,
  reaches_82_at: Index,
  stop_at_82: Bool,
) {
  moves = timed.map(((pit, seconds)) => PlannedMove { pit, thinks: 1s * seconds })
  plan = Plan { moves, opening_size: opening_size % moves.size, reaches_82_at }
  expect_as_model(plan, mistake, stop_at_82)
}

test "either side may run out of time, whichever moves first after the opening" {
  moves = List.filled(8, PlannedMove { pit: 4, thinks: 5s })
  expect_as_model(Plan { moves, opening_size: each(0..4) }, none)
}

test "a game with an opening stops at 82 stones too" {
  waiter = after_opening(
    "white",
    1,
    reads("wait\r") + says("") + asks("8") + draws(stores(82, 40), :white),
  )
  mover = after_opening(
    "black",
    1,
    reads("go\r") + says("I play b") + draws(stores(82, 40), :black) + prompts,
  )
  played = play(waiter, mover, [1], to_82)
  expect (played.outcome, played.moves.size) == (:reached_82(:white, 82), 2)
}
