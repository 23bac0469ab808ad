import exec { Exec, FakeExec, FakeStreams, Script, ScriptStep, Scripts }
import sim
import ./game { Account, Dispute, Move }
import ./helpers { board, drawing, sample, short_board, shows, stores }
import ./stand_in { Plan, PlannedMove }

with Exec, Scripts = FakeExec.new(), Net = FakeStreams.new()

const limits = Limits { time: 10s, patience: 5s }

fn entrant(name: Str, steps: [ScriptStep]) -> Entrant { quitting(name, steps + [:read_to_end]) }

fn quitting(name: Str, steps: [ScriptStep]) -> Entrant {
  sim.set_max_delay(0ms)  // These tests compare times exactly.
  Exec.register(name, Script { steps })
  Entrant { profile: Profile { ..sample(), name, command: [name] }, folder: "." }
}

// White plays its pits 1 and 3, and Black plays its pit 2 between them.
fn white(thinks: Duration) -> Entrant {
  entrant("white", [
    shows(0, :white),
    :sleep(thinks),
    :stdout("I play a\r\n"),
    shows(1, :white),
    :stdout("Move? "),
    :read_until("\r"),
    shows(2, :white),
    :sleep(thinks),
    :stdout("I play c\r\n"),
    shows(3, :white),
    :stdout("I win\r\n"),
  ])
}

fn black(last_board: u32) -> Entrant {
  entrant("black", [
    :sleep(3s),
    :stdout("Move? "),
    :read_until("\r"),
    shows(1, :black),
    :sleep(1s),
    :stdout("I play b\r\n"),
    shows(2, :black),
    :stdout("Move? "),
    :read_until("\r"),
    shows(last_board, :black),
    :stdout("You win\r\n"),
  ])
}

test "moves are relayed in each program's own labels" {
  played = play(white(thinks: 5s), black(last_board: 3), [], limits)
  expect played.outcome == :agreed(:white_wins)
  expect played.moves.map(move => (move.pit, move.position))
    == [(1, board(1)), (2, board(2)), (3, board(3))]
  expect Exec.calls == [["black"], ["white", "--first"]]
  expect (Exec.stdin_of(0), Exec.stdin_of(1)) == ("9\r7\r", "8\r")
  expect (played.white.used, played.black.used) == (10s, 1s)
}

test "a program's clock adds up its moves" {
  played = play(white(thinks: 5001ms), black(last_board: 3), [], limits)
  expect played.outcome == :forfeited(:white, :time)
  expect played.moves.size == 2
}

test "a disagreement stops the game, and the screens are kept" {
  played = play(white(thinks: 1s), black(last_board: 4), [], limits)
  expect played.outcome is :disputed(game.Dispute { reason: :different_positions, .. })
  expect played.moves.size == 2
  expect played.black.screen.last() == "You win"
}

test "a program that never asks for a move isn't given one" {
  played = play(white(thinks: 1s), entrant("black", [:stdout("Level? ")]), [], limits)
  expect played.outcome == :disputed(Dispute {
    reason: :not_ready,
    pit: none,
    white: Account {},
    black: Account { stop: :silent },
  })

  expect Exec.stdin_of(0) == ""
}

// A program that's told "both", is given White's pit 1, and then follows `steps`.
fn after_opening(name: Str, first_board: u32, steps: [ScriptStep]) -> Entrant {
  opening: List<ScriptStep> = [
    :stdout("Move? "),
    :read_until("both\r"),
    :stdout("\r\nMove? "),
    :read_until("9\r"),
    :sleep(4s),
    shows(first_board, :black),
    :stdout("Move? "),
  ]

  with_openings(entrant(name, opening + steps))
}

fn with_openings(take program: Entrant) -> Entrant {
  program.profile.openings = Openings { begin: "both\r", play: "go\r", wait: "wait\r" }
  program
}

fn second_mover() -> Entrant {
  after_opening("black", 1, [
    :read_until("go\r"),
    :sleep(1s),
    :stdout("I play b\r\n"),
    shows(2, :black),
    :stdout("Draw\r\n"),
  ])
}

test "an opening is typed to both programs off the clock, and then they take their sides" {
  waiter = after_opening("white", 1, [
    :read_until("wait\r"),
    shows(1, :white),
    :stdout("Move? "),
    :read_until("8\r"),
    shows(2, :white),
    :stdout("Draw\r\n"),
  ])

  played = play(waiter, second_mover(), [1], limits)
  expect played.outcome == :agreed(:draw)
  expect played.moves.map(move => (move.pit, move.position)) == [(1, board(1)), (2, board(2))]
  expect (played.white.used, played.black.used) == (0s, 1s)
}

test "nothing more is typed after a disagreement in the opening" {
  played = play(after_opening("white", 5, []), second_mover(), [1, 2], limits)
  expect played.outcome
    is :disputed(game.Dispute { reason: :different_positions, pit: some(1), .. })
  expect Exec.stdin_of(each(0, 1)) == "both\r9\r"
}

type Stage = started | in_two_player_mode | after_move | given_side

// A program that's taken through an opening of White's pit 1, and does `mishap` at one stage.
fn failing_at(name: Str, stage: Stage?, mishap: [ScriptStep]) -> Entrant {
  stages: List<(Text, ScriptStep)> = [
    ("", shows(0, :black)),
    ("both\r", shows(0, :black)),
    ("9\r", shows(1, :black)),
    ("wait\r", shows(1, :white)),
  ]

  var steps = List<ScriptStep>()
  for index, (keys, drawn) in stages {
    if not keys.is_empty() { steps.push(:read_until(keys)) }
    if stage == Stage.all[index] { break }
    steps += [drawn, :stdout("Move? ")]
  }

  with_openings(quitting(name, steps + mishap))
}

test "a program that changes its board or quits while an opening is entered is found out" {
  (side, stage, quits) = (each(Side.all), each(Stage.all), each(false, true))
  if side is :black and stage is :given_side { return }  // That begins Black's own move.

  drawn = shows(5, if stage is :given_side { :white } else { :black })
  mishap: List<ScriptStep> = if quits { [] } else { [drawn, :stdout("Move? "), :read_to_end] }
  entrants = Side.all.map(seated => if seated == side {
    failing_at(seated.name, stage, mishap)
  } else {
    failing_at(seated.name, none, [:read_to_end])
  })

  played = play(entrants[0], entrants[1], [1], limits)
  expect played.outcome is :disputed(found)
    and (if side is :white { found.white } else { found.black })
      == if quits {
        Account { stop: :exited }
      } else {
        Account { position: board(5), stop: :prompt }
      }

  expect played.moves.size == if stage is :given_side { 1 } else { 0 }
  expect not Exec.stdin_of(1).contains("go")
}

test "a waiting program isn't allowed to start a new game when it's given its side" {
  waiter = failing_at("white", :given_side, [shows(0, :white), :stdout("Move? "), :read_to_end])
  expect play(waiter, second_mover(), [1], limits).outcome == :disputed(Dispute {
    reason: :not_ready,
    pit: none,
    white: Account { position: board(0), stop: :prompt },
    black: Account {},
  })
}

test "nothing is typed to a program that needs no keys to wait" {
  var waiter = after_opening("white", 1, [:read_until("\r"), shows(2, :white), :stdout("Draw\r\n")])
  waiter.profile.openings = Openings { begin: "both\r", play: "go\r" }
  expect play(waiter, second_mover(), [1], limits).outcome == :agreed(:draw)
  expect Exec.stdin_of(0) == "both\r9\r8\r"
}

// After the last move, a program draws a board for each of `is_short`. It gives its result after
// some of its boards or none, and at the end it may begin a new game, in which it loses a stone.
data Finale { is_short: Shortages, before_result: Index, plays_again: Bool }
type Shortages = List<Bool> where it.size <= 6

fn Finale.boards(self) -> List<position.Position> {
  var boards: List<position.Position> = [board(1)]
  for index, is_short in @is_short {
    boards.push(if is_short { short_board(u32(index + 2)) } else { board(u32(index + 2)) })
  }

  boards
}

fn Finale.steps(self, side: Side) -> List<ScriptStep> {
  var output = @boards().map(shown => drawing(shown, side))
  output.insert(min(@before_result, output.size), "Draw\r\n")
  if @plays_again {
    output += [drawing(board(0), side), drawing(short_board(9), side)]
  }

  output.flat_map(text => [ScriptStep.stdout(text), :sleep(50ms)])
}

test "a result stands just if the last board adds up, however a program ends its game" (
  finale: Finale,
  side: Side,
) {
  plain = Finale { is_short: [], before_result: 1, plays_again: false }
  (ours, theirs) = if side is :white { (finale, plain) } else { (plain, finale) }
  played = play(
    entrant("white", [shows(0, :white), :stdout("I play a\r\n")] + ours.steps(:white)),
    entrant("black", [ScriptStep.stdout("Move? "), :read_until("\r")] + theirs.steps(:black)),
    [],
    limits,
  )

  expect played.outcome
    == if finale.is_short.last() == true {
      :disputed(Dispute {
        reason: :wrong_total,
        pit: 1,
        white: Account { position: ours.boards().last(), stop: :ended(:draw) },
        black: Account { position: theirs.boards().last(), stop: :ended(:draw) },
      })
    } else {
      :agreed(:draw)
    }
}

type Seconds = Int where 2 <= it <= 5
type Index = Int where 0 <= it < 8
type TimedMoves = List<(PitNumber, Seconds)> where 1 <= it.size <= 8

// `mistake` is a side, and the index of a move whose position it gets wrong.
fn play_plan(plan: Plan, mistake: (Side, Index)?, stop_at_82: Bool) -> Played {
  entrants = Side.all.map(side => {
    name = side.name
    Exec.register(name, plan.script(name, side, if mistake?.0 == side { mistake?.1 } else { none }))
    openings = Openings { play: "go {name}\r", wait: "wait {name}\r" }
    Entrant { profile: Profile { ..sample(), name, command: [name], openings }, folder: "." }
  })

  sim.set_max_delay(0ms)
  opening = plan.moves[..plan.opening_size].map(move => move.pit)
  play(entrants[0], entrants[1], opening, Limits { ..limits, stop_at_82 })
}

type Verdict = drawn | late(Side) | set_aside | stopped(store: u32)
data Expected { moves: List<Move> = [], verdict: Verdict = :drawn, used: [Duration; 2] = [0s; 2] }

fn model(plan: Plan, wrong_at: Int?, stop_at_82: Bool) -> Expected {
  var expected = Expected {}
  if plan.opening_size == 0 { expected.used[0] = stand_in.setup_time }
  for index, move in plan.moves {
    if index >= plan.opening_size { expected.used[index % 2] += move.thinks }
    if expected.used[index % 2] > 10s {
      return Expected { ..expected, verdict: :late(Side.all[index % 2]) }
    }

    if index == wrong_at {
      // The opponent thinks about its reply in the same turn that shows the disagreement.
      if index >= plan.opening_size and plan.moves.get(index + 1) is some(reply) {
        expected.used[(index + 1) % 2] += reply.thinks
      }

      return Expected { ..expected, verdict: :set_aside }
    }

    shown = plan.position_after(index)
    expected.moves.push(Move { pit: move.pit, position: shown })
    both_end_here = index == plan.moves.size - 1
    if stop_at_82 and index >= plan.opening_size and shown.white.store >= 82 and not both_end_here {
      return Expected { ..expected, verdict: :stopped(shown.white.store) }
    }
  }

  expected
}

fn expect_as_model(plan: Plan, mistake: (Side, Index)?, stop_at_82: Bool = false) {
  (played, expected) = (play_plan(plan, mistake, stop_at_82), model(plan, mistake?.1, stop_at_82))
  expect played.moves == expected.moves
  expect [played.white.used, played.black.used] == expected.used
  expect match expected.verdict {
    :drawn => played.outcome == :agreed(:draw)
    :stopped(store) => played.outcome == :reached_82(:white, store)
    :late(side) => played.outcome == :forfeited(side, :time)
    :set_aside => played.outcome is :disputed(Dispute { reason: :different_positions, .. })
  }

  expect Exec.signals.count(signal => signal is :hup) == 2
}

test "a whole game agrees with a plain model" (
  timed: TimedMoves,
  opening_size: Index,
  mistake: (Side, Index)?,
) {
  moves = timed.map(((pit, seconds)) => PlannedMove { pit, thinks: 1s * seconds })
  expect_as_model(Plan { moves, opening_size: opening_size % moves.size }, mistake)
}

test "a game that may reach 82 stones agrees with that model, with the option or without" (
  timed: TimedMoves,
  opening_size: Index,
  mistake: (Side, Index)?,
  reaches_82_at: Index,
  stop_at_82: Bool,
) {
  moves = timed.map(((pit, seconds)) => PlannedMove { pit, thinks: 1s * seconds })
  plan = Plan { moves, opening_size: opening_size % moves.size, reaches_82_at }
  expect_as_model(plan, mistake, stop_at_82)
}

test "either side may run out of time, whichever moves first after the opening" {
  moves = List.filled(8, PlannedMove { pit: 4, thinks: 5s })
  expect_as_model(Plan { moves, opening_size: each(0..4) }, none)
}

const to_82 = Limits { ..limits, stop_at_82: true }

fn shows_82(computer: Side) -> ScriptStep { :stdout(drawing(stores(82, 40), computer)) }

// White reaches 82 stones with its first move, after two seconds.
fn reaching_82(then: [ScriptStep]) -> Entrant {
  entrant("white", [shows(0, :white), :sleep(2s), :stdout("I play a\r\n"), shows_82(:white)] + then)
}

// Black takes a second to show that move.
fn seeing_82(then: [ScriptStep]) -> Entrant {
  entrant(
    "black",
    [ScriptStep.stdout("Move? "), :read_until("\r"), :sleep(1s), shows_82(:black)] + then,
  )
}

test "nobody is charged for the time after a game has stopped at 82 stones" {
  mover = reaching_82([:sleep(3s), :stdout(each("Move? ", "I win\r\n", "I resign\r\n"))])
  opponent = seeing_82([
    :sleep(each(4s, 12s, 1h)),
    :stdout("I play b\r\n"),
    shows(2, :black),
    :stdout("Move? "),
  ])
  played = play(mover, opponent, [], to_82)
  expect (played.outcome, played.moves.size) == (:reached_82(:white, 82), 1)
  expect (played.white.used, played.black.used) == (2s, 1s)
  expect Exec.stdin_of(1) == ""
}

test "the opponent's reply isn't waited for if the mover hasn't ended the game" {
  began = Clock.monotonic()
  played = play(reaching_82([:stdout("Move? ")]), seeing_82([]), [], to_82)
  expect played.outcome == :reached_82(:white, 82)
  expect Clock.monotonic() - began < 4s
}

test "programs that are slow to announce their results at 82 are heard out, on their clocks" {
  mover = reaching_82([:sleep(7s), :stdout("I win\r\n")])
  opponent = seeing_82([:sleep(each(7s, 12s)), :stdout(each("You win\r\n", "Draw\r\n"))])
  expect play(mover, opponent, [], to_82) == play(mover, opponent, [], limits)
}

test "an opponent that shows 82 stones in another position is heard out" {
  mover = reaching_82([:stdout(drawing(stores(84, 40), :white)), :stdout("Move? ")])
  opponent = seeing_82([:sleep(1s), :stdout("I play b\r\nMove? ")])
  expect play(mover, opponent, [], to_82) == play(mover, opponent, [], limits)
}

test "a game with an opening stops at 82 stones too" {
  waiter = after_opening("white", 1, [
    :read_until("wait\r"),
    :stdout("\r\nMove? "),
    :read_until("8\r"),
    shows_82(:white),
  ])
  mover = after_opening("black", 1, [
    :read_until("go\r"),
    :stdout("I play b\r\n"),
    shows_82(:black),
    :stdout("Move? "),
  ])
  played = play(waiter, mover, [1], to_82)
  expect (played.outcome, played.moves.size) == (:reached_82(:white, 82), 2)
}

test "a mover that shows 82 stones in time wins, though it then hangs or finishes late" {
  chatter: List<ScriptStep> = [:stdout("Thinking\r\n"), :sleep(1s)]
  then: List<ScriptStep> = each([], List.filled(20, chatter).flat_map(steps => steps), [
    :sleep(3s),
    :stdout(each("Move? ", "I win\r\n", "I resign\r\n")),
  ])

  played = play(reaching_82(then), seeing_82([]), [], Limits { ..to_82, time: 2s })
  expect played.outcome == :reached_82(:white, 82)
  expect (played.white.used, played.black.used) == (2s, 1s)
}

test "82 stones are seen in time on a board that's drawn in place, or whose line never ends" {
  output = "I play a\r\n{drawing(stores(82, 40), :white)}"
  var mover = entrant("white", [:sleep(2s), :stdout(each(output, Text(output.trim_end())))])
  if each(true, false) { mover.profile.drawn = ["Thinking"] }
  played = play(mover, seeing_82([]), [], to_82)
  expect (played.outcome, played.white.used) == (:reached_82(:white, 82), 2s)
}

test "a move to 82 stones that's named or drawn late is judged as usual" {
  (named, drawn) = (ScriptStep.stdout("I play a\r\n"), shows_82(:white))
  (early, late): (List<ScriptStep>, List<ScriptStep>) = each(
    ([], [named, drawn]),
    ([named], [drawn]),
    ([drawn], [named]),
    ([:stdout("I play b\r\n"), drawn], [named]),
    ([named, :stdout(drawing(stores(81, 40), :white))], [drawn]),
  )

  finish = ScriptStep.stdout(each("Move? ", "I win\r\n", "Thinking"))
  mover = entrant("white", [shows(0, :white)] + early + [:sleep(10001ms)] + late + [finish])
  played = play(mover, seeing_82([]), [], to_82)
  expect played.moves.is_empty() and played == play(mover, seeing_82([]), [], limits)
}

test "if both programs end the game at 82, a mover that announces late loses as usual" {
  mover = reaching_82([:sleep(9s), :stdout("I win\r\n")])
  played = play(mover, seeing_82([:stdout("You win\r\n")]), [], each(to_82, limits))
  expect (played.outcome, played.moves.size) == (:forfeited(:white, :time), 0)
}
