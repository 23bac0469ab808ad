import exec { Exec, FakeExec, FakeStreams, Script, Scripts }
import sim
import ./game { Move }
import ./helpers { board, drawing, sample, short_board, stores }
import ./outcome { Account, Dispute }
import ./position { Position }
import ./stand_in {
  Ending, Farewell, Plan, PlannedMove, Steps, Wipe, asks, draws, hangs, prompts, reads, redraws,
  says, shows, waits, writes,
}
import ./vt100 { at, erase_rest, on_row }

with Exec, Scripts = FakeExec.new(), Net = FakeStreams.new()

const limits = Limits { time: 10s, patience: 5s, stop_at_82: false }

fn entrant(name: Str, steps: Steps) -> Entrant { quitting(name, steps + hangs) }

fn quitting(name: Str, steps: Steps) -> Entrant {
  sim.set_max_delay(0ms)  // These tests compare times exactly.
  Exec.register(name, Script { steps })
  Entrant { profile: Profile { ..sample(), name, command: [name] }, folder: "." }
}

// White plays its pits 1 and 3, and Black plays its pit 2 between them.
fn white(thinks: Duration) -> Entrant {
  entrant(
    "white",
    shows(0, :white)
      + waits(thinks)
      + says("I play a")
      + shows(1, :white)
      + asks()
      + shows(2, :white)
      + waits(thinks)
      + says("I play c")
      + shows(3, :white)
      + says("I win"),
  )
}

fn black(last_board: u32) -> Entrant {
  entrant(
    "black",
    waits(3s)
      + asks()
      + shows(1, :black)
      + waits(1s)
      + says("I play b")
      + shows(2, :black)
      + asks()
      + shows(last_board, :black)
      + says("You win"),
  )
}

test "moves are relayed in each program's own labels" {
  played = play(white(thinks: 5s), black(last_board: 3), [], limits)
  expect played.outcome == :agreed(:white_wins)
  expect played.moves.map(move => (move.pit, move.position))
    == [(1, board(1)), (2, board(2)), (3, board(3))]
  expect Exec.calls == [["black"], ["white", "--first"]]
  expect (Exec.stdin_of(0), Exec.stdin_of(1)) == ("9\r7\r", "8\r")
  expect (played.white.used, played.black.used) == (10s, 1s)
}

test "a program's clock adds up its moves" {
  played = play(white(thinks: 5001ms), black(last_board: 3), [], limits)
  expect played.outcome == :forfeited(:white, :time)
  expect played.moves.size == 2
}

test "a disagreement stops the game, and the screens are kept" {
  played = play(white(thinks: 1s), black(last_board: 4), [], limits)
  expect played.outcome is :disputed(Dispute { reason: :different_positions, .. })
  expect played.moves.size == 2
  expect played.black.screen.last() == "You win"
}

test "a program that never asks for a move isn't given one" {
  played = play(white(thinks: 1s), entrant("black", writes("Level? ")), [], limits)
  expect played.outcome == :disputed(Dispute {
    reason: :not_ready,
    pit: none,
    white: Account {},
    black: Account { stop: :silent },
  })

  expect Exec.stdin_of(0) == ""
}

// A program that's told "both", is given White's pit 1, and then follows `steps`.
fn after_opening(name: Str, first_board: u32, steps: Steps) -> Entrant {
  opening = asks("both") + says("") + asks("9") + waits(4s) + shows(first_board, :black) + prompts

  with_openings(entrant(name, opening + steps))
}

fn with_openings(take program: Entrant) -> Entrant {
  program.profile.openings = Openings { begin: "both\r", play: "go\r", wait: "wait\r" }
  program
}

fn second_mover() -> Entrant {
  after_opening(
    "black",
    1,
    reads("go\r") + waits(1s) + says("I play b") + shows(2, :black) + says("Draw"),
  )
}

test "an opening is typed to both programs off the clock, and then they take their sides" {
  waiter = after_opening(
    "white",
    1,
    reads("wait\r") + shows(1, :white) + asks("8") + shows(2, :white) + says("Draw"),
  )

  played = play(waiter, second_mover(), [1], limits)
  expect played.outcome == :agreed(:draw)
  expect played.moves.map(move => (move.pit, move.position)) == [(1, board(1)), (2, board(2))]
  expect (played.white.used, played.black.used) == (0s, 1s)
}

test "nothing more is typed after a disagreement in the opening" {
  played = play(after_opening("white", 5, []), second_mover(), [1, 2], limits)
  expect played.outcome is :disputed(Dispute { reason: :different_positions, pit: some(1), .. })
  expect Exec.stdin_of(each(0, 1)) == "both\r9\r"
}

type Stage = started | in_two_player_mode | after_move | given_side

// A program that's taken through an opening of White's pit 1, and does `mishap` at one stage.
fn failing_at(name: Str, stage: Stage?, mishap: Steps) -> Entrant {
  stages: List<(Text, Steps)> = [
    ("", shows(0, :black)),
    ("both\r", shows(0, :black)),
    ("9\r", shows(1, :black)),
    ("wait\r", shows(1, :white)),
  ]

  var steps = Steps()
  for index, (keys, drawn) in stages {
    if not keys.is_empty() { steps += reads(keys) }
    if stage == Stage.all[index] { break }
    steps += drawn + prompts
  }

  with_openings(quitting(name, steps + mishap))
}

test "a program that changes its board or quits while an opening is entered is found out" {
  (side, stage, quits) = (each(Side.all), each(Stage.all), each(false, true))
  if side is :black and stage is :given_side { return }  // That begins Black's own move.

  drawn = shows(5, if stage is :given_side { :white } else { :black })
  mishap: Steps = if quits { [] } else { drawn + prompts + hangs }
  entrants = Side.all.map(seated => if seated == side {
    failing_at(seated.name, stage, mishap)
  } else {
    failing_at(seated.name, none, hangs)
  })

  played = play(entrants[0], entrants[1], [1], limits)
  expect played.outcome is :disputed(found)
    and (if side is :white { found.white } else { found.black })
      == if quits {
        Account { stop: :exited }
      } else {
        Account { position: board(5), stop: :prompt }
      }

  expect played.moves.size == if stage is :given_side { 1 } else { 0 }
  expect not Exec.stdin_of(1).contains("go")
}

test "a waiting program isn't allowed to start a new game when it's given its side" {
  waiter = failing_at("white", :given_side, shows(0, :white) + prompts + hangs)
  expect play(waiter, second_mover(), [1], limits).outcome == :disputed(Dispute {
    reason: :not_ready,
    pit: none,
    white: Account { position: board(0), stop: :prompt },
    black: Account {},
  })
}

test "nothing is typed to a program that needs no keys to wait" {
  var waiter = after_opening("white", 1, reads("\r") + shows(2, :white) + says("Draw"))
  waiter.profile.openings = Openings { begin: "both\r", play: "go\r" }
  expect play(waiter, second_mover(), [1], limits).outcome == :agreed(:draw)
  expect Exec.stdin_of(0) == "both\r9\r8\r"
}

type Shortages = List<Bool> where it.size <= 6

// After the game's only move, one program draws a board for each of `is_short`. It gives its result
// after some of its boards or none, and it may then begin a new game, in which it loses a stone.
test "a result stands just if the last board adds up, however a program ends its game" (
  is_short: Shortages,
  before_result: Index,
  plays_again: Bool,
  side: Side,
) {
  plain = Ending { boards: [board(1)], result: (1, "Draw"), pause: 50ms, farewell: :hangs }
  var varied = plain
  for index, lacks_stone in is_short {
    varied.boards.push(
      if lacks_stone { short_board(u32(index + 2)) } else { board(u32(index + 2)) }
    )
  }

  last = varied.boards.last()
  varied.result = (min(before_result, varied.boards.size), "Draw")
  if plays_again { varied.boards += [board(0), short_board(9)] }
  (ours, theirs) = if side is :white { (varied, plain) } else { (plain, varied) }
  played = play(
    entrant("white", shows(0, :white) + says("I play a") + ours.steps(:white)),
    entrant("black", asks() + theirs.steps(:black)),
    [],
    limits,
  )

  accounts = Side.all.map(seated => Account {
    position: if seated == side { last } else { board(1) },
    stop: :ended(:draw),
  })

  expect played.outcome
    == if is_short.last() == true {
      :disputed(Dispute { reason: :wrong_total, pit: 1, white: accounts[0], black: accounts[1] })
    } else {
      :agreed(:draw)
    }
}

type Seconds = Int where 2 <= it <= 5
type Index = Int where 0 <= it < 8
type TimedMoves = List<(PitNumber, Seconds)> where 1 <= it.size <= 8

// `mistake` is a side, and the index of a move whose position it gets wrong.
fn play_plan(plan: Plan, mistake: (Side, Index)?, stop_at_82: Bool) -> Played {
  entrants = Side.all.map(side => {
    name = side.name
    Exec.register(name, plan.script(name, side, if mistake?.0 == side { mistake?.1 } else { none }))
    openings = Openings { play: "go {name}\r", wait: "wait {name}\r" }
    Entrant { profile: Profile { ..sample(), name, command: [name], openings }, folder: "." }
  })

  sim.set_max_delay(0ms)
  opening = plan.moves[..plan.opening_size].map(move => move.pit)
  play(entrants[0], entrants[1], opening, Limits { ..limits, stop_at_82 })
}

type Verdict = drawn | late(Side) | set_aside | stopped(store: u32)
data Expected { moves: List<Move> = [], verdict: Verdict = :drawn, used: [Duration; 2] = [0s; 2] }

fn model(plan: Plan, wrong_at: Int?, stop_at_82: Bool) -> Expected {
  var expected = Expected {}
  if plan.opening_size == 0 { expected.used[0] = stand_in.setup_time }
  for index, move in plan.moves {
    if index >= plan.opening_size { expected.used[index % 2] += move.thinks }
    if expected.used[index % 2] > 10s {
      return Expected { ..expected, verdict: :late(Side.all[index % 2]) }
    }

    if index == wrong_at {
      // The opponent thinks about its reply in the same turn that shows the disagreement.
      if index >= plan.opening_size and plan.moves.get(index + 1) is some(reply) {
        expected.used[(index + 1) % 2] += reply.thinks
      }

      return Expected { ..expected, verdict: :set_aside }
    }

    shown = plan.position_after(index)
    expected.moves.push(Move { pit: move.pit, position: shown })
    both_end_here = index == plan.moves.size - 1
    if stop_at_82 and index >= plan.opening_size and shown.white.store >= 82 and not both_end_here {
      return Expected { ..expected, verdict: :stopped(shown.white.store) }
    }
  }

  expected
}

fn expect_as_model(plan: Plan, mistake: (Side, Index)?, stop_at_82: Bool = false) {
  (played, expected) = (play_plan(plan, mistake, stop_at_82), model(plan, mistake?.1, stop_at_82))
  expect played.moves == expected.moves
  expect [played.white.used, played.black.used] == expected.used
  expect match expected.verdict {
    :drawn => played.outcome == :agreed(:draw)
    :stopped(store) => played.outcome == :reached_82(:white, store)
    :late(side) => played.outcome == :forfeited(side, :time)
    :set_aside => played.outcome is :disputed(Dispute { reason: :different_positions, .. })
  }

  expect Exec.signals.count(signal => signal is :hup) == 2
}

test "a whole game agrees with a plain model" (
  timed: TimedMoves,
  opening_size: Index,
  mistake: (Side, Index)?,
) {
  moves = timed.map(((pit, seconds)) => PlannedMove { pit, thinks: 1s * seconds })
  expect_as_model(Plan { moves, opening_size: opening_size % moves.size }, mistake)
}

test "a game that may reach 82 stones agrees with that model, with the option or without" (
  timed: TimedMoves,
  opening_size: Index,
  mistake: (Side, Index)?,
  reaches_82_at: Index,
  stop_at_82: Bool,
) {
  moves = timed.map(((pit, seconds)) => PlannedMove { pit, thinks: 1s * seconds })
  plan = Plan { moves, opening_size: opening_size % moves.size, reaches_82_at }
  expect_as_model(plan, mistake, stop_at_82)
}

test "either side may run out of time, whichever moves first after the opening" {
  moves = List.filled(8, PlannedMove { pit: 4, thinks: 5s })
  expect_as_model(Plan { moves, opening_size: each(0..4) }, none)
}

const to_82 = Limits { ..limits, stop_at_82: true }

fn shows_82(computer: Side) -> Steps { draws(stores(82, 40), computer) }

// White reaches 82 stones with its first move, after two seconds.
fn reaching_82(then: Steps) -> Entrant {
  entrant("white", shows(0, :white) + waits(2s) + says("I play a") + shows_82(:white) + then)
}

// Black takes a second to show that move.
fn seeing_82(then: Steps) -> Entrant {
  entrant("black", asks() + waits(1s) + shows_82(:black) + then)
}

test "nobody is charged for the time after a game has stopped at 82 stones" {
  mover = reaching_82(waits(3s) + each(prompts, says("I win"), says("I resign")))
  opponent = seeing_82(waits(each(4s, 12s, 1h)) + says("I play b") + shows(2, :black) + prompts)
  played = play(mover, opponent, [], to_82)
  expect (played.outcome, played.moves.size) == (:reached_82(:white, 82), 1)
  expect (played.white.used, played.black.used) == (2s, 1s)
  expect Exec.stdin_of(1) == ""
}

test "the opponent's reply isn't waited for if the mover hasn't ended the game" {
  began = Clock.monotonic()
  played = play(reaching_82(prompts), seeing_82([]), [], to_82)
  expect played.outcome == :reached_82(:white, 82)
  expect Clock.monotonic() - began < 4s
}

test "programs that are slow to announce their results at 82 are heard out, on their clocks" {
  mover = reaching_82(waits(7s) + says("I win"))
  opponent = seeing_82(waits(each(7s, 12s)) + says(each("You win", "Draw")))
  expect play(mover, opponent, [], to_82) == play(mover, opponent, [], limits)
}

test "an opponent that shows 82 stones in another position is heard out" {
  mover = reaching_82(draws(stores(84, 40), :white) + prompts)
  opponent = seeing_82(waits(1s) + says("I play b") + prompts)
  expect play(mover, opponent, [], to_82) == play(mover, opponent, [], limits)
}

test "a game with an opening stops at 82 stones too" {
  waiter = after_opening("white", 1, reads("wait\r") + says("") + asks("8") + shows_82(:white))
  mover = after_opening("black", 1, reads("go\r") + says("I play b") + shows_82(:black) + prompts)
  played = play(waiter, mover, [1], to_82)
  expect (played.outcome, played.moves.size) == (:reached_82(:white, 82), 2)
}

test "a mover that shows 82 stones in time wins, though it then hangs or finishes late" {
  chatter = says("Thinking") + waits(1s)
  then: Steps = each(
    [],
    List.filled(20, chatter).flat_map(steps => steps),
    waits(3s) + each(prompts, says("I win"), says("I resign")),
  )

  played = play(reaching_82(then), seeing_82([]), [], Limits { ..to_82, time: 2s })
  expect played.outcome == :reached_82(:white, 82)
  expect (played.white.used, played.black.used) == (2s, 1s)
}

test "82 stones are seen in time on a board that's drawn in place, or whose line never ends" {
  output = "I play a\r\n{drawing(stores(82, 40), :white)}"
  var mover = entrant("white", waits(2s) + writes(each(output, Text(output.trim_end()))))
  if each(true, false) { mover.profile.drawn = ["Thinking"] }
  played = play(mover, seeing_82([]), [], to_82)
  expect (played.outcome, played.white.used) == (:reached_82(:white, 82), 2s)
}

test "a move to 82 stones that's named or drawn late is judged as usual" {
  (named, drawn) = (says("I play a"), shows_82(:white))
  (early, late): (Steps, Steps) = each(
    ([], named + drawn),
    (named, drawn),
    (drawn, named),
    (says("I play b") + drawn, named),
    (named + draws(stores(81, 40), :white), drawn),
  )

  finish = each(prompts, says("I win"), writes("Thinking"))
  mover = entrant("white", shows(0, :white) + early + waits(10001ms) + late + finish)
  played = play(mover, seeing_82([]), [], to_82)
  expect played.moves.is_empty() and played == play(mover, seeing_82([]), [], limits)
}

test "if both programs end the game at 82, a mover that announces late loses as usual" {
  mover = reaching_82(waits(9s) + says("I win"))
  played = play(mover, seeing_82(says("You win")), [], each(to_82, limits))
  expect (played.outcome, played.moves.size) == (:forfeited(:white, :time), 0)
}

// A program's steps up to White's second move, if it draws in place. That move is from the same pit
// as White's first, so the line that names it isn't written again.
fn lead_in_place(side: Side) -> Steps {
  names = writes(at(4, 1, "I play a"))
  asks_below = writes(at(5, 1, "")) + asks() + writes("\r{erase_rest}")
  cue = writes("Thinking\r{erase_rest}")
  (first, second) = (redraws(board(1), side), redraws(board(2), side))
  if side is :white {
    first + names + asks_below + second + cue
  } else {
    asks_below + first + cue + second + names + asks_below
  }
}

// The same game from a program that prints one board after another.
fn lead_scrolling(side: Side) -> Steps {
  (names, asks_on_line) = (says("I play a"), asks() + says(""))
  if side is :white {
    shows(1, side) + names + asks_on_line + shows(2, side) + names
  } else {
    asks_on_line + shows(1, side) + names + shows(2, side) + asks_on_line
  }
}

// A program that plays that game, takes the steps `first`, and then ends it with that move.
fn ending_game(side: Side, ending: Ending, first: Steps = []) -> Entrant {
  lead = if ending.is_in_place { lead_in_place(side) } else { lead_scrolling(side) }
  var program = quitting(side.name, lead + first + ending.steps(side))
  program.profile.endings.white = ["White wins"]
  if ending.is_in_place { program.profile.drawn = ["Thinking"] }
  program
}

const white_has_84 = stores(84, 40)
const printed_win = Ending { boards: [white_has_84] }
const wiped_win = Ending { boards: [white_has_84], is_in_place: true, pause: 100ms, wipe: :clear }

// A board on the way to 84 stones, which may leave out those that are still in the hand.
data HalfSown { store: HalfSownStore, hides_hand: Bool }
type HalfSownStore = u32 where 81 <= it <= 83
type Sowing = List<HalfSown> where it.size <= 4

// The ways in which a generated test varies an ending that shows a win at 82.
data WinChoices { is_in_place: Bool, sowing: Sowing, counts: Bool, wipe: Wipe, farewell: Farewell }

fn WinChoices.ending(self, side: Side) -> Ending {
  // A mover that asks for the next move is judged by its last board.
  counts = @counts and not (side is :white and @farewell is :prompts)
  boards: List<Position> = if counts { [white_has_84, stores(122, 40)] } else { [white_has_84] }
  if not @is_in_place { return Ending { boards, farewell: @farewell } }
  sowing = @sowing.map(step => {
    var shown = stores(step.store, if side is :white { 40 } else { 39 })
    if step.hides_hand { shown.white.pits[0].stones = 0 }
    shown
  })

  Ending { ..wiped_win, boards: sowing + boards, wipe: @wipe, farewell: @farewell }
}

test "a win at 82 that stood on both screens is kept, whatever came before it and after it" (
  mover: WinChoices,
  opponent: WinChoices,
) {
  white = ending_game(:white, mover.ending(:white))
  played = play(white, ending_game(:black, opponent.ending(:black)), [], to_82)
  expect played.moves.map(move => move.pit) == [1, 1, 1]
  last = played.moves[2].position
  expect last == white_has_84 or (mover.counts and opponent.counts and last == stores(122, 40))
  expect played.outcome
    == if mover.farewell is :announces and opponent.farewell is :announces {
      :agreed(:white_wins)
    } else {
      :reached_82(:white, last.white.store)
    }
}

test "a win at 82 is kept if it's drawn after the result, and then wiped" {
  side = each(Side.all)
  wiped = Ending { ..wiped_win, boards: each([white_has_84], [white_has_84, stores(122, 40)]) }
  entrants = Side.all.map(seated => if seated == side {
    ending_game(side, wiped, first: says(at(5, 1, "White wins")))
  } else {
    ending_game(seated, Ending { ..printed_win, farewell: :announces })
  })

  expect play(entrants[0], entrants[1], [], to_82).outcome == :agreed(:white_wins)
}

test "a wiped win is made by the move that was named last, whatever is left on the screen" {
  (names, shown) = (writes(at(7, 1, "I play b\r")), redraws(white_has_84, :white))
  wipes = writes(on_row(7, "") + on_row(1, ""))
  steps = each(names + shown + waits(100ms), shown + waits(100ms) + names) + wipes
  mover = ending_game(:white, Ending { boards: [], is_in_place: true }, first: steps)
  played = play(mover, ending_game(:black, printed_win), [], to_82)
  expect (played.outcome, played.moves.last()?.pit) == (:reached_82(:white, 84), 2)
}

test "a move to 82 that's drawn late and wiped is judged as without the option" {
  ending = Ending { ..wiped_win, wipe: each(Wipe.all), farewell: each(Farewell.all) }
  mover = ending_game(:white, ending, first: waits(11s))
  opponent = ending_game(:black, printed_win)
  played = play(mover, opponent, [], to_82)
  expect played.moves.size == 2 and played == play(mover, opponent, [], limits)
}

test "a wiped board doesn't win unless it's the opponent's first new one" {
  other = stores(83, 40)
  (first, shown) = each((redraws(other, :black) + says("Thinking"), white_has_84), (Steps(), other))
  opponent = ending_game(:black, Ending { ..wiped_win, boards: [shown] }, first)
  played = play(ending_game(:white, wiped_win), opponent, [], to_82)
  expect played.moves.size == 2 and played.outcome is :disputed(_)
}

test "nobody is charged for the time after a wiped win" {
  ending = Ending { ..wiped_win, farewell: :hangs }
  mover = ending_game(:white, ending, first: waits(2s))
  played = play(mover, ending_game(:black, ending, first: waits(1s)), [], to_82)
  expect played.outcome == :reached_82(:white, 84)
  expect (played.white.used, played.black.used) == (2s, 1s)
}

table Count | stones: u32 {
  high      | 122
  low       | 112
  too_many  | 132
}

fn Count.board(self) -> Position {
  var shown = stores(@stones, 162 - @stones)
  if self is :too_many { shown.black.store += 1 }
  shown
}

type Sequel = nothing | clears | new_game
type ResultPlace = Int where 0 <= it <= 2

// The ways in which a generated test varies an ending that has the last move and a final count. The
// result comes before, between or after them.
data CountChoices { count: Count, result_at: ResultPlace, is_in_place: Bool, sequel: Sequel }

fn CountChoices.ending(self) -> Ending {
  var ending = Ending {
    boards: [white_has_84, @count.board()],
    is_in_place: @is_in_place,
    result: (@result_at, at(20, 1, "White wins")),
    pause: 50ms,
  }

  match @sequel {
    :nothing => {}
    :clears => ending = Ending { ..ending, wipe: :clear, lingers: 50ms }
    :new_game => ending.boards += [board(0), board(5)]
  }

  ending
}

test "a result scores just if the final counts agree, however each program shows its own" (
  mover: CountChoices,
  opponent: CountChoices,
  stop_at_82: Bool,
) {
  (white, black) = (ending_game(:white, mover.ending()), ending_game(:black, opponent.ending()))
  played = play(white, black, [], Limits { ..limits, stop_at_82 })
  counts_agree = mover.count == opponent.count and mover.count is not :too_many
  expect counts_agree or played.outcome is :disputed(_)

  // A move that's drawn in place may not be read before the count, which can be disputed too.
  if mover.is_in_place or opponent.is_in_place { return }
  expect played.outcome
    == if counts_agree {
      :agreed(:white_wins)
    } else {
      :disputed(Dispute {
        reason: if mover.count == opponent.count { :wrong_total } else { :different_positions },
        pit: 1,
        white: Account { position: mover.count.board(), stop: :ended(:white_wins) },
        black: Account { position: opponent.count.board(), stop: :ended(:white_wins) },
      })
    }
}

test "a move that's drawn stone by stone isn't taken for a move and a final count" {
  mover = Ending { boards: [stores(80, 40), white_has_84], farewell: :announces }
  opponent = Ending { boards: [white_has_84, Count.high.board()], result: (0, "White wins") }
  expect play(ending_game(:white, mover), ending_game(:black, opponent), [], limits).outcome
    == :agreed(:white_wins)
}
