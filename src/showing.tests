// These tests play games that end in many ways, to see which of the programs' boards count.
import exec { Exec, FakeExec, FakeStreams, Scripts }
import ./helpers { board, short_board, stores }
import ./outcome { Account, Dispute }
import ./player { Entrant }
import ./position { Side }
import ./referee { Limits, entrant, limits, play, quitting, to_82 }
import ./stand_in { Ending, Farewell, Steps, Wipe, asks, redraws, says, shows, waits, writes }
import ./vt100 { at, erase_rest, on_row }

with Exec, Scripts = FakeExec.new(), Net = FakeStreams.new()

type Shortages = List<Bool> where it.size <= 6
type BoardCount = Int where 0 <= it < 8

// After the game's only move, one program draws a board for each of `is_short`. It gives its result
// after some of its boards or none, and it may then begin a new game, in which it loses a stone.
test "a result stands just if the last board adds up, however a program ends its game" (
  is_short: Shortages,
  before_result: BoardCount,
  plays_again: Bool,
  side: Side,
) {
  plain = Ending { boards: [board(1)], result: (1, "Draw"), pause: 50ms, farewell: :hangs }
  var varied = plain
  for index, lacks_stone in is_short {
    varied.boards.push(
      if lacks_stone { short_board(u32(index + 2)) } else { board(u32(index + 2)) }
    )
  }

  last = varied.boards.last()
  varied.result = (min(before_result, varied.boards.size), "Draw")
  if plays_again { varied.boards += [board(0), short_board(9)] }
  (ours, theirs) = if side is :white { (varied, plain) } else { (plain, varied) }
  played = play(
    entrant("white", shows(0, :white) + says("I play a") + ours.steps(:white)),
    entrant("black", asks() + theirs.steps(:black)),
    [],
    limits,
  )

  accounts = Side.all.map(seated => Account {
    position: if seated == side { last } else { board(1) },
    stop: :ended(:draw),
  })

  expect played.outcome
    == if is_short.last() == true {
      :disputed(Dispute { reason: :wrong_total, pit: 1, white: accounts[0], black: accounts[1] })
    } else {
      :agreed(:draw)
    }
}

// A program's steps up to White's second move, if it draws in place. That move is from the same pit
// as White's first, so the line that names it isn't written again.
fn lead_in_place(side: Side) -> Steps {
  names = writes(at(4, 1, "I play a"))
  asks_below = writes(at(5, 1, "")) + asks() + writes("\r{erase_rest}")
  cue = writes("Thinking\r{erase_rest}")
  (first, second) = (redraws(board(1), side), redraws(board(2), side))
  if side is :white {
    first + names + asks_below + second + cue
  } else {
    asks_below + first + cue + second + names + asks_below
  }
}

// The same game from a program that prints one board after another.
fn lead_scrolling(side: Side) -> Steps {
  (names, asks_on_line) = (says("I play a"), asks() + says(""))
  if side is :white {
    shows(1, side) + names + asks_on_line + shows(2, side) + names
  } else {
    asks_on_line + shows(1, side) + names + shows(2, side) + asks_on_line
  }
}

// A program that plays that game, takes the steps `first`, and then ends it with that move.
fn ending_game(side: Side, ending: Ending, first: Steps = []) -> Entrant {
  lead = if ending.is_in_place { lead_in_place(side) } else { lead_scrolling(side) }
  var program = quitting(side.name, lead + first + ending.steps(side))
  program.profile.endings.white = ["White wins"]
  if ending.is_in_place { program.profile.drawn = ["Thinking"] }
  program
}

const white_has_84 = stores(84, 40)
const printed_win = Ending { boards: [white_has_84] }
const wiped_win = Ending { boards: [white_has_84], is_in_place: true, pause: 100ms, wipe: :clear }

// A board on the way to 84 stones, which may leave out those that are still in the hand.
data HalfSown { store: HalfSownStore, hides_hand: Bool }
type HalfSownStore = u32 where 81 <= it <= 83
type Sowing = List<HalfSown> where it.size <= 4

// The ways in which a generated test varies an ending that shows a win at 82.
data WinChoices { is_in_place: Bool, sowing: Sowing, counts: Bool, wipe: Wipe, farewell: Farewell }

fn WinChoices.ending(self, side: Side) -> Ending {
  // A mover that asks for the next move is judged by its last board.
  counts = @counts and not (side is :white and @farewell is :prompts)
  boards: List<Position> = if counts { [white_has_84, stores(122, 40)] } else { [white_has_84] }
  if not @is_in_place { return Ending { boards, farewell: @farewell } }
  sowing = @sowing.map(step => {
    var shown = stores(step.store, if side is :white { 40 } else { 39 })
    if step.hides_hand { shown.white.pits[0].stones = 0 }
    shown
  })

  Ending { ..wiped_win, boards: sowing + boards, wipe: @wipe, farewell: @farewell }
}

test "a win at 82 that stood on both screens is kept, whatever came before it and after it" (
  mover: WinChoices,
  opponent: WinChoices,
) {
  white = ending_game(:white, mover.ending(:white))
  played = play(white, ending_game(:black, opponent.ending(:black)), [], to_82)
  expect played.moves.map(move => move.pit) == [1, 1, 1]
  last = played.moves[2].position
  expect last == white_has_84 or (mover.counts and opponent.counts and last == stores(122, 40))
  expect played.outcome
    == if mover.farewell is :announces and opponent.farewell is :announces {
      :agreed(:white_wins)
    } else {
      :reached_82(:white, last.white.store)
    }
}

test "a win at 82 is kept if it's drawn after the result, and then wiped" {
  side = each(Side.all)
  wiped = Ending { ..wiped_win, boards: each([white_has_84], [white_has_84, stores(122, 40)]) }
  entrants = Side.all.map(seated => if seated == side {
    ending_game(side, wiped, first: says(at(5, 1, "White wins")))
  } else {
    ending_game(seated, Ending { ..printed_win, farewell: :announces })
  })

  expect play(entrants[0], entrants[1], [], to_82).outcome == :agreed(:white_wins)
}

test "a wiped win is made by the move that was named last, whatever is left on the screen" {
  (names, shown) = (writes(at(7, 1, "I play b\r")), redraws(white_has_84, :white))
  wipes = writes(on_row(7, "") + on_row(1, ""))
  steps = each(names + shown + waits(100ms), shown + waits(100ms) + names) + wipes
  mover = ending_game(:white, Ending { boards: [], is_in_place: true }, first: steps)
  played = play(mover, ending_game(:black, printed_win), [], to_82)
  expect (played.outcome, played.moves.last()?.pit) == (:reached_82(:white, 84), 2)
}

test "a move to 82 that's drawn late and wiped is judged as without the option" {
  ending = Ending { ..wiped_win, wipe: each(Wipe.all), farewell: each(Farewell.all) }
  mover = ending_game(:white, ending, first: waits(11s))
  opponent = ending_game(:black, printed_win)
  played = play(mover, opponent, [], to_82)
  expect played.moves.size == 2 and played == play(mover, opponent, [], limits)
}

test "a wiped board doesn't win unless it's the opponent's first new one" {
  other = stores(83, 40)
  (first, shown) = each((redraws(other, :black) + says("Thinking"), white_has_84), (Steps(), other))
  opponent = ending_game(:black, Ending { ..wiped_win, boards: [shown] }, first)
  played = play(ending_game(:white, wiped_win), opponent, [], to_82)
  expect played.moves.size == 2 and played.outcome is :disputed(_)
}

test "nobody is charged for the time after a wiped win" {
  ending = Ending { ..wiped_win, farewell: :hangs }
  mover = ending_game(:white, ending, first: waits(2s))
  played = play(mover, ending_game(:black, ending, first: waits(1s)), [], to_82)
  expect played.outcome == :reached_82(:white, 84)
  expect (played.white.used, played.black.used) == (2s, 1s)
}

table Count | stones: u32 {
  high      | 122
  low       | 112
  too_many  | 132
}

fn Count.board(self) -> Position {
  var shown = stores(@stones, 162 - @stones)
  if self is :too_many { shown.black.store += 1 }
  shown
}

type Sequel = nothing | clears | new_game
type ResultPlace = Int where 0 <= it <= 2

// The ways in which a generated test varies an ending that has the last move and a final count. The
// result comes before, between or after them.
data CountChoices { count: Count, result_at: ResultPlace, is_in_place: Bool, sequel: Sequel }

fn CountChoices.ending(self) -> Ending {
  var ending = Ending {
    boards: [white_has_84, @count.board()],
    is_in_place: @is_in_place,
    result: (@result_at, at(20, 1, "White wins")),
    pause: 50ms,
  }

  match @sequel {
    :nothing => {}
    :clears => ending = Ending { ..ending, wipe: :clear, lingers: 50ms }
    :new_game => ending.boards += [board(0), board(5)]
  }

  ending
}

test "a result scores just if the final counts agree, however each program shows its own" (
  mover: CountChoices,
  opponent: CountChoices,
  stop_at_82: Bool,
) {
  (white, black) = (ending_game(:white, mover.ending()), ending_game(:black, opponent.ending()))
  played = play(white, black, [], Limits { ..limits, stop_at_82 })
  counts_agree = mover.count == opponent.count and mover.count is not :too_many
  expect counts_agree or played.outcome is :disputed(_)

  // A move that's drawn in place may not be read before the count, which can be disputed too.
  if mover.is_in_place or opponent.is_in_place { return }
  expect played.outcome
    == if counts_agree {
      :agreed(:white_wins)
    } else {
      :disputed(Dispute {
        reason: if mover.count == opponent.count { :wrong_total } else { :different_positions },
        pit: 1,
        white: Account { position: mover.count.board(), stop: :ended(:white_wins) },
        black: Account { position: opponent.count.board(), stop: :ended(:white_wins) },
      })
    }
}

test "a move that's drawn stone by stone isn't taken for a move and a final count" {
  mover = Ending { boards: [stores(80, 40), white_has_84], farewell: :announces }
  opponent = Ending { boards: [white_has_84, Count.high.board()], result: (0, "White wins") }
  expect play(ending_game(:white, mover), ending_game(:black, opponent), [], limits).outcome
    == :agreed(:white_wins)
}
