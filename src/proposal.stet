// A move that one program has made, and how that's compared with its opponent's drawing of it.
import ./outcome { Account, Outcome, Reason, account, dispute }
import ./position { PitNumber, Position, Side, all_stones }
import ./turn { Stop, Turn }

// At the end of a game, a final count may follow the move, with the remaining stones in the stores.
pub data Proposal {
  pit: PitNumber,
  move_board: Position,   // the position after the move
  count_board: Position,  // the final count, or `move_board` again if nothing followed that
  last_board: Position,   // `count_board`, unless the program went on to show another
  stop: Stop,
  is_late: Bool,
  // The drawings of this move that would stop the game at 82 stones, likeliest first.
  decisive: List<Position>,
}

// The program's own move, if it named one and drew it. `boards` are those that came after `agreed`.
pub fn made_in(heard: Turn, boards: [Position], agreed: Position, stop_at_82: Bool) -> Proposal? {
  pit = try heard.pit
  count_board = try boards.last()

  // A program that asks for the next move hasn't counted up, so any earlier boards were its sowing.
  move_board = if heard.stop is :prompt { count_board } else { boards[0] }
  var drawn: List<Position> = [move_board, count_board]
  if heard.stop is not :prompt { drawn += heard.wins_that_stood(agreed) }
  Proposal {
    pit,
    move_board,
    count_board,
    last_board: heard.last_board() else count_board,
    stop: heard.stop,
    is_late: heard.is_late,
    decisive: drawn.filter(board => stop_at_82 and heard.shows_82_in_time(board)),
  }
}

pub fn Proposal.is_finished(self) -> Bool { @stop is :prompt | :ended(_) }

// Who has 82 stones after this move, and the position, if the opponent shows that first.
pub fn Proposal.confirmed_win(self, boards: [Position]) -> (Side, Position)? {
  shown = try boards.first()
  if not @decisive.has(shown) or shown.stones() != all_stones { return none }
  (try shown.side_with_82(), shown)
}

pub type Verdict = accepted(Position) | rejected(Outcome)

// Whether this move by `side` is accepted, given its opponent's turn and that turn's new boards.
// `is_over` says that both programs end the game with it. The first fault that's found is the one
// that the record gives.
pub fn Proposal.verdict(
  self,
  side: Side,
  boards: [Position],
  heard: Turn,
  is_over: Bool,
) -> Verdict {
  (ours, theirs) = @boards_to_compare(boards, is_over)
  mismatch = objection(ours, theirs)

  // A move that wasn't finished in time was only passed on in case it won at 82, and it hasn't. It
  // ends as it would have without the option, unless the programs' boards are why it didn't win.
  if (@is_late or not @is_finished()) and (is_over or mismatch is none) {
    if @is_finished() { return :rejected(:forfeited(side, :time)) }
    return :rejected(dispute(:no_move, none, side, @account_with(@count_board), Account {}))
  }

  // Both programs have to show the same position.
  if mismatch is some(fault) {
    reason = if @got_only_reply(boards, heard) { Reason.one_board } else { fault }
    return :rejected(dispute(reason, @pit, side, @account_with(ours), account(theirs, heard)))
  }

  // A wrong final count rejects the last move, so it's reported before any difference in results.
  if is_over and @objection_to_count(boards[0], heard) is some(reason) {
    answer = account(heard.last_board(), heard)
    return :rejected(dispute(reason, @pit, side, @account_with(@last_board), answer))
  }

  :accepted(ours)
}

fn Proposal.account_with(self, shown: Position) -> Account {
  Account { position: shown, stop: @stop }
}

// Such a program may be playing correctly, since its one board can have its reply on it too.
fn Proposal.got_only_reply(self, boards: [Position], heard: Turn) -> Bool {
  [only] = boards else return false
  heard.pit is not none and heard.stop is :prompt and only != @move_board and only != @count_board
}

// Picks each program's board for a proposed move. At the end of a game, a program may draw the
// move, the final count or both, and they have to agree on whatever they both draw.
fn Proposal.boards_to_compare(self, boards: [Position], is_over: Bool) -> (Position, Position?) {
  first = boards.first() else return (@move_board, none)
  last = boards[boards.size - 1]
  moved = @drawing_of_move(first)
  both_drew_twice = moved != @count_board and first != last
  uses_count = if both_drew_twice { objection(moved, first) is none } else { @count_board == last }

  if is_over and uses_count { (@count_board, last) } else { (moved, first) }
}

// At 82 stones several of the mover's boards may be the move, and the opponent's says which is.
fn Proposal.drawing_of_move(self, theirs: Position) -> Position {
  if theirs != @count_board and @decisive.has(theirs) { theirs } else { @move_board }
}

// Says why a move can't be accepted, given the position that each program shows after it.
pub fn objection(one: Position?, other: Position?) -> Reason? {
  (some(shown), some(_)) = (one, other) else return :not_confirmed
  if one != other { return :different_positions }
  if shown.stones() != all_stones { :wrong_total } else { none }
}

// Says what's wrong with the programs' last boards, once both have shown `moved` and ended the
// game. One that only one program draws can't be compared, but still has to add up.
fn Proposal.objection_to_count(self, moved: Position, heard: Turn) -> Reason? {
  (ours, theirs) = (@last_board, heard.last_board())
  if ours != moved and theirs != moved and ours != theirs { return :different_positions }
  adds_up = ours.stones() == all_stones and theirs?.stones() == all_stones
  if heard.stop == @stop and not adds_up { :wrong_total } else { none }
}
