// A move that one program has made, and how that's compared with its opponent's drawing of it.
import ./outcome { Reason }
import ./position { PitNumber, Position, Side, all_stones }
import ./turn { Stop, Turn }

// At the end of a game, a final count may follow the move, with the remaining stones in the stores.
pub data Proposal {
  pit: PitNumber,
  move_board: Position,   // the position after the move
  count_board: Position,  // the final count, or `move_board` again if nothing followed that
  last_board: Position,   // `count_board`, unless the program went on to show another
  stop: Stop,
  is_late: Bool,
  // The boards that would stop the game at 82 stones, likeliest first. They're `move_board`,
  // `count_board`, or others that were glimpsed.
  decisive: List<Position>,
}

// Who has 82 stones after this move, and the position, if the opponent shows that first.
pub fn Proposal.confirmed_win(self, boards: [Position]) -> (Side, Position)? {
  shown = try boards.first()
  if not @decisive.has(shown) or shown.stones() != all_stones { return none }
  (try shown.side_with_82(), shown)
}

// The opponent's drawing of this move to 82 stones, if that came first but was only glimpsed.
pub fn Proposal.glimpsed_win(self, heard: Turn, agreed: Position) -> Position? {
  if @confirmed_win(heard.boards_after(agreed)) is not none { return none }
  early = heard.glimpses.filter(glimpse => glimpse.follows is none or glimpse.follows == agreed)
  @decisive.first_where(
    board => board.stones() == all_stones and early.any(glimpse => glimpse.board == board)
  )
}

// Such a program may be playing correctly, since its one board can have its reply on it too.
pub fn Proposal.got_only_reply(self, boards: [Position], heard: Turn) -> Bool {
  [only] = boards else return false
  heard.pit is not none and heard.stop is :prompt and only != @move_board and only != @count_board
}

// Picks each program's board for a proposed move. At the end of a game, a program may draw the
// move, the final count or both, and they have to agree on whatever they both draw.
pub fn Proposal.boards_to_compare(
  self,
  boards: [Position],
  is_over: Bool,
) -> (Position, Position?) {
  first = boards.first() else return (@move_board, none)
  last = boards[boards.size - 1]
  was_glimpsed = first != @count_board and @decisive.has(first)
  moved = if was_glimpsed { first } else { @move_board }
  both_drew_twice = moved != @count_board and first != last
  uses_count = if both_drew_twice { objection(moved, first) is none } else { @count_board == last }

  if is_over and uses_count { (@count_board, last) } else { (moved, first) }
}

// Says why a move can't be accepted, given the position that each program shows after it.
pub fn objection(one: Position?, other: Position?) -> Reason? {
  (some(shown), some(_)) = (one, other) else return :not_confirmed
  if one != other { return :different_positions }
  if shown.stones() != all_stones { :wrong_total } else { none }
}

// Says what's wrong with the programs' last boards, once both have shown `moved` and ended the
// game. One that only one program draws can't be compared, but still has to add up.
pub fn Proposal.objection_to_count(self, moved: Position, heard: Turn) -> Reason? {
  (ours, theirs) = (@last_board, heard.last_board())
  if ours != moved and theirs != moved and ours != theirs { return :different_positions }
  adds_up = ours.stones() == all_stones and theirs?.stones() == all_stones
  if heard.stop == @stop and not adds_up { :wrong_total } else { none }
}
