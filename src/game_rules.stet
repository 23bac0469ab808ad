// Says what the rules of judging mean, for the claims in game.stet, in the order of those on
// `Game.hear`. It mustn't call the code that it checks, even where it looks like a copy.
//
// Where there's a `before`, `self` is the game once the turn `heard` has been judged. `boards` are
// that turn's new ones, and `made` is a proposal.
part of game

// ---- The typed move

// Whether the proposal has become the last move, with a position that both programs showed.
spec fn Game.has_added_shown_move(self, before: Game, heard: Turn) -> Bool {
  made = before.proposal else return false
  board = @position()
  @moves == before.moves + [Move { pit: made.pit, position: board }]
    and (board == made.move_board or board == made.count_board or made.decisive.has(board))
    and heard.boards.has(board)
}

// Any move that both programs show is accepted, unless it wasn't finished in time or their last
// boards are wrong. Otherwise both of their accounts are kept, with the right reason. The first two
// cases only come up with `stop_at_82`.
spec fn Game.has_judged_typed(self, before: Game, made: Proposal, heard: Turn) -> Bool {
  boards = heard.boards_after(before.position())
  is_over = before.both_end_here(boards, heard)
  if before.both_show_82(boards) and not is_over {
    @moves.size > before.moves.size and @position() == boards.first()
  } else if not is_finished_in_time(made)
      and (is_over or (boards.first() == made.move_board and made.move_board.stones() == 162)) {
    @moves == before.moves and @has_refused_unfinished(made)
  } else if common_position(made, boards, is_over) is some(common) and common.stones() == 162 {
    if is_over and fault_in_counts(made, boards, heard) is some(reason) {
      said = Account { position: made.last_board, stop: made.stop }
      answer = Account { position: heard.last_board(), stop: heard.stop }
      @moves == before.moves
        and is_disputed_for(@outcome, reason, made.pit)
        and has_accounts(@outcome, before.awaited().0, answer, said)
    } else {
      @moves == before.moves + [Move { pit: made.pit, position: common }]
    }
  } else {
    @moves == before.moves
      and disputes_move(@outcome, before.mover(), made, boards, heard.stop, is_over)
      and @outcome is some(:disputed(found))
      and found.reason == true_reason(found, made, boards, heard)
  }
}

// Whether both programs end the game with the proposed move, given the opponent's new boards.
spec fn Game.both_end_here(self, boards: [Position], heard: Turn) -> Bool {
  made = @proposal else return false
  is_old_move = heard.repeats_moves and (heard.pit == made.pit or heard.pit == @moves.last()?.pit)
  made.stop is :ended(_)
    and heard.stop is :ended(_)
    and (boards.size <= 1 or heard.pit is none or is_old_move)
}

spec fn is_finished_in_time(made: Proposal) -> Bool {
  made.stop is :prompt | :ended(_) and not made.is_late
}

// A move that was finished late loses on time, and one that was never finished is disputed.
spec fn Game.has_refused_unfinished(self, made: Proposal) -> Bool {
  if made.stop is :prompt | :ended(_) { return @has_lost_by_late_82(made) }
  said = Account { position: made.count_board, stop: made.stop }
  has_accounts(@outcome, @mover(), said, Account {})
}

// The position after a move that both programs show, given the opponent's new boards.
spec fn common_position(made: Proposal, boards: [Position], is_over: Bool) -> Position? {
  (some(first), some(last)) = (boards.first(), boards.last()) else return none
  (same_move, same_count) = (move_to_compare(made, boards) == first, made.count_board == last)
  if not is_over {
    if same_move { first } else { none }
  } else if move_to_compare(made, boards) != made.count_board and first != last {
    if same_move and first.stones() == 162 and same_count { last } else { none }
  } else {
    if same_count { last } else if same_move { first } else { none }
  }
}

// The mover's drawing of the move itself, given the opponent's new boards.
spec fn move_to_compare(made: Proposal, boards: [Position]) -> Position {
  if boards.first() is some(theirs) and theirs != made.count_board and made.decisive.has(theirs) {
    theirs
  } else {
    made.move_board
  }
}

// The final counts may differ, or the results may be the same with either last board miscounted.
spec fn fault_in_counts(made: Proposal, boards: [Position], heard: Turn) -> Reason? {
  counts_differ = made.last_board != heard.last_board()
    and made.last_board != boards.first()
    and heard.last_board() != boards.first()
  if counts_differ { return :different_positions }
  are_counted = made.last_board.stones() == 162 and heard.last_board()?.stones() == 162
  if heard.stop == made.stop and not are_counted { :wrong_total } else { none }
}

// The dispute names the move, and has the first pair of boards that shows what's wrong with it.
spec fn disputes_move(
  outcome: Outcome?,
  mover: Side,
  made: Proposal,
  boards: [Position],
  stop: Stop,
  is_over: Bool,
) -> Bool {
  some(:disputed(found)) = outcome else return false
  (ours, theirs) = (account_of(found, mover), account_of(found, mover.other()))
  are_first = ours.position == move_to_compare(made, boards) and theirs.position == boards.first()
  are_last = ours.position == made.count_board and theirs.position == boards.last()
  differ_in_both =
    move_to_compare(made, boards) != boards.first() and made.count_board != boards.last()
  found.pit == made.pit
    and ours.stop == made.stop
    and theirs.stop == stop
    and (are_first or (are_last and is_over and not differ_in_both))
    and (ours.position != theirs.position or ours.position?.stones() != 162)
}

// Why a typed move is disputed with these accounts, given the opponent's turn and its new boards.
spec fn true_reason(found: Dispute, made: Proposal, boards: [Position], heard: Turn) -> Reason {
  if boards.is_empty() { return :not_confirmed }
  if found.white.position == found.black.position { return :wrong_total }
  has_replied = heard.pit is not none and heard.stop is :prompt
  if has_replied
      and boards.size == 1
      and not boards.has(made.move_board)
      and not boards.has(made.count_board) {
    :one_board
  } else {
    :different_positions
  }
}

// After an accepted move, an ending that both announce stands. With no ending, play goes on, unless
// the position has come up for the fifth time.
spec fn Game.has_ended_or_gone_on(self, before: Game, made: Proposal, heard: Turn) -> Bool {
  boards = heard.boards_after(before.position())
  if before.both_end_here(boards, heard) and made.stop is :ended(said) and heard.stop == made.stop {
    @outcome == :agreed(said)
  } else if made.stop is :ended(_) or times_seen(@moves) >= 5 {
    answer = Account { position: @position(), stop: heard.stop }
    has_accounts(@outcome, before.awaited().0, answer, Account { ..answer, stop: made.stop })
  } else {
    not boards.is_empty() and @has_judged_move(boards[1..], heard)
  }
}

// How often the game has been at its present position an even number of moves ago, counting now.
spec fn times_seen(moves: [Move]) -> Int {
  present = moves.last()?.position else position.start
  at_start = if present == position.start and moves.size % 2 == 0 { 1 } else { 0 }
  at_start + range_list(0, moves.size)
    .count(index => moves[index].position == present and (moves.size - 1 - index) % 2 == 0)
}

// ---- The speaker's own move

// If White draws a board before the game's first move, it has to show the starting position.
spec fn Game.has_judged_first_move(self, before: Game, heard: Turn) -> Bool {
  if before.moves.is_empty() and heard.boards.size > 1 and not heard.boards.has(position.start) {
    said = Account { position: heard.boards[0], stop: heard.stop }
    has_accounts(@outcome, :white, said, Account {})
  } else {
    @has_judged_move(heard.boards_after(before.position()), heard)
  }
}

// What has to come of the mover's turn, in which it drew `newer` after the last accepted position.
spec fn Game.has_judged_move(self, newer: [Position], heard: Turn) -> Bool {
  has_moved = heard.pit is not none and not newer.is_empty() and heard.stop is :prompt | :ended(_)

  // Both programs have shown every accepted position, except perhaps the starting one.
  is_thinking = newer.is_empty() and (@moves.size > 0 or heard.boards.has(position.start))
  may_stop = heard.pit is not none
    and not newer.is_empty()
    and (@may_stop_at(newer[newer.size - 1], heard)
      or (heard.stop is not :prompt and @may_stop_at(newer[0], heard))
      or any win in heard.wins { @may_stop_at_standing(win.board, heard) })

  if (has_moved and not heard.is_late) or may_stop {
    @outcome is none
      and @proposal is some(made)
      and made.count_board == newer.last()
      and made.move_board == if heard.stop is :prompt { newer.last() } else { newer.first() }
  } else if has_moved or (is_thinking and heard.stop is :silent) {
    @outcome == :forfeited(@mover(), :time)
  } else if is_thinking and heard.stop is :crashed {
    @outcome == :forfeited(@mover(), :crash)
  } else if is_thinking and heard.stop is :resigned {
    @outcome == :forfeited(@mover(), :resignation)
  } else {
    @outcome is some(:disputed(found))
      and account_of(found, @mover()) == Account { position: newer.last(), stop: heard.stop }
  }
}

spec fn is_as_heard(made: Proposal, heard: Turn) -> Bool {
  heard.pit == made.pit
    and heard.stop == made.stop
    and heard.is_late == made.is_late
    and heard.boards.has(made.move_board)
    and heard.boards.has(made.count_board)
    and heard.last_board() == made.last_board
}

// The game may stop at the move or the count, and at any other board just if that stood.
spec fn Game.has_right_decisive(self, made: Proposal, heard: Turn) -> Bool {
  made.decisive.has(made.move_board) == @may_stop_at(made.move_board, heard)
    and made.decisive.has(made.count_board) == @may_stop_at(made.count_board, heard)
    and (every board in made.decisive {
      board == made.move_board or board == made.count_board or @may_stop_at_standing(board, heard)
    })
    and every win in heard.wins {
      if @may_stop_at_standing(win.board, heard) { made.decisive.has(win.board) }
    }
}

// Without the option, no board is decisive, so every proposal was finished in time.
spec fn is_allowed(made: Proposal, stop_at_82: Bool) -> Bool {
  (is_finished_in_time(made) or not made.decisive.is_empty())
    and (made.stop is not :prompt or made.move_board == made.count_board)
    and (every board in made.decisive {
      stop_at_82
        and has_82(board)
        and (board == made.move_board
          or board == made.count_board
          or (made.stop is not :prompt and board.stones() == 162))
    })
    and every board in [made.move_board, made.count_board] {
      if stop_at_82 and has_82(board) and not made.is_late { made.decisive.has(board) }
    }
}

// ---- An agreed result

// Each program's last board has its 162 stones, and so does a move or a count that both show.
spec fn final_boards_add_up(made: Proposal, boards: [Position], heard: Turn) -> Bool {
  made.last_board.stones() == 162
    and heard.last_board()?.stones() == 162
    and every drawn in [made.move_board, made.count_board] {
      if drawn == boards.first() or drawn == boards.last() { drawn.stones() == 162 }
    }
}

// If each program drew something after the last move, they ended on the same board.
spec fn final_counts_agree(made: Proposal, boards: [Position], heard: Turn) -> Bool {
  (ours, theirs) = (made.last_board, heard.last_board())
  ours == theirs or ours == boards.first() or theirs == boards.first()
}

// The record doesn't leave out a move that was named and drawn at the end of the game.
spec fn Game.leaves_no_move_out(self, before: Game, boards: [Position], heard: Turn) -> Bool {
  is_recorded = heard.pit == @moves.last()?.pit or heard.pit == before.moves.last()?.pit
  boards.size <= 1 or heard.pit is none or (heard.repeats_moves and is_recorded)
}

// ---- A win at 82

pub spec fn has_82(board: Position) -> Bool { board.white.store >= 82 or board.black.store >= 82 }

// Whether the last move left `side` with this store, and that's more than all the other stones.
pub spec fn ends_with_store(moves: [Move], side: Side, store: Int) -> Bool {
  board = moves.last()?.position else return false
  own = if side is :white { board.white } else { board.black }
  own.store == store and store > 162 - store
}

// Whether the game may stop at a board that the mover drew in this turn.
spec fn Game.may_stop_at(self, board: Position, heard: Turn) -> Bool {
  @stop_at_82
    and has_82(board)
    and (not heard.is_late or any win in heard.wins { win.board == board })
}

spec fn Game.may_stop_at_standing(self, board: Position, heard: Turn) -> Bool {
  heard.stop is not :prompt
    and board != @position()
    and board.stones() == 162
    and @may_stop_at(board, heard)
    and heard.wins.has(Win { board, has_stood: true })
}

// Whether the first of the opponent's new boards is one that the game may stop at, and adds up.
spec fn Game.both_show_82(self, boards: [Position]) -> Bool {
  (some(made), some(first)) = (@proposal, boards.first()) else return false
  made.decisive.has(first) and first.stones() == 162
}

// ---- A forfeit or a dispute

spec fn Game.has_lost_by_late_82(self, made: Proposal?) -> Bool {
  @stop_at_82 and made?.is_late == true and @outcome == :forfeited(@mover(), :time)
}

// Whether the game was set aside, with `own` as the account of `side` and `other` as its
// opponent's.
spec fn has_accounts(outcome: Outcome?, side: Side, own: Account, other: Account) -> Bool {
  some(:disputed(found)) = outcome else return false
  account_of(found, side) == own and account_of(found, side.other()) == other
}

spec fn is_disputed_for(outcome: Outcome?, reason: Reason, pit: PitNumber) -> Bool {
  outcome is some(:disputed(found)) and found.reason == reason and found.pit == pit
}

spec fn account_of(found: Dispute, side: Side) -> Account {
  if side is :white { found.white } else { found.black }
}
