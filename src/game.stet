// Decides which moves of a game are accepted, and how it ends. It knows none of the rules of play,
// except that 82 stones win if it's told to stop there.
//
// A program's move is only a proposal until its opponent has been given it, and has drawn the same
// position.
import ./outcome { Account, Dispute, Forfeit, Outcome, Reason, account, dispute }
import ./position { PitNumber, Position, Side }
import ./proposal { Proposal, objection }
import ./turn { Stop, Turn, Win }

part game_rules

pub data Move { pit: PitNumber, position: Position }

// Two programs can pass a few stones round for ever, in almost no time on their clocks.
const max_repetitions = 5

pub type Game {
  pub readonly stop_at_82: Bool,
  pub readonly moves: List<Move> = [],
  pub readonly outcome: Outcome? = none,
  pub readonly proposal: Proposal? = none,
}
  claim every move in @moves { move.position.stones() == 162 }
  claim if @proposal is some(made) { is_allowed(made, @stop_at_82) }

  // Nobody wins by 82 stones without the option, or without having them in the final position.
  claim if @outcome is some(:reached_82(winner, store)) {
    @stop_at_82 and ends_with_store(@moves, winner, store)
  }

pub fn Game.new(stop_at_82: Bool = false) -> Game { Game { stop_at_82 } }

// The last position that was accepted.
pub fn Game.position(self) -> Position { @moves.last()?.position else position.start }

pub fn side_of_move(index: Int) -> Side {
  if index % 2 == 0 { :white } else { :black }
}

// The side whose move is the next to be accepted.
pub fn Game.mover(self) -> Side { side_of_move(@moves.size) }

// The side that `hear` expects, and the move that has to be typed to it first.
pub fn Game.awaited(self) -> (Side, PitNumber?) {
  spec moves_made = @moves.size + if @proposal is none { 0 } else { 1 }
  claim (result.0 is :white) == (moves_made % 2 == 0) and result.1 == @proposal?.pit

  if @proposal is some(typed) { (@mover().other(), typed.pit) } else { (@mover(), none) }
}

// Takes the turn of a program that only has to wait for a move.
pub fn Game.hear_ready(edit self, side: Side, heard: Turn) {
  claim @moves == old @moves and @proposal == old @proposal
  claim @outcome == old @outcome or (old @outcome is none and @outcome is some(:disputed(_)))

  // It's ready if it asks for a move, and the last board that it drew, if any, is the agreed one.
  claim if old @outcome is none {
    if heard.stop is :prompt and (heard.boards.is_empty() or heard.boards.last() == @position()) {
      @outcome is none
    } else {
      said = Account { position: heard.boards.last(), stop: heard.stop }
      has_accounts(@outcome, side, said, Account {})
    }
  }

  if @outcome is not none { return }
  shown = heard.boards.last() else @position()
  if heard.stop is not :prompt or shown != @position() {
    @outcome = dispute(:not_ready, none, side, account(heard.boards.last(), heard), Account {})
  }
}

// Takes both programs' turns after a move of the opening has been typed to each.
pub fn Game.hear_opening(edit self, pit: PitNumber, white: Turn, black: Turn) {
  require @awaited().1 is none
  claim if old @outcome is not none { self == old self }
  claim @proposal is none
  claim @outcome == old @outcome or @outcome is some(:disputed(_))
  claim @moves == old @moves
    or (@moves == old @moves + [Move { pit, position: @position() }]
      and white.boards.has(@position())
      and black.boards.has(@position()))

  // The move is accepted exactly if both end on the same new position, and ask for the next move.
  claim if old @outcome is none {
    if white.boards.last() is some(shown)
        and black.boards.last() == shown
        and shown != (old self).position()
        and shown.stones() == 162
        and white.stop is :prompt
        and black.stop is :prompt {
      @moves == old @moves + [Move { pit, position: shown }]
        and (@outcome is none) == (times_seen(@moves) < 5)
    } else {
      agreed = (old self).position()
      @moves == old @moves
        and @outcome is some(:disputed(found))
        and found.pit == pit
        and found.white == Account { position: white.boards_after(agreed).last(), stop: white.stop }
        and found.black == Account { position: black.boards_after(agreed).last(), stop: black.stop }
    }
  }

  if @outcome is not none { return }
  ours = account(white.boards_after(@position()).last(), white)
  theirs = account(black.boards_after(@position()).last(), black)
  if objection(ours.position, theirs.position) is some(reason) {
    @outcome = dispute(reason, pit, :white, ours, theirs)
  } else if white.stop is :prompt and black.stop is :prompt and ours.position is some(shown) {
    @moves.push(Move { pit, position: shown })
    if @repetitions() >= max_repetitions {
      @outcome = dispute(:repetition, none, :white, ours, theirs)
    }
  } else {
    @outcome = dispute(:not_ready, pit, :white, ours, theirs)
  }
}

// Takes the awaited side's turn, in which it shows its opponent's move and then makes its own.
pub fn Game.hear(edit self, heard: Turn) {
  spec before = old self
  spec speaker = before.awaited().0
  spec shown = heard.boards_after(before.position())
  spec is_over = before.both_end_here(shown, heard)
  spec is_stopped = before.both_show_82(shown) and not is_over

  // Nothing that's said after the end of a game, or after a dispute, changes it.
  claim if before.outcome is not none { self == before }

  // A proposal is what the speaker said. It's accepted only if the other side shows it too.
  claim if before.outcome is none and @proposal is some(made) {
    @mover() == speaker
      and heard.pit == made.pit
      and heard.stop == made.stop
      and heard.boards.has(made.move_board)
      and heard.boards.has(made.count_board)
      and heard.is_late == made.is_late
      and made.decisive.has(made.move_board) == @may_stop_at(made.move_board, heard)
      and made.decisive.has(made.count_board) == @may_stop_at(made.count_board, heard)
  }

  // The game may stop at any other board just if that stood on the speaker's screen.
  claim if before.outcome is none and @proposal is some(made) {
    (every board in made.decisive {
      board == made.move_board or board == made.count_board or @may_stop_at_standing(board, heard)
    })
      and every win in heard.wins {
        if @may_stop_at_standing(win.board, heard) { made.decisive.has(win.board) }
      }
  }

  claim @moves == before.moves
    or (before.proposal is some(made)
      and @moves == before.moves + [Move { pit: made.pit, position: @position() }]
      and (@position() == made.move_board
        or @position() == made.count_board
        or made.decisive.has(@position()))
      and heard.boards.has(@position()))

  // A proposal that isn't accepted is disputed, so nobody wins or loses by it. But one that was
  // finished late, and only passed on for its 82 stones, may still lose on time.
  claim if before.outcome is none and before.proposal is not none and @moves == before.moves {
    @outcome is some(:disputed(_)) or @has_lost_by_late_82(before.proposal)
  }

  // A game is stopped exactly if both programs show 82 stones, and don't both end it there.
  claim if before.outcome is none { (@outcome is some(:reached_82(_, _))) == is_stopped }

  // With the option, no game goes on from a move that leaves 82 stones, and their owner can't lose
  // it or have it set aside unless both programs end it there.
  claim if @stop_at_82 and @moves != before.moves and has_82(@position()) {
    @outcome is some(:reached_82(_, _)) or (is_over and @outcome is not none)
  }

  // The move of a game that goes on is accepted when the opponent's first new board is the same.
  claim if before.outcome is none and before.proposal is some(made) and made.stop is :prompt {
    (@moves.size > before.moves.size)
      == (heard.boards_after(before.position()).first() == made.move_board
        and made.move_board.stones() == 162)
  }

  claim if before.outcome is none and @outcome is some(:agreed(said)) {
    heard.stop == :ended(said) and before.proposal is some(made) and made.stop == :ended(said)
  }

  // No result is agreed if both programs show a last move or a final count without its 162 stones.
  claim if before.outcome is none
      and @outcome is some(:agreed(_))
      and before.proposal is some(made) {
    every drawn in [made.move_board, made.count_board] {
      if drawn == shown.first() or drawn == shown.last() { drawn.stones() == 162 }
    }
  }

  // No result is agreed unless the last board that each program drew has its 162 stones.
  claim if before.outcome is none and @proposal is some(made) {
    made.last_board == heard.last_board()
  }

  claim if before.outcome is none and @outcome is some(:agreed(_)) {
    before.proposal?.last_board.stones() == 162 and heard.last_board()?.stones() == 162
  }

  // If each program drew something after the last move, no result is agreed unless they ended on
  // the same board.
  claim if before.outcome is none and @outcome is some(:agreed(_)) {
    (ours, theirs) = (before.proposal?.last_board, heard.last_board())
    ours == theirs or ours == shown.first() or theirs == shown.first()
  }

  // The record of an agreed game doesn't leave out a move that was named and drawn at its end.
  claim if before.outcome is none and @outcome is some(:agreed(_)) and shown.size > 1 {
    is_recorded = heard.pit == @moves.last()?.pit or heard.pit == before.moves.last()?.pit
    heard.pit is none or (heard.repeats_moves and is_recorded)
  }

  claim if before.outcome is none and @outcome is some(:forfeited(loser, _)) {
    (loser == speaker and (heard.is_late or heard.stop is :silent | :crashed | :resigned))
      or @has_lost_by_late_82(before.proposal)
  }

  // Any move that both programs show is accepted, unless their final counts differ, or they give
  // the same result and either's last board is miscounted. Otherwise both of their accounts are
  // kept, with the right reason. The first two cases only come up with `stop_at_82`.
  claim if before.outcome is none and before.proposal is some(made) {
    if is_stopped {
      @moves.size > before.moves.size and @position() == shown.first()
    } else if not is_finished_in_time(made)
        and (is_over or (shown.first() == made.move_board and made.move_board.stones() == 162)) {
      said = Account { position: made.count_board, stop: made.stop }
      @moves == before.moves
        and if made.stop is :prompt | :ended(_) {
          @has_lost_by_late_82(made)
        } else {
          has_accounts(@outcome, @mover(), said, Account {})
        }
    } else if common_position(made, shown, is_over) is some(common) and common.stones() == 162 {
      are_counted = made.last_board.stones() == 162 and heard.last_board()?.stones() == 162
      counts_differ = made.last_board != heard.last_board()
        and made.last_board != shown.first()
        and heard.last_board() != shown.first()
      if is_over and (counts_differ or (heard.stop == made.stop and not are_counted)) {
        reason: Reason = if counts_differ { :different_positions } else { :wrong_total }
        said = Account { position: made.last_board, stop: made.stop }
        answer = Account { position: heard.last_board(), stop: heard.stop }
        @moves == before.moves
          and is_disputed_for(@outcome, reason, made.pit)
          and has_accounts(@outcome, speaker, answer, said)
      } else {
        @moves == before.moves + [Move { pit: made.pit, position: common }]
      }
    } else {
      @moves == before.moves
        and disputes_move(@outcome, before.mover(), made, shown, heard.stop, is_over)
        and @outcome is some(:disputed(found))
        and found.reason == true_reason(found, made, shown, heard)
    }
  }

  // After an accepted move, an ending that both announce stands. With no ending, play goes on.
  claim if before.proposal is some(made) and @moves != before.moves and not is_stopped {
    if is_over and made.stop is :ended(said) and heard.stop == made.stop {
      @outcome == :agreed(said)
    } else if made.stop is :ended(_) or times_seen(@moves) >= 5 {
      answer = Account { position: @position(), stop: heard.stop }
      has_accounts(@outcome, speaker, answer, Account { position: @position(), stop: made.stop })
    } else {
      @has_judged_move(shown[1..], heard)
    }
  }

  // If White draws a board before the first move, it has to show the starting position.
  claim if before.outcome is none and before.proposal is none {
    if before.moves.is_empty() and heard.boards.size > 1 and not heard.boards.has(position.start) {
      said = Account { position: heard.boards[0], stop: heard.stop }
      has_accounts(@outcome, :white, said, Account {})
    } else {
      @has_judged_move(shown, heard)
    }
  }

  if @outcome is not none { return }
  boards = heard.boards_after(@position())
  if @proposal.take() is some(typed) {
    @judge_proposal(typed, boards, heard)
    if @outcome is none { @judge_own_move(boards[1..], heard) }
  } else if @moves.is_empty() and boards.size > 1 and not heard.boards.has(position.start) {
    @outcome = dispute(:not_ready, none, :white, account(boards[0], heard), Account {})
  } else {
    @judge_own_move(boards, heard)
  }
}

// Judges a move by the turn of the opponent to which it was typed. `boards` are that turn's new
// ones.
fn Game.judge_proposal(edit self, typed: Proposal, boards: [Position], heard: Turn) {
  proved require @outcome is none and is_allowed(typed, @stop_at_82)

  side = @mover()
  has_played_on = boards.size > 1 and @names_new_move(typed, heard)
  is_over = typed.stop is :ended(_) and heard.stop is :ended(_) and not has_played_on

  // A win at 82 comes first, since nothing that follows the move can undo it. But a game that both
  // programs end there is judged as it would be without the option.
  if not is_over and typed.confirmed_win(boards) is some((winner, shown)) {
    @moves.push(Move { pit: typed.pit, position: shown })
    @outcome = :reached_82(winner, shown.row(winner).store)
    return
  }

  // Any other move has to be accepted before a result that it leads to can count.
  match typed.verdict(side, boards, heard, is_over) {
    :rejected(ending) => @outcome = ending
    :accepted(shown) => {
      @moves.push(Move { pit: typed.pit, position: shown })
      @outcome = @outcome_of_move(side, typed.stop, heard.stop, has_played_on)
    }
  }
}

// Whether the move that `side` has just had accepted ends the game, given how both turns ended. If
// only the opponent announces a result, that's found when its own move is judged.
fn Game.outcome_of_move(self, side: Side, own: Stop, other: Stop, has_played_on: Bool) -> Outcome? {
  reason: Reason = match own {
    :ended(_) if other != own => :different_results
    :ended(_) if has_played_on => :played_on
    :ended(result) => return :agreed(result)
    _ if @repetitions() >= max_repetitions => :repetition
    else => return none
  }

  shown = Account { position: @position(), stop: own }
  dispute(reason, none, side, shown, Account { ..shown, stop: other })
}

// Some programs go on showing their own last move, or repeat the one that was typed.
fn Game.names_new_move(self, typed: Proposal, heard: Turn) -> Bool {
  pit = heard.pit else return false
  not heard.repeats_moves or (pit != typed.pit and pit != @moves.last()?.pit)
}

// How often the last accepted position has come up with the same side to move.
fn Game.repetitions(self) -> Int {
  claim result == times_seen(@moves)

  var count = if @position() == position.start and @mover() is :white { 1 } else { 0 }
  for index, move in @moves {
    if move.position == @position() and side_of_move(index) != @mover() { count += 1 }
  }

  count
}

// `boards` are those that came after the last accepted position.
fn Game.judge_own_move(edit self, boards: [Position], heard: Turn) {
  if proposal.made_in(heard, boards, @position(), @stop_at_82) is some(made) {
    if (made.is_finished() and not made.is_late) or not made.decisive.is_empty() {
      @proposal = made
      return
    }

    if made.is_finished() {
      @outcome = :forfeited(@mover(), :time)
      return
    }
  }

  // In any other state, a mistake in the program's profile could look the same as its failure.
  was_thinking = boards.is_empty() and not (@moves.is_empty() and heard.boards.is_empty())
  @outcome = if was_thinking and forfeit_for(heard.stop) is some(forfeit) {
    :forfeited(@mover(), forfeit)
  } else if heard.stop is :ended(_) {
    dispute(:different_results, none, @mover(), account(boards.last(), heard), @waiting_account())
  } else {
    dispute(:no_move, none, @mover(), account(boards.last(), heard), Account {})
  }
}

// A game only goes on after a move if the program that now waits showed it and asked for the next.
fn Game.waiting_account(self) -> Account {
  Account { position: @moves.last()?.position, stop: :prompt }
}

table forfeit_for(stop: Stop) -> Forfeit? {
  :silent                                     => :time
  :crashed                                    => :crash
  :resigned                                   => :resignation
  :prompt or :ended(_) or :refused or :exited => none
}
