// Decides which moves of a game are accepted, and how it ends. It knows none of the rules of play,
// except that 82 stones win if it's told to stop there.
//
// A program's move is only a proposal until its opponent has been given it, and has drawn the same
// position.
import ./outcome { Account, Dispute, Forfeit, Outcome, Reason, account, dispute }
import ./position { PitNumber, Position, Side }
import ./proposal { Proposal, objection }
import ./turn { Stop, Turn, Win }

part game_rules

pub data Move { pit: PitNumber, position: Position }

// Two programs can pass a few stones round for ever, in almost no time on their clocks.
const max_repetitions = 5

pub type Game {
  pub readonly stop_at_82: Bool,
  pub readonly moves: List<Move> = [],
  pub readonly outcome: Outcome? = none,
  pub readonly proposal: Proposal? = none,
}
  claim every move in @moves { move.position.stones() == 162 }
  claim if @proposal is some(made) { is_allowed(made, @stop_at_82) }

  // Nobody wins by 82 stones without the option, or without having them in the final position.
  claim if @outcome is some(:reached_82(winner, store)) {
    @stop_at_82 and ends_with_store(@moves, winner, store)
  }

pub fn Game.new(stop_at_82: Bool = false) -> Game { Game { stop_at_82 } }

// The last position that was accepted.
pub fn Game.position(self) -> Position { @moves.last()?.position else position.start }

pub fn side_of_move(index: Int) -> Side {
  if index % 2 == 0 { :white } else { :black }
}

// The side whose move is the next to be accepted.
pub fn Game.mover(self) -> Side { side_of_move(@moves.size) }

// The side that `hear` expects, and the move that has to be typed to it first.
pub fn Game.awaited(self) -> (Side, PitNumber?) {
  spec moves_made = @moves.size + if @proposal is none { 0 } else { 1 }
  claim (result.0 is :white) == (moves_made % 2 == 0) and result.1 == @proposal?.pit

  if @proposal is some(typed) { (@mover().other(), typed.pit) } else { (@mover(), none) }
}

// Takes the turn of a program that only has to wait for a move.
pub fn Game.hear_ready(edit self, side: Side, heard: Turn) {
  claim @moves == old @moves and @proposal == old @proposal
  claim @outcome == old @outcome or (old @outcome is none and @outcome is some(:disputed(_)))

  // It's ready if it asks for a move, and the last board that it drew, if any, is the agreed one.
  claim if old @outcome is none {
    if heard.stop is :prompt and (heard.boards.is_empty() or heard.boards.last() == @position()) {
      @outcome is none
    } else {
      said = Account { position: heard.boards.last(), stop: heard.stop }
      has_accounts(@outcome, side, said, Account {})
    }
  }

  if @outcome is not none { return }
  shown = heard.boards.last() else @position()
  if heard.stop is not :prompt or shown != @position() {
    @outcome = dispute(:not_ready, none, side, account(heard.boards.last(), heard), Account {})
  }
}

// Takes both programs' turns after a move of the opening has been typed to each.
pub fn Game.hear_opening(edit self, pit: PitNumber, white: Turn, black: Turn) {
  require @awaited().1 is none
  claim if old @outcome is not none { self == old self }
  claim @proposal is none
  claim @outcome == old @outcome or @outcome is some(:disputed(_))
  claim @moves == old @moves
    or (@moves == old @moves + [Move { pit, position: @position() }]
      and white.boards.has(@position())
      and black.boards.has(@position()))

  // The move is accepted exactly if both end on the same new position, and ask for the next move.
  claim if old @outcome is none {
    if white.boards.last() is some(shown)
        and black.boards.last() == shown
        and shown != (old self).position()
        and shown.stones() == 162
        and white.stop is :prompt
        and black.stop is :prompt {
      @moves == old @moves + [Move { pit, position: shown }]
        and (@outcome is none) == (times_seen(@moves) < 5)
    } else {
      agreed = (old self).position()
      @moves == old @moves
        and @outcome is some(:disputed(found))
        and found.pit == pit
        and found.white == Account { position: white.boards_after(agreed).last(), stop: white.stop }
        and found.black == Account { position: black.boards_after(agreed).last(), stop: black.stop }
    }
  }

  if @outcome is not none { return }
  ours = account(white.boards_after(@position()).last(), white)
  theirs = account(black.boards_after(@position()).last(), black)
  if objection(ours.position, theirs.position) is some(reason) {
    @outcome = dispute(reason, pit, :white, ours, theirs)
  } else if white.stop is :prompt and black.stop is :prompt and ours.position is some(shown) {
    @moves.push(Move { pit, position: shown })
    if @repetitions() >= max_repetitions {
      @outcome = dispute(:repetition, none, :white, ours, theirs)
    }
  } else {
    @outcome = dispute(:not_ready, pit, :white, ours, theirs)
  }
}

// Takes the awaited side's turn, in which it shows its opponent's move and then makes its own.
pub fn Game.hear(edit self, heard: Turn) {
  spec before = old self
  spec was_open = before.outcome is none
  spec speaker = before.awaited().0
  spec shown = heard.boards_after(before.position())
  spec is_over = before.both_end_here(shown, heard)
  spec is_stopped = before.both_show_82(shown) and not is_over

  // Nothing that's said after the end of a game, or after a dispute, changes it.
  claim if not was_open { self == before }

  // The typed move. No other is accepted, and it only is if both programs show the same position.
  claim @moves == before.moves or @has_added_shown_move(before, heard)
  claim if was_open and before.proposal is some(made) { @has_judged_typed(before, made, heard) }
  claim if before.proposal is some(made) and @moves != before.moves and not is_stopped {
    @has_ended_or_gone_on(before, made, heard)
  }

  // The speaker's own move. It's proposed just as it was heard.
  claim if was_open and before.proposal is none { @has_judged_first_move(before, heard) }
  claim if was_open and @proposal is some(made) {
    @mover() == speaker and is_as_heard(made, heard) and @has_right_decisive(made, heard)
  }

  // An agreed result. Both programs announce it, and nothing that they show casts doubt on it.
  claim if was_open and @outcome is some(:agreed(said)) {
    before.proposal is some(made)
      and made.stop == :ended(said)
      and heard.stop == :ended(said)
      and final_boards_add_up(made, shown, heard)
      and final_counts_agree(made, shown, heard)
      and @leaves_no_move_out(before, shown, heard)
  }

  // A win at 82. It comes exactly if both programs show it, and don't both end the game there.
  // Only if they do can its owner lose or have it set aside, and the game never goes on.
  claim if was_open { (@outcome is some(:reached_82(_, _))) == is_stopped }
  claim if @stop_at_82 and @moves != before.moves and has_82(@position()) {
    @outcome is some(:reached_82(_, _)) or (is_over and @outcome is not none)
  }

  // A forfeit. Only a program that was late, hung, crashed or resigned loses by one.
  claim if was_open and @outcome is some(:forfeited(loser, _)) {
    (loser == speaker and (heard.is_late or heard.stop is :silent | :crashed | :resigned))
      or @has_lost_by_late_82(before.proposal)
  }

  if @outcome is not none { return }
  boards = heard.boards_after(@position())
  if @proposal.take() is some(typed) {
    @judge_proposal(typed, boards, heard)
    if @outcome is none { @judge_own_move(boards[1..], heard) }
  } else if @moves.is_empty() and boards.size > 1 and not heard.boards.has(position.start) {
    @outcome = dispute(:not_ready, none, :white, account(boards[0], heard), Account {})
  } else {
    @judge_own_move(boards, heard)
  }
}

// Judges a move by its opponent's turn, and that turn's new boards.
fn Game.judge_proposal(edit self, typed: Proposal, boards: [Position], heard: Turn) {
  proved require @outcome is none and is_allowed(typed, @stop_at_82)

  side = @mover()
  has_played_on = boards.size > 1 and @names_new_move(typed, heard)
  is_over = typed.stop is :ended(_) and heard.stop is :ended(_) and not has_played_on

  // A win at 82 comes first, since nothing that follows the move can undo it. But a game that both
  // programs end there is judged as it would be without the option.
  if not is_over and typed.confirmed_win(boards) is some((winner, shown)) {
    @moves.push(Move { pit: typed.pit, position: shown })
    @outcome = :reached_82(winner, shown.row(winner).store)
    return
  }

  // Any other move has to be accepted before a result that it leads to can count.
  match typed.verdict(side, boards, heard, is_over) {
    :rejected(ending) => @outcome = ending
    :accepted(shown) => {
      @moves.push(Move { pit: typed.pit, position: shown })
      @outcome = @outcome_of_move(side, typed.stop, heard.stop, has_played_on)
    }
  }
}

// Whether the move that `side` has just had accepted ends the game, given how both turns ended. If
// only the opponent announces a result, that's found when its own move is judged.
fn Game.outcome_of_move(self, side: Side, own: Stop, other: Stop, has_played_on: Bool) -> Outcome? {
  reason: Reason = match own {
    :ended(_) if other != own => :different_results
    :ended(_) if has_played_on => :played_on
    :ended(result) => return :agreed(result)
    _ if @repetitions() >= max_repetitions => :repetition
    else => return none
  }

  shown = Account { position: @position(), stop: own }
  dispute(reason, none, side, shown, Account { ..shown, stop: other })
}

// Some programs go on showing their own last move, or repeat the one that was typed.
fn Game.names_new_move(self, typed: Proposal, heard: Turn) -> Bool {
  pit = heard.pit else return false
  not heard.repeats_moves or (pit != typed.pit and pit != @moves.last()?.pit)
}

// How often the last accepted position has come up with the same side to move.
fn Game.repetitions(self) -> Int {
  claim result == times_seen(@moves)

  var count = if @position() == position.start and @mover() is :white { 1 } else { 0 }
  for index, move in @moves {
    if move.position == @position() and side_of_move(index) != @mover() { count += 1 }
  }

  count
}

// Proposes the mover's own move, or ends the game if it made none in time. `boards` are those that
// came after the last accepted position.
fn Game.judge_own_move(edit self, boards: [Position], heard: Turn) {
  proved require @outcome is none and @proposal is none
  proved require @moves.size > 0 or boards == heard.boards_after(position.start)
  claim @has_judged_move(boards, heard)
  claim if @proposal is some(made) { @has_right_decisive(made, heard) }

  if proposal.made_in(heard, boards, @position(), @stop_at_82) is some(made) {
    if (made.is_finished() and not made.is_late) or not made.decisive.is_empty() {
      @proposal = made
      return
    }

    if made.is_finished() {
      @outcome = :forfeited(@mover(), :time)
      return
    }
  }

  // In any other state, a mistake in the program's profile could look the same as its failure.
  was_thinking = boards.is_empty() and not (@moves.is_empty() and heard.boards.is_empty())
  @outcome = if was_thinking and forfeit_for(heard.stop) is some(forfeit) {
    :forfeited(@mover(), forfeit)
  } else if heard.stop is :ended(_) {
    dispute(:different_results, none, @mover(), account(boards.last(), heard), @waiting_account())
  } else {
    dispute(:no_move, none, @mover(), account(boards.last(), heard), Account {})
  }
}

// A game only goes on after a move if the program that now waits showed it and asked for the next.
fn Game.waiting_account(self) -> Account {
  Account { position: @moves.last()?.position, stop: :prompt }
}

table forfeit_for(stop: Stop) -> Forfeit? {
  :silent                                     => :time
  :crashed                                    => :crash
  :resigned                                   => :resignation
  :prompt or :ended(_) or :refused or :exited => none
}
