// Follows a turn as it's read, for the moment at which it shows a move that stops the game at 82
// stones. That settles whether the move came in time, how much of the turn is charged for, and
// whether the rest of it is worth waiting for.
import ./game { Game }
import ./reader { Reader }
import ./showing { Showing, Stake }
import ./turn { Turn }

// It's `settled` once both programs have shown the move, unless both may yet announce a result.
type Sighting = unseen | shown | settled

pub type Watch {
  stake: Stake?,
  sighting: Sighting = :unseen,
  in_time: Turn = Turn {},   // the turn as it was at the last output that came in time
  looked_at: Duration = 0s,  // the time that had been used at the last output
  time_after_82: Duration = 0s,
}

// For a turn that can't stop a game. It does nothing.
pub const idle = Watch { stake: none }

// For the awaited side's turn.
pub fn of(state: Game) -> Watch {
  if not state.stop_at_82 { return idle }
  Watch { stake: Stake { agreed: state.position(), typed: state.proposal } }
}

// Call this after each output, with the time that the turn has taken so far.
pub fn Watch.look(edit self, source: Reader, used: Duration, is_late: Bool) {
  stake = @stake else return
  @count_to(used)
  so_far = source.peek().turn_at_82(stake)
  @sighting = sighting_in(so_far, stake)
  if not is_late { @in_time = so_far }
}

// Whether nothing that the program goes on to say can change the result.
pub fn Watch.has_seen_enough(self) -> Bool { @sighting is :settled }

// The turn that's to be judged, once all of it has been read.
pub fn Watch.finish(take self, shown: Showing, used: Duration, is_late: Bool) -> Turn {
  @count_to(used)
  whole = if @stake is some(stake) {
    shown.turn_at_82(stake, if is_late { @in_time } else { none })
  } else {
    shown.turn()
  }

  Turn { ..whole, is_late, time_after_82: @time_after_82 }
}

fn Watch.count_to(edit self, used: Duration) {
  if @sighting is not :unseen { @time_after_82 += used - @looked_at }
  @looked_at = used
}

fn sighting_in(so_far: Turn, stake: Stake) -> Sighting {
  var boards = so_far.boards_after(stake.agreed)
  if stake.typed is some(typed) and not boards.is_empty() {
    if typed.confirmed_win(boards) is some((_, shown)) {
      may_be_sowing = shown != typed.move_board and shown != typed.count_board
      return if typed.stop is :ended(_) or may_be_sowing { :shown } else { :settled }
    }

    _ = boards.remove(0)
  }

  own = boards + so_far.wins_that_stood(stake.agreed)
  has_82 = own.any(board => board.side_with_82() is not none)
  if has_82 and so_far.pit is not none { :shown } else { :unseen }
}
