// Spots the move that stops a game at 82 stones, in a turn that's still being read.
import ./game { Game }
import ./position { Position }
import ./proposal { Proposal }
import ./turn { Turn }

pub type Watch { agreed: Position, typed: Proposal? }

// It's `settled` once both programs have shown it, unless they may yet both announce a result.
pub type Sighting = unseen | shown | settled

// For the awaited side's turn.
pub fn of(state: Game) -> Watch? {
  if state.stop_at_82 { Watch { agreed: state.position(), typed: state.proposal } } else { none }
}

pub fn Watch.look(self, so_far: Turn) -> Sighting {
  var boards = so_far.boards_after(@agreed)
  if @typed is some(typed) and not boards.is_empty() {
    if typed.confirmed_win(boards) is some((_, shown)) {
      may_be_sowing = shown != typed.move_board and shown != typed.count_board
      return if typed.stop is :ended(_) or may_be_sowing { :shown } else { :settled }
    }

    _ = boards.remove(0)
  }

  has_82 = (boards + so_far.wins_glimpsed(@agreed)).any(board => board.side_with_82() is not none)
  if has_82 and so_far.pit is not none { :shown } else { :unseen }
}

// Puts a move to 82 stones back in a turn, if it stood through a pause and then left the screen.
pub fn Watch.restore_win(self, take heard: Turn) -> Turn {
  // No board or move is made up, and the turn still ends as it did.
  claim every board in result.boards {
    (old heard).boards.has(board)
      or (old heard).wiped_board == board
      or any glimpse in (old heard).glimpses { glimpse.board == board }
  }

  claim result.pit == (old heard).pit or result.pit == (old heard).glimpses.last()?.pit
  claim result == Turn { ..old heard, boards: result.boards, pit: result.pit }

  if @typed is some(typed) and typed.glimpsed_win(heard, @agreed) is some(win) {
    heard.boards = [win] + heard.boards_after(@agreed)
  }

  // The program's own move has to have been named, and drawn in time.
  var stood = heard.wins_glimpsed(@agreed)
  if heard.wiped_board is some(wiped) and wiped != @agreed { stood.push(wiped) }
  if not stood.any(board => heard.shows_82_in_time(board)) { return heard }
  pit = heard.glimpses.last()?.pit else return heard
  if heard.pit is none or heard.wiped_board is not none { heard.pit = pit }
  if heard.wiped_board is some(wiped) and wiped != heard.boards.last() { heard.boards.push(wiped) }
  heard
}
