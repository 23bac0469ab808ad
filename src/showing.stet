// Keeps what a program shows during one turn, and decides which of its boards count.
//
// A board is *read* when it's printed or, if it's drawn in place, at a cue, a prompt or an ending.
// Those are the boards that are compared with the opponent's. One that's drawn in place may also
// *stand* through a pause, and be gone before it's read. The program may have been in the middle
// of a move, so that board counts in just two ways:
// - It's the program's last board, unless another is read or stands after it.
// - If the game stops at 82 stones and it has them, it may be the move that wins.
import ./position { PitNumber, Position, all_stones }
import ./proposal { Proposal }
import ./turn { Stop, Turn, Win }

// A turn shows at most the old position, the opponent's move, its own move and the final count. Of
// a program that draws more, the first three and the latest are kept.
const max_boards = 4

// A turn is `open` until it stops, or until the first new board after an ending. It's `trailing`
// from that board until a new game begins.
type Phase = open | trailing | closed

// A board that was either read while the turn was trailing, or only stood.
data Later { board: Position, was_read: Bool }

// A board with 82 stones in a store that stood through a pause, whether or not it was read too.
data Glimpse {
  board: Position,
  pit: PitNumber?,     // the move that was named beside it, or since
  follows: Position?,  // the last other board that had been read
}

pub type Showing {
  boards: List<Position> = [],  // those that were read while the turn was open
  later: Later? = none,         // the last board, if it came after those
  glimpses: List<Glimpse> = [],
  pit: PitNumber? = none,
  phase: Phase = :open,
  pub readonly stop: Stop? = none,
  pub readonly repeats_moves: Bool,  // true if it draws in place, or ever named two pits in a turn
}

pub fn Showing.new(repeats_moves: Bool) -> Showing { Showing { repeats_moves } }

pub fn Showing.takes_moves(self) -> Bool { @phase is :open }

pub fn Showing.takes_boards(self) -> Bool { @phase is not :closed }

// For a move that's found on the screen, and may have been there for some time.
pub fn Showing.note_move(edit self, pit: PitNumber) {
  if @pit is some(earlier) and earlier != pit { @repeats_moves = true }
  @pit = pit
}

// For a move that the program has just written.
pub fn Showing.note_new_move(edit self, pit: PitNumber) {
  @note_move(pit)
  if edit @glimpses.last() is some(glimpse) { glimpse.pit = pit }
}

// The first thing that ends a turn counts.
pub fn Showing.note_stop(edit self, stop: Stop) {
  if @stop is not none { return }
  @stop = stop
  if stop is not :ended(_) { @phase = :closed }
}

pub fn Showing.note_read(edit self, board: Position) {
  if @phase is :closed { return }
  if board != position.start { @later = none }
  if @phase is :open and @boards.last() == board { return }

  // After its ending, a program may draw more boards, or go straight on to a new game.
  if @stop is not none and board == position.start {
    @phase = :closed
  } else if @phase is :trailing {
    @later = Later { board, was_read: true }
  } else {
    if @boards.size == max_boards { _ = @boards.pop() }
    @boards.push(board)
    if @stop is not none { @phase = :trailing }
  }
}

// `pit_beside` finds the move that's named on the same screen.
pub fn Showing.note_standing(edit self, board: Position, pit_beside: fn() -> PitNumber?) {
  // The starting position only begins a new game if it's drawn over another.
  if board == position.start {
    is_new = (@later?.board else @boards.last()) is some(last) and last != board
    if is_new and @stop is not none { @phase = :closed }
    return
  }

  @later = Later { board, was_read: false }
  if board.side_with_82() is not none {
    follows = @boards.last_where(other => other != board)
    glimpse = Glimpse { board, pit: pit_beside() else @pit, follows }
    if @glimpses.last() != glimpse { @glimpses.push(glimpse) }
  }
}

// The turn, in a game where 82 stones are nothing special.
pub fn Showing.turn(self) -> Turn {
  Turn {
    boards: @boards,
    later_board: @later?.board,
    pit: @pit,
    stop: @stop else :silent,
    repeats_moves: @repeats_moves,
  }
}

// Where a game that stops at 82 stones had got to when a turn began.
pub data Stake { agreed: Position, typed: Proposal? }

// The turn, in a game that stops at 82 stones. There a win that only stood counts as if it had been
// read, whether it's the move that was typed or the program's own. If the program is late,
// `in_time` is its turn as it was when its time ran out.
pub fn Showing.turn_at_82(self, stake: Stake, in_time: Turn? = none) -> Turn {
  // No board or move is made up, and the turn still ends as it did.
  claim every board in result.boards {
    @boards.has(board) or @later == Later { board, was_read: false } or @has_glimpse_of(board)
  }

  claim result.pit == @pit or result.pit == @glimpses.last()?.pit
  claim result == Turn { ..@turn(), boards: result.boards, pit: result.pit, wins: result.wins }

  // A win is said to have stood just if it did, and none is left out unless it came late.
  claim every win in result.wins {
    if win.has_stood { @has_glimpse_of(win.board) }
  }

  claim every glimpse in @glimpses {
    if in_time is none or any win in result.wins { win.board == glimpse.board } {
      result.wins.has(Win { board: glimpse.board, has_stood: true })
    }
  }

  var boards = @boards_with_typed_win(stake)
  var wins = @wins_with(boards)
  if in_time is some(early) {
    was_named = early.pit == (@winning_pit(wins, stake.agreed) else @pit)
    wins = wins.filter(win => was_named and early.has_win(win.board))
  }

  pit = @winning_pit(wins, stake.agreed)
  if pit is not none and @unread_board() is some(last) and last != boards.last() {
    boards.push(last)
  }

  Turn { ..@turn(), boards, pit: pit else @pit, wins }
}

// The last board, if it only stood.
fn Showing.unread_board(self) -> Position? {
  later = try @later
  if later.was_read { none } else { later.board }
}

// The typed move is the first new board if it wins, and stood before any other new one was read.
fn Showing.boards_with_typed_win(self, stake: Stake) -> List<Position> {
  typed = stake.typed else return @boards
  newer = @turn().boards_after(stake.agreed)
  if typed.confirmed_win(newer) is not none { return @boards }
  early = @glimpses.filter(glimpse => glimpse.follows is none or glimpse.follows == stake.agreed)
  win = typed.decisive.first_where(
    board => board.stones() == all_stones and early.any(glimpse => glimpse.board == board)
  ) else return @boards

  [win] + newer
}

// Those of `boards` that have 82 stones, and then the glimpses from the latest back.
fn Showing.wins_with(self, boards: [Position]) -> List<Win> {
  read = boards.filter(board => board.side_with_82() is not none)
  read.map(board => Win { board, has_stood: false })
    + @glimpses.reversed().map(glimpse => Win { board: glimpse.board, has_stood: true })
}

// The program's own move, if it named one and one of these wins stood. A board that was drawn over
// has to have all its stones, or it was only a step in the sowing.
fn Showing.winning_pit(self, wins: [Win], agreed: Position) -> PitNumber? {
  unread = @unread_board()
  has_won = wins.any(win => {
    win.has_stood
      and win.board != agreed
      and (win.board == unread or win.board.stones() == all_stones)
  })

  if not has_won { return none }
  beside_win = try @glimpses.last()?.pit

  // Once the board has left the screen, any move that's still named there may be an old one.
  if unread is none { @pit else beside_win } else { beside_win }
}

spec fn Showing.has_glimpse_of(self, board: Position) -> Bool {
  any glimpse in @glimpses { glimpse.board == board }
}
