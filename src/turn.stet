// What a program says between one thing that's typed and the next, in the referee's own terms.
import ./position { PitNumber, Position, Side, all_stones }

pub table Result | score: Str | words: Str {
  white_wins     | "1-0"      | "White has won"
  black_wins     | "0-1"      | "Black has won"
  draw           | "1/2-1/2"  | "it's a draw"
}

pub table win_for(side: Side) -> Result {
  :white => :white_wins
  :black => :black_wins
}

// How a turn ends. A program is `silent` if it did none of the other things in time.
pub type Stop = prompt | ended(Result) | resigned | refused | crashed | exited | silent

pub fn Stop.describe(self) -> Text {
  match self {
    :prompt => "asked for a move"
    :ended(result) => "said that {result.words}"
    :resigned => "resigned"
    :refused => "refused what was typed"
    :crashed => "crashed"
    :exited => "quit"
    :silent => "never asked for a move"
  }
}

// A board with 82 stones in a store, which was drawn before its program's time ran out.
pub data Win {
  board: Position,
  has_stood: Bool,  // whether it was drawn in place and seen at a pause
}

// showing.stet decides which of a program's boards a turn has.
pub data Turn {
  boards: List<Position> = [],    // those that are compared with the opponent's, in order
  later_board: Position? = none,  // the last that was shown, if it wasn't read as one of those
  pit: PitNumber? = none,         // the move that it announced
  stop: Stop = :prompt,
  is_late: Bool = false,
  repeats_moves: Bool = false,  // whether this program also names moves that were made earlier

  // These are only filled in if the game stops at 82 stones.
  wins: List<Win> = [],          // a late turn has none unless `pit` was named in time too
  time_after_82: Duration = 0s,  // how long it went on after showing a move that stops the game
}

pub fn Turn.last_board(self) -> Position? { @later_board else @boards.last() }

pub fn Turn.has_win(self, board: Position) -> Bool { @wins.any(win => win.board == board) }

pub fn Turn.shows_82_in_time(self, board: Position) -> Bool {
  board.side_with_82() is not none and (not @is_late or @has_win(board))
}

// The wins that stood through a pause with all their stones, other than the agreed position.
pub fn Turn.wins_that_stood(self, agreed: Position) -> List<Position> {
  claim every board in result {
    board != agreed and board.stones() == 162 and @wins.has(Win { board, has_stood: true })
  }

  claim every win in @wins {
    if win.has_stood and win.board != agreed and win.board.stones() == 162 { result.has(win.board) }
  }

  @wins
    .filter(win => win.has_stood)
    .map(win => win.board)
    .filter(board => board != agreed and board.stones() == all_stones)
}

// The boards that came after the last drawing of the position that's already agreed.
pub fn Turn.boards_after(self, agreed: Position) -> List<Position> {
  claim every board in result { @boards.has(board) and board != agreed }
  claim if not @boards.has(agreed) { result == @boards }
  claim if @boards.has(agreed) {
    result.size < @boards.size
      and @boards[@boards.size - result.size - 1] == agreed
      and @boards[@boards.size - result.size..] == result
  }

  last = @boards.find_last_where(board => board == agreed) else return @boards
  copy @boards[last + 1..]
}
