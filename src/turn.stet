// What a program says between one thing that's typed and the next, in the referee's own terms.
import ./position { PitNumber, Position, Side, all_stones }

pub table Result | score: Str | words: Str {
  white_wins     | "1-0"      | "White has won"
  black_wins     | "0-1"      | "Black has won"
  draw           | "1/2-1/2"  | "it's a draw"
}

pub table win_for(side: Side) -> Result {
  :white => :white_wins
  :black => :black_wins
}

// How a turn ends. A program is `silent` if it did none of the other things in time.
pub type Stop = prompt | ended(Result) | resigned | refused | crashed | exited | silent

pub fn Stop.describe(self) -> Text {
  match self {
    :prompt => "asked for a move"
    :ended(result) => "said that {result.words}"
    :resigned => "resigned"
    :refused => "refused what was typed"
    :crashed => "crashed"
    :exited => "quit"
    :silent => "never asked for a move"
  }
}

// A board with 82 stones in a store, which was drawn in place and stood through a pause. It isn't
// one of a turn's `boards`, since the program may have been in the middle of drawing a move.
pub data Glimpse {
  board: Position,
  pit: PitNumber?,     // the move that was named beside it, or since
  follows: Position?,  // the last other board that had been read
}

pub data Turn {
  boards: List<Position> = [],
  pit: PitNumber? = none,  // the move that it announced
  stop: Stop = :prompt,
  is_late: Bool = false,
  repeats_moves: Bool = false,  // whether this program also names moves that were made earlier
  // Only one board after an ending is in `boards`, to be compared. This is the last of any others.
  trailing_board: Position? = none,

  // These are only filled in for a program that draws in place.
  wiped_board: Position? = none,  // the last that stood through a pause, if none was read since
  glimpses: List<Glimpse> = [],

  // These are only filled in if the game stops at 82 stones.
  timely_boards: List<Position> = [],  // those drawn before time ran out, if `pit` was named too
  time_after_82: Duration = 0s,  // how long it went on after showing a move that stops the game
}

pub fn Turn.last_board(self) -> Position? { @wiped_board else @trailing_board else @boards.last() }

pub fn Turn.shows_82_in_time(self, board: Position) -> Bool {
  board.side_with_82() is not none and (not @is_late or @timely_boards.has(board))
}

// The whole positions with 82 stones, other than the agreed one, that stood through a pause. The
// latest comes first.
pub fn Turn.wins_glimpsed(self, agreed: Position) -> List<Position> {
  claim every board in result {
    board != agreed
      and board.stones() == 162
      and any glimpse in @glimpses { glimpse.board == board }
  }

  claim every glimpse in @glimpses {
    if glimpse.board != agreed and glimpse.board.stones() == 162 { result.has(glimpse.board) }
  }

  @glimpses.reversed()
    .map(glimpse => glimpse.board)
    .filter(board => board != agreed and board.stones() == all_stones)
}

// The boards that came after the last drawing of the position that's already agreed.
pub fn Turn.boards_after(self, agreed: Position) -> List<Position> {
  claim every board in result { @boards.has(board) and board != agreed }
  claim if not @boards.has(agreed) { result == @boards }
  claim if @boards.has(agreed) {
    result.size < @boards.size
      and @boards[@boards.size - result.size - 1] == agreed
      and @boards[@boards.size - result.size..] == result
  }

  last = @boards.find_last_where(board => board == agreed) else return @boards
  copy @boards[last + 1..]
}
