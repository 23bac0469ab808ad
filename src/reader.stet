// Makes a turn out of a program's output. It's told when the output pauses, and keeps no time.
import ./dialect { Dialect }
import ./pattern { Tokens, tokenize }
import ./position { Position }
import ./screen { Screen }
import ./turn { Glimpse, Stop, Turn }

// A turn shows at most the old position, the opponent's move, its own move and the final count. Of
// a program that draws more, the first three and the latest are kept.
const max_boards = 4

// This is enough for a question after each stone that's sown. Waiting for one is off the clock, so
// there has to be a limit.
const max_answers = 200

// A turn is `open` until it stops, or until the first new board after an ending. It's `trailing`
// from that board until a new game begins.
type Phase = open | trailing | closed

// All that's forgotten between turns.
data Progress {
  turn: Turn = Turn {},
  stop: Stop? = none,
  phase: Phase = :open,
  recent_lines: List<Tokens> = [],
  lines_since_board: Int? = none,
  answers_given: Int = 0,
  follows_cue: Bool = false,  // whether the last line said that the board is drawn
}

pub type Reader {
  pub dialect: Dialect,
  pub screen: Screen,
  progress: Progress = Progress {},
  repeats_moves: Bool,  // true if it draws in place, or has ever named two pits in one turn
}

pub fn Reader.new(take dialect: Dialect, take screen: Screen) -> Reader {
  Reader { repeats_moves: dialect.draws_in_place(), dialect, screen }
}

// Call this on typing a move or a command.
pub fn Reader.begin_turn(edit self) {
  @screen.mark_answered()
  @progress = Progress {}
}

pub fn Reader.stop(self) -> Stop? { @progress.stop }

// Some programs draw the last position after they say who has won.
pub fn Reader.may_get_final_board(self) -> Bool {
  @progress.stop is some(:ended(_)) and @progress.phase is not :closed
}

pub fn Reader.receive(edit self, output: [u8]) {
  @screen.receive(output)
  while @screen.next_line() is some(line) { @read_line(tokenize(line)) }
}

// Call this when the output has paused, since only then can an unfinished line be taken for a
// question. Returns the keys that answer it, unless it ends the turn.
pub fn Reader.pause(edit self) -> Text? {
  @note_standing_board()
  if @progress.stop is not none { return none }
  var line = tokenize(@screen.text_before_cursor())
  if line.is_empty() { line = try @progress.recent_lines.last() }
  @read_announcement(line)
  if @progress.stop is not none { return none }
  if @dialect.answer_to(line) is some(keys) { return @answer(keys) }
  if @dialect.is_prompt(line) { @stop_at(:prompt) }
  none
}

// Call this when there will be no more output.
pub fn Reader.close(edit self) {
  if @screen.finish_line() is some(line) { @read_line(tokenize(line)) }
}

// `otherwise` is how the turn ends if the program's output didn't end it.
pub fn Reader.end_turn(edit self, otherwise: Stop) -> Turn {
  @read_screen()
  Turn { ..@progress.turn, stop: @progress.stop else otherwise, repeats_moves: @repeats_moves }
}

// The turn as it would be if there were no more output.
pub fn Reader.peek(self) -> Turn {
  var ahead = copy self
  ahead.close()
  ahead.end_turn(:silent)
}

fn Reader.answer(edit self, take keys: Text) -> Text? {
  if @progress.answers_given >= max_answers {
    @stop_at(:refused)
    return none
  }

  @progress.answers_given += 1
  @progress.recent_lines.clear()
  @screen.mark_answered()
  keys
}

fn Reader.read_line(edit self, line: Tokens) {
  if line.is_empty() { return }
  edit recent = @progress.recent_lines
  if recent.size == @dialect.board.height() { _ = recent.remove(0) }
  recent.push(line)
  if not @dialect.draws_in_place() { @read_printed_board() }
  @read_announcement(line)
}

// If its rows look alike, the end of one board and the start of the next would pass for a third.
fn Reader.read_printed_board(edit self) {
  if edit @progress.lines_since_board is some(lines) { lines += 1 }
  board = @dialect.board.read(@progress.recent_lines) else return
  if @progress.lines_since_board is some(lines) and lines < @dialect.board.min_spacing() { return }
  @progress.lines_since_board = 0
  @note_board(board)
}

fn Reader.read_announcement(edit self, line: [Text]) {
  if @note_pit(line) and edit @progress.turn.glimpses.last() is some(glimpse) {
    glimpse.pit = @progress.turn.pit
  }

  @note_cue(line)
  if @progress.stop is none and @dialect.stop_announced(line) is some(stop) { @stop_at(stop) }
}

// A cue may hold a counter that's rewritten all the time. The program would have to wait, on its
// clock, if the same board were searched for after each.
fn Reader.note_cue(edit self, line: [Text]) {
  is_cue = @dialect.says_board_is_drawn(line)
  if is_cue and (not @progress.follows_cue or @dialect.board.has_line(line)) {
    @note_board(@dialect.board.find(@screen_lines()))
  }

  @progress.follows_cue = is_cue
}

fn Reader.stop_at(edit self, stop: Stop) {
  @read_screen()
  @progress.stop = stop
  if stop is not :ended(_) { @progress.phase = :closed }
}

// A program that draws in place doesn't write again what's already there, such as the same move.
fn Reader.read_screen(edit self) {
  if not @dialect.draws_in_place() { return }
  lines = @screen_lines()
  for line in lines { _ = @note_pit(line) }
  @note_board(@dialect.board.find(lines))
}

// A board that's drawn in place may be gone by the time that the screen is read.
fn Reader.note_standing_board(edit self) {
  if not @dialect.draws_in_place() or @progress.phase is :closed { return }
  lines = @screen_lines()
  board = @dialect.board.find(lines) else return
  if board == position.start {
    is_new = @progress.turn.last_board() is some(last) and last != board
    if is_new and @progress.stop is not none { @progress.phase = :closed }
    return
  }

  edit heard = @progress.turn
  heard.wiped_board = board
  if board.side_with_82() is not none {
    pit = lines.filter_map(line => @dialect.pit_announced(line)).last() else heard.pit
    glimpse = Glimpse { board, pit, follows: heard.boards.last_where(other => other != board) }
    if heard.glimpses.last() != glimpse { heard.glimpses.push(glimpse) }
  }
}

fn Reader.screen_lines(self) -> List<Tokens> {
  @screen.rows().map(row => tokenize(row)).filter(line => not line.is_empty())
}

// Returns whether the line is taken to name the move.
fn Reader.note_pit(edit self, line: [Text]) -> Bool {
  if @progress.phase is not :open { return false }
  pit = @dialect.pit_announced(line) else return false
  if @progress.turn.pit is some(earlier) and earlier != pit { @repeats_moves = true }
  @progress.turn.pit = pit
  true
}

fn Reader.note_board(edit self, found: Position?) {
  board = found else return
  (phase, stop) = (@progress.phase, @progress.stop)
  edit heard = @progress.turn
  if phase is :closed { return }
  if board != position.start { heard.wiped_board = none }
  if phase is :open and heard.boards.last() == board { return }

  // After its ending, a program may draw more boards, or go straight on to a new game.
  if stop is not none and board == position.start {
    @progress.phase = :closed
  } else if phase is :trailing {
    heard.trailing_board = board
  } else {
    if heard.boards.size == max_boards { _ = heard.boards.pop() }
    heard.boards.push(board)
    if stop is not none { @progress.phase = :trailing }
  }
}
