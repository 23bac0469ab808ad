// Finds the boards, moves and questions in a program's output. It's told when the output pauses,
// and keeps no time.
import ./dialect { Dialect }
import ./pattern { Tokens, tokenize }
import ./position { PitNumber }
import ./screen { Screen }
import ./showing { Showing }
import ./turn { Stop }

// This is enough for a question after each stone that's sown. Waiting for one is off the clock, so
// there has to be a limit.
const max_answers = 200

// How far a turn's text has been read.
data Progress {
  recent_lines: List<Tokens> = [],
  lines_since_board: Int? = none,
  answers_given: Int = 0,
  follows_cue: Bool = false,  // whether the last line said that the board is drawn
}

pub type Reader {
  pub dialect: Dialect,
  pub screen: Screen,
  progress: Progress = Progress {},
  shown: Showing,
}

pub fn Reader.new(take dialect: Dialect, take screen: Screen) -> Reader {
  Reader { shown: Showing(repeats_moves: dialect.draws_in_place()), dialect, screen }
}

// Call this on typing a move or a command.
pub fn Reader.begin_turn(edit self) {
  @screen.mark_answered()
  @progress = Progress {}
  @shown = Showing(@shown.repeats_moves)
}

pub fn Reader.stop(self) -> Stop? { @shown.stop }

// Some programs draw the last position after they say who has won.
pub fn Reader.may_get_final_board(self) -> Bool {
  @shown.stop is some(:ended(_)) and @shown.takes_boards()
}

pub fn Reader.receive(edit self, output: [u8]) {
  @screen.receive(output)
  while @screen.next_line() is some(line) { @read_line(tokenize(line)) }
}

// Call this when the output has paused, since only then can an unfinished line be taken for a
// question. Returns the keys that answer it, unless it ends the turn.
pub fn Reader.pause(edit self) -> Text? {
  @note_standing_board()
  if @shown.stop is not none { return none }
  var line = tokenize(@screen.text_before_cursor())
  if line.is_empty() { line = try @progress.recent_lines.last() }
  @read_announcement(line)
  if @shown.stop is not none { return none }
  meaning = try @dialect.meaning_of(line)
  if meaning is :question(keys) { return @answer(keys) }
  if meaning is :prompt { @stop_at(:prompt) }
  none
}

// Call this when there will be no more output.
pub fn Reader.close(edit self) {
  if @screen.finish_line() is some(line) { @read_line(tokenize(line)) }
}

// `otherwise` is how the turn ends if the program's output didn't end it.
pub fn Reader.end_turn(edit self, otherwise: Stop) -> Showing {
  @read_screen()
  var whole = copy @shown
  whole.note_stop(otherwise)
  whole
}

// What the program would have shown if there were no more output.
pub fn Reader.peek(self) -> Showing {
  var ahead = copy self
  ahead.close()
  ahead.read_screen()
  ahead.shown
}

fn Reader.answer(edit self, take keys: Text) -> Text? {
  if @progress.answers_given >= max_answers {
    @stop_at(:refused)
    return none
  }

  @progress.answers_given += 1
  @progress.recent_lines.clear()
  @screen.mark_answered()
  keys
}

fn Reader.read_line(edit self, line: Tokens) {
  if line.is_empty() { return }
  edit recent = @progress.recent_lines
  if recent.size == @dialect.board.height() { _ = recent.remove(0) }
  recent.push(line)
  if not @dialect.draws_in_place() { @read_printed_board() }
  @read_announcement(line)
}

// If its rows look alike, the end of one board and the start of the next would pass for a third.
fn Reader.read_printed_board(edit self) {
  if edit @progress.lines_since_board is some(lines) { lines += 1 }
  board = @dialect.board.read(@progress.recent_lines) else return
  if @progress.lines_since_board is some(lines) and lines < @dialect.board.min_spacing() { return }
  @progress.lines_since_board = 0
  @shown.note_read(board)
}

fn Reader.read_announcement(edit self, line: [Text]) {
  if @pit_in(line) is some(pit) { @shown.note_new_move(pit) }
  @note_cue(line)
  if @shown.stop is none and @dialect.stop_announced(line) is some(stop) { @stop_at(stop) }
}

// A cue may hold a counter that's rewritten all the time. The program would have to wait, on its
// clock, if the same board were searched for after each.
fn Reader.note_cue(edit self, line: [Text]) {
  is_cue = @dialect.says_board_is_drawn(line)
  if is_cue and (not @progress.follows_cue or @dialect.board.has_line(line)) {
    if @dialect.board.find(@screen_lines()) is some(board) { @shown.note_read(board) }
  }

  @progress.follows_cue = is_cue
}

fn Reader.stop_at(edit self, stop: Stop) {
  @read_screen()
  @shown.note_stop(stop)
}

// A program that draws in place doesn't write again what's already there, such as the same move.
fn Reader.read_screen(edit self) {
  if not @dialect.draws_in_place() { return }
  lines = @screen_lines()
  for line in lines {
    if @pit_in(line) is some(pit) { @shown.note_move(pit) }
  }

  if @dialect.board.find(lines) is some(board) { @shown.note_read(board) }
}

// A board that's drawn in place may be gone by the time that the screen is read.
fn Reader.note_standing_board(edit self) {
  if not @dialect.draws_in_place() or not @shown.takes_boards() { return }
  lines = @screen_lines()
  board = @dialect.board.find(lines) else return
  @shown.note_standing(board, () => lines.filter_map(line => @dialect.pit_announced(line)).last())
}

fn Reader.screen_lines(self) -> List<Tokens> {
  @screen.rows().map(row => tokenize(row)).filter(line => not line.is_empty())
}

fn Reader.pit_in(self, line: [Text]) -> PitNumber? {
  if @shown.takes_moves() { @dialect.pit_announced(line) } else { none }
}
