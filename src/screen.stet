// The terminal that a program writes to, read a line at a time as a person would see it.
//
// A line is finished when the cursor leaves it or goes back along it, or when it's wiped. It's read
// before anything that may scroll or clear the screen.
import extra/tui
import ./sequences

pub type Screen {
  pane: tui.Pane,
  unread: List<u8> = [],
  offset: Size = 0,          // how much of `unread` has been drawn
  is_written: Bool = false,  // whether the cursor's line has text that hasn't been read
  answered: Text = "",       // the question on the cursor's line, once something has been typed
  replies: Text = "",
}

pub fn Screen.new(columns: tui.Dimension, rows: tui.Dimension) -> Screen {
  Screen { pane: tui.Pane.new(columns, rows, 0) }
}

// Adds output, which `next_line` then draws.
pub fn Screen.receive(edit self, bytes: [u8]) {
  @unread.remove_range(0, @offset)
  @offset = 0
  @unread.extend(bytes)
}

// Draws as far as the end of the next line that has been written to, and returns that line.
pub fn Screen.next_line(edit self) -> Text? {
  loop {
    (kind, size) = try sequences.first(@unread[@offset..])
    if kind is :leaves_line {
      if @finish_line() is some(line) { return line }
      @answered = ""
    }

    if kind is :text { @is_written = true }

    // The pane never gets half a character or sequence, so it can always be asked for the cursor.
    whole = @unread[@offset..@offset + size].utf8_lossy()
    @offset += size
    if kind is :places_cursor {
      if @place_cursor(whole) is some(line) { return line }
    } else if kind is not :ignored {
      @replies.add(@pane.push(whole))
    }
  }
}

// Returns the line that this finishes, if any.
fn Screen.place_cursor(edit self, command: Str) -> Text? {
  (row, column) = @cursor()
  _ = @pane.push(command)
  (new_row, new_column) = @cursor()
  line = if new_row != row or new_column < column { @finish_row(row) } else { none }
  @answered = ""
  line
}

// Returns the cursor's line if it has been written to since it was last returned.
pub fn Screen.finish_line(edit self) -> Text? {
  if @is_written { @finish_row(@cursor().0) } else { none }
}

fn Screen.finish_row(edit self, row: Size) -> Text? {
  if not @is_written { return none }
  @is_written = false
  (@wrapped_above(row) + @row_text(row)).trim_prefix(@answered).trim_end()
}

// What a person would take to be the question, if the program now waited.
pub fn Screen.text_before_cursor(edit self) -> Text {
  (row, column) = @cursor()
  is_at_edge = column == @pane.columns - 1  // There the cursor stays on what was last written.
  var text = @wrapped_above(row), width = 0
  for char in @row_text(row).chars {
    if width >= column and not is_at_edge { break }
    text.push_char(char)
    width += tui.display_width("{char}")
  }

  text.trim_prefix(@answered).trim_end()
}

// Call this on typing, so that the question isn't read again as part of what follows it.
pub fn Screen.mark_answered(edit self) {
  @answered = ""
  @answered = @text_before_cursor()
  @is_written = false
}

// What the terminal has to send back, for a program that has asked where the cursor is, say.
pub fn Screen.take_replies(edit self) -> Text { replace(edit @replies, "") }

// Every row, without the blank ones at the bottom.
pub fn Screen.rows(self) -> List<Text> {
  var rows = List.filled_by(@pane.rows, row => Text(@row_text(row).trim_end()))
  while rows.last() == "" { _ = rows.pop() }
  rows
}

// A row ends with a newline unless it wraps.
fn Screen.row_text(self, row: Size) -> Text {
  @pane.row(@pane.lines_scrolled + row).map(run => run.text).join("")
}

// The earlier rows of a line that was too long for one.
fn Screen.wrapped_above(self, row: Size) -> Text {
  var text = ""
  for above in reverse 0..row {
    part = @row_text(above)
    if part.ends_with("\n") { break }
    text = part + text
  }

  text
}

// The row and the column, from 0. A pane only tells where a hidden cursor is as a terminal would.
fn Screen.cursor(edit self) -> (Size, Size) {
  parse_report(@pane.push("\u{1b}[6n")) else panic("a pane reports its cursor between sequences")
}

fn parse_report(report: Str) -> (Size, Size)? {
  (row, column) = (try report.strip_prefix("\u{1b}[")).trim_suffix("R").cut(';')
  (try Size.of((try row.to_int()) - 1), try Size.of((try column?.to_int()) - 1))
}
