// The terminal codes that the tests' programs write. Rows and columns are counted from 1.

pub const clear_screen = "\u{1b}[2J"
pub const reset_terminal = "\u{1b}c"
pub const ask_for_cursor = "\u{1b}[6n"

// Erases from the cursor to the end of its row.
pub const erase_rest = "\u{1b}[K"

// Writes over what's there, and leaves the rest of the row.
pub fn at(row: Int, column: Int, text: Str) -> Text { "\u{1b}[{row};{column}H{text}" }

// Replaces this row, and one below it for each further line of the text.
pub fn on_row(row: Int, text: Str) -> Text {
  at(row, 1, text.replace("\r", "{erase_rest}\r") + erase_rest)
}
