const csi = "\u{1b}["

fn Screen.lines_of(edit self, output: [u8]) -> List<Text> {
  @receive(output)
  var lines = List<Text>()
  while @next_line() is some(line) { lines.push(line) }
  lines
}

fn lines(output: Str) -> List<Text> {
  var screen = Screen(20, 4)
  screen.lines_of(output)
}

test "lines are read as they're finished, even if they then scroll away" {
  expect lines("1\r\n2\r\n\r\n3\r\n4\r\n5\r\n6") == ["1", "2", "3", "4", "5"]
}

test "colors, titles and skipped spaces don't split a line" {
  expect lines("{csi}31m9{csi}0m{csi}2C9\u{1b}]0;title\u{7}\t9\r\n") == ["9  9    9"]
}

test "a line isn't split where the cursor is placed further along it" {
  expect lines("Me{csi}1;5H9{csi}9G12\r\n") == ["Me  9   12"]
}

test "a line is read before it's erased" { expect lines("Thinking{csi}2K\r") == ["Thinking"] }

test "a line is read before the screen is cleared" {
  expect lines("I play 3{csi}2J{csi}Hnext{csi}3;1H") == ["I play 3", "next"]
}

test "a line that's changed in place is read whole" {
  expect lines("9 9 9\r\n{csi}1;3H0{csi}4;1H") == ["9 9 9", "9 0 9"]
}

test "a line that wraps is read as one" {
  expect lines("123456789 123456789 1234567890123456789012\r\n")
    == ["123456789 123456789 1234567890123456789012"]
}

test "the question is what's left of the cursor, even if that's hidden" {
  var screen = Screen(20, 4)
  _ = screen.lines_of("{csi}?25l| Жүріс?      |{csi}1;10H")
  expect screen.text_before_cursor() == "| Жүріс?"
}

test "a question may end in the last column" {
  var screen = Screen(5, 4)
  _ = screen.lines_of("Move?")
  expect screen.text_before_cursor() == "Move?"
}

test "a question that has been answered isn't read again" {
  var screen = Screen(20, 4)
  _ = screen.lines_of("Move? ")
  screen.mark_answered()
  expect screen.text_before_cursor() == ""
  expect screen.lines_of("I play 3\r\nMove? ") == [" I play 3"]
  expect screen.text_before_cursor() == "Move?"
}

test "a program that asks where the cursor is gets an answer" {
  var screen = Screen(20, 4)
  _ = screen.lines_of("a\r\nbc{csi}6n")
  expect screen.take_replies() == "{csi}2;3R"
}

test "a sequence that never ends isn't kept" {
  var screen = Screen(20, 4)
  _ = screen.lines_of(each("\u{1b}]", csi) + "1".repeat(100_000))
  expect screen.unread.size == screen.offset
}

test "half a character isn't completed by a byte that comes after a sequence" {
  var screen = Screen(20, 4)
  expect screen.lines_of([0xe4, 0xb8, 0x1b, 0xaf, '\r']) == ["\u{fffd}\u{fffd}"]
}

type Gap = spaces | forward | to_column | to_position

// Moves the cursor along the second row. Columns are counted from 0.
fn Gap.output(self, from: Int, to: Int) -> Text {
  match self {
    :spaces => " ".repeat(to - from)
    :forward => "{csi}C".repeat(to - from)
    :to_column => "{csi}{to + 1}G"
    :to_position => "{csi}2;{to + 1}H"
  }
}

table Departure | output: Str {
  newline       | "\r\n"
  line_start    | "\u{1b}[2;1H"
  row_above     | "\u{1b}[1;99H"
  row_below     | "\u{1b}[3;99f"
  clear_screen  | "\u{1b}[2J"
  erase_line    | "\u{1b}[2K"
  erase_left    | "\u{1b}[1K"
  other_screen  | "\u{1b}[?1049h"
}

type GapWidth = Int where 0 <= it <= 3
type Cells = List<(Gap, GapWidth)> where it.size <= 9

test "a line is read once and whole, however it's spaced and left" (
  cells: Cells,
  margin: GapWidth,
  departure: Departure,
) {
  var line = "Me", output = "\r\nMe"
  for (gap, width) in cells {
    output += gap.output(line.size, line.size + width) + "9"
    line += " ".repeat(width) + "9"
  }

  var screen = Screen(line.size + margin, 4)
  expect screen.lines_of(output).is_empty()
  expect screen.text_before_cursor() == line
  expect screen.lines_of(departure.output) == [line]
}

// Bytes that make up sequences and characters, to be put together in any order.
const alphabet = concat(["\u{1b}[](PHJmh?2; \r\n\u{7}\u{8}\u{18}\u{7f}ү丯\u{9b}", [0xff]])

test "how the output is cut into reads makes no difference" (choices: List<u8>) {
  output = choices.map(choice => alphabet[choice % alphabet.size]) + ['\r']
  var whole = Screen(6, 3), cut = Screen(6, 3), found = List<Text>()
  for byte in output {
    found += cut.lines_of([byte])
    _ = cut.text_before_cursor()
  }

  expect found == whole.lines_of(output)
  expect cut.rows() == whole.rows()
}
