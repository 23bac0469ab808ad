// Cuts a terminal's input into runs of text and whole control sequences.

// What's `ignored` changes nothing on the screen, like a window's title or a broken sequence.
// Whether `places_cursor` leaves the line depends on where the cursor was.
pub type Kind = text | leaves_line | stays_on_line | places_cursor | ignored

const escape: u8 = 0x1b
const bell: u8 = 0x07

// No real sequence that draws is this long, and one that never ends mustn't fill the memory.
const max_sequence_bytes = 4096

const printable = ascii_set_where(c => c is ' '..='~')
const parameters = ascii_set_where(c => c is ' '..='?')
const intermediates = ascii_set_where(c => c is ' '..='/')

// Moving right along a line doesn't leave it, since that's a short way to write spaces.
const leaving_controls = ascii_set("\r\n\u{8}\u{b}\u{c}")
const leaving_escapes = ascii_set("DEM8c")
const leaving_commands = ascii_set("ABDEFJLMSTderu")
const placing_commands = ascii_set("GHf`")

// These take away what has just been written, by erasing it or by switching screens.
const wiping_commands: List<Text> = [
  "1K", "2K", "?47h", "?47l", "?1047h", "?1047l", "?1049h", "?1049l",
]

// Returns the kind and the size of what comes first, or none if more bytes are needed to tell.
pub fn first(bytes: [u8]) -> (Kind, Size)? {
  claim if result is some((_, size)) { size <= bytes.size }

  byte = try bytes.first()
  if byte == escape {
    if first_escape(bytes.first_items(max_sequence_bytes)) is some(found) { return found }
    return if bytes.size < max_sequence_bytes { none } else { (:ignored, max_sequence_bytes) }
  }

  if is_control(byte) { return (kind_by(leaving_controls, byte), 1) }
  size = bytes.find_where(is_control) else bytes.trim_partial_char().size
  if size == 0 { none } else { (:text, size) }
}

fn is_control(byte: u8) -> Bool { byte < ' ' or byte == 0x7f }

fn kind_by(leaving: AsciiSet, byte: u8) -> Kind {
  if leaving.has(byte) { :leaves_line } else { :stays_on_line }
}

fn first_escape(bytes: [u8]) -> (Kind, Size)? {
  match try bytes.get(1) {
    '[' => first_command(bytes)
    ']' | 'P' | 'X' | '^' | '_' => {
      // A string ends with a bell, or with ESC \, which is then taken as a sequence of its own.
      (:ignored, 2 + try bytes[2..].find_where(byte => byte == bell or byte == escape))
    }
    else => ending_at(bytes, bytes.skip(1, intermediates), leaving_escapes)
  }
}

fn first_command(bytes: [u8]) -> (Kind, Size)? {
  end = bytes.skip(2, parameters)
  if placing_commands.has(try bytes.get(end)) { return (:places_cursor, end + 1) }
  if wiping_commands.any(command => command.bytes == bytes[2..end + 1]) {
    return (:leaves_line, end + 1)
  }

  ending_at(bytes, end, leaving_commands)
}

fn ending_at(bytes: [u8], end: Size, leaving: AsciiSet) -> (Kind, Size)? {
  last = try bytes.get(end)
  if printable.has(last) { (kind_by(leaving, last), end + 1) } else { (:ignored, end) }
}
