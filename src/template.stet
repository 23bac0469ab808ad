// Reads a position from the lines on which a program draws its board.
import ./pattern { Hole, Pattern, Tokens, Word }
import ./position { PitNumber, Position, Side, Stones, pits_in_row }

// What a program calls one side's pits, from 1 to 9.
pub type Labels = [Text; pits_in_row]

// How a program writes things in one game, in which it plays the side `computer`.
pub data Notation {
  computer: Side,
  white_pits: Labels,
  black_pits: Labels,
  tuzdyk: List<Text> = [],     // drawn in a pit that has been captured
  empty: List<Text> = [],      // drawn in place of 0
  no_tuzdyk: List<Text> = [],  // written in place of a label until a side has a tuzdyk
}

pub fn Notation.labels(self, side: Side) -> read Labels {
  if side is :white { @white_pits } else { @black_pits }
}

// Each of a side's labels, standing for its pit's number.
pub fn Notation.label_words(self, side: Side) -> List<Word> {
  List.filled_by(pits_in_row, index => Word(@labels(side)[index], index + 1))
}

// `tuzdyk` is a place beside the board that names the pit which that side has captured.
type Slot = pit(Side, PitNumber) | store(Side) | tuzdyk(Side)

// The value of a mark that isn't a number: a captured pit, or no label in a `tuzdyk` slot.
const mark = -1

pub type Template { lines: List<Pattern<Slot>> }

pub type Mistake = blank_line | missing(Text) | repeated(Text)

// A blank mark that could be read in the wrong place, on this line of the board.
pub data UnclearBlank { field: Text, line_number: Int }

pub fn Template.new(source: [Text], notation: Notation) -> Template {
  if source.any(line => line.is_blank()) { fail Mistake.blank_line }
  lines = source.map(line => pattern.parse(line, name => notation.hole_named(name)))
  slots = lines.flat_map(line => line.keys())
  for side in Side.all {
    for slot in slots_of(side) {
      count = slots.count(other => other == slot)
      if count == 0 and slot is not :tuzdyk(_) { fail Mistake.missing(notation.describe(slot)) }
      if count > 1 { fail Mistake.repeated(notation.describe(slot)) }
    }
  }

  for index, line in lines {
    if line.unclear_blank() is some(slot) {
      fail UnclearBlank { field: notation.blank_field(slot), line_number: index + 1 }
    }
  }

  Template { lines }
}

// The field whose mark lets this slot be blank.
fn Notation.blank_field(self, slot: Slot) -> Text {
  match slot {
    :pit(_, _) => if @empty.any(text => text.is_blank()) { "empty" } else { "tuzdyk" }
    :store(_) => "empty"
    :tuzdyk(_) => "no_tuzdyk"
  }
}

fn slots_of(side: Side) -> List<Slot> {
  List.filled_by(pits_in_row, index => Slot.pit(side, index + 1)) + [:store(side), :tuzdyk(side)]
}

fn Notation.describe(self, slot: Slot) -> Text {
  match slot {
    :pit(side, number) => "{@owner(side)} pit {number}"
    :store(side) => "{@owner(side)} store"
    :tuzdyk(side) => "{@owner(side)} tuzdyk"
  }
}

fn Notation.owner(self, side: Side) -> Text {
  "{side.title}'s ({if side == @computer { "the computer's" } else { "the human's" }})"
}

// A name is an owner's letter, and then a pit's number, s for the store or t for the tuzdyk.
fn Notation.hole_named(self, name: Str) -> Hole<Slot>? {
  [owner, place] = name.bytes else return none
  side: Side = match owner {
    'c' => @computer
    'h' => @computer.other()
    'w' => :white
    'b' => :black
    else => return none
  }

  zeros = @empty.map(text => Word(text, 0))
  match place {
    's' => Hole { key: Slot.store(side), words: zeros, takes_count: true }
    't' => Hole { key: Slot.tuzdyk(side), words: @label_words(side.other()) + marks(@no_tuzdyk) }
    '1'..='9' => Hole {
      key: Slot.pit(side, Int(place - '0')),
      words: zeros + marks(@tuzdyk),
      takes_count: true,
    }
    else => none
  }
}

fn marks(texts: [Text]) -> List<Word> { texts.map(text => Word(text, mark)) }

pub fn Template.height(self) -> Int { @lines.size }

// How far apart two boards have to be for each to have its own numbers. They may share a border.
pub fn Template.min_spacing(self) -> Int {
  first = @lines.find_where(line => not line.keys().is_empty()) else panic("a board has holes")
  last = @lines.find_last_where(line => not line.keys().is_empty()) else first
  last - first + 1
}

pub fn Template.has_line(self, line: [Text]) -> Bool { @lines.any(each => each.matches(line)) }

// Returns the position if these lines, and no others, are a board.
pub fn Template.read(self, lines: [Tokens]) -> Position? {
  if lines.size != @lines.size { return none }
  var shown = Position {}
  for index, line in @lines {
    for capture in try line.read(lines[index]) {
      match capture.key {
        :pit(side, number) => {
          edit pit = shown.row(side).pits[number - 1]
          if capture.value == mark {
            pit.is_tuzdyk = true
          } else {
            pit.stones = try Stones.of(capture.value)
          }
        }
        :store(side) => shown.row(side).store = try Stones.of(capture.value)
        :tuzdyk(side) => if capture.value != mark {
          shown.row(side.other()).pits[capture.value - 1].is_tuzdyk = true
        }
      }
    }
  }

  shown
}

// Returns the lowest board among a screen's lines.
pub fn Template.find(self, lines: [Tokens]) -> Position? {
  for end in reverse @lines.size..=lines.size {
    if @read(lines[end - @lines.size..end]) is some(shown) { return shown }
  }

  none
}
