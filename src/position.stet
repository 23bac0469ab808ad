// A togyzkumalak position, in the one orientation that every program's board is translated to.
import unicode

pub const pits_in_row = 9
pub const all_stones = 162
const winning_store = 82

// White moves first.
pub table Side | title: Str {
  white        | "White"
  black        | "Black"
}

pub table Side.other(self) -> Side {
  :white => :black
  :black => :white
}

// Each side numbers its own pits in the direction of sowing.
pub type PitNumber = Int where 1 <= it <= pits_in_row

// A faulty program may show any count, so this isn't limited to 162.
pub type Stones = u32

// A tuzdyk is a pit that the other side has captured.
pub data Pit { stones: Stones = 0, is_tuzdyk: Bool = false }

pub data Row { pits: [Pit; pits_in_row] = [Pit {}; pits_in_row], store: Stones = 0 }
pub data Position { white: Row = Row {}, black: Row = Row {} }

const full_row = Row { pits: [Pit { stones: 9 }; pits_in_row] }
pub const start = Position { white: full_row, black: full_row }

pub fn Position.row(self, side: Side) -> edit Row {
  if side is :white { @white } else { @black }
}

fn Row.stones(self) -> Int { @pits.sum(pit => Int(pit.stones)) + @store }

pub fn Position.stones(self) -> Int {
  claim result
    == @white.pits.sum(pit => Int(pit.stones))
      + @white.store
      + @black.pits.sum(pit => Int(pit.stones))
      + @black.store

  @white.stones() + @black.stones()
}

// The side that can't be caught, since its store has more than half of the stones.
pub fn Position.side_with_82(self) -> Side? {
  if @white.store >= winning_store { return :white }
  if @black.store >= winning_store { :black } else { none }
}

fn Pit.text(self) -> Text {
  if not @is_tuzdyk { "{@stones}" } else if @stones == 0 { "X" } else { "X{@stones}" }
}

// One line, with each side's pits from 1 to 9 and then its store.
pub fn Position.summary(self) -> Text {
  Side.all
    .map(side => "{@row(side).pits.map(pit => pit.text()).join(" ")} ({@row(side).store})")
    .join(" / ")
}

// The board as White sees it.
pub fn Position.diagram(self) -> Text {
  numbers = List.filled_by(pits_in_row, index => "{index + 1}")
  rows = [
    diagram_row("pit", numbers.reversed(), "store"),
    diagram_row("Black", @black.pits.map(pit => pit.text()).reversed(), "{@black.store}"),
    diagram_row("White", @white.pits.map(pit => pit.text()), "{@white.store}"),
    diagram_row("pit", numbers, ""),
  ]

  unicode.format_table(rows, List.filled(pits_in_row + 2, unicode.Align.right))
}

fn diagram_row(title: Text, cells: [Text], store: Text) -> List<Text> {
  [title] + cells.map(cell => cell.pad_start(2)) + [store]
}

// Names the pits and stores in which two positions differ.
pub fn Position.differences(self, other: Position) -> List<Text> {
  var places = List<Text>()
  for side in Side.all {
    for index, pit in @row(side).pits {
      if pit != other.row(side).pits[index] { places.push("{side.title}'s pit {index + 1}") }
    }

    if @row(side).store != other.row(side).store { places.push("{side.title}'s store") }
  }

  places
}
