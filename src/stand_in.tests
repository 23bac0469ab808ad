// Scripts for the sample program, which take it through a game that's planned in advance.
import exec { Script, ScriptStep }
import ./helpers { board, drawing, stores }
import ./position { PitNumber, Position, Side }

pub data PlannedMove { pit: PitNumber, thinks: Duration = 0s }

// The last move ends in a draw. The first `opening_size` are typed.
pub data Plan { moves: List<PlannedMove>, opening_size: Int, reaches_82_at: Int? = none }

// Move n leads to `board(n)`, until White has 82 stones.
pub fn Plan.position_after(self, index: Size) -> Position {
  if @reaches_82_at is some(first) and index >= first { return stores(u32(82 + index - first), 40) }
  board(u32(index + 1))
}

// A program takes this long to start, and again to take the side that waits.
pub const setup_time = 1s

// The program goes on only if it gets the right keys, which for taking a side are "go NAME"
// and "wait NAME". It draws the wrong board for the move whose index is `wrong_at`.
pub fn Plan.script(self, name: Str, side: Side, wrong_at: Int? = none) -> Script {
  var steps: List<ScriptStep> = [:sleep(setup_time)]
  for index, move in @moves {
    mover: Side = if index % 2 == 0 { :white } else { :black }
    is_opening = index < @opening_size
    computer = if is_opening { Side.black } else { side }
    labels = if mover == computer { "abcdefghi" } else { "987654321" }
    label = labels[move.pit - 1..move.pit]
    if index > 0 and index == @opening_size {
      steps += if mover == side {
        asks("go {name}")
      } else {
        asks("wait {name}") + [:sleep(setup_time)]
      }
    }

    if is_opening or mover != side {
      steps += asks(label)
    } else {
      steps += [:sleep(move.thinks), :stdout("I play {label}\r\n")]
    }

    shown = if index == wrong_at { board(9) } else { @position_after(index) }
    steps.push(:stdout(drawing(shown, computer)))
  }

  Script { steps: steps + [:stdout("Draw\r\n"), :read_to_end] }
}

fn asks(keys: Str) -> List<ScriptStep> {
  [:stdout("Move? "), :read_until("{keys}\r"), :stdout("\r\n")]
}
