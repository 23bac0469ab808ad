// Scripts for the programs that the tests run. A script is put together with +, as in
// `asks() + shows(1, :black) + says("You win")`.
import exec { Script, ScriptStep }
import ./helpers { board, drawing, stores }
import ./position { PitNumber, Position, Side }
import ./vt100 { at, clear_screen, on_row, reset_terminal }

pub type Steps = List<ScriptStep>

pub fn writes(text: Str) -> Steps { [:stdout(text)] }

pub fn says(line: Str) -> Steps { writes("{line}\r\n") }

pub fn waits(time: Duration) -> Steps {
  if time > 0s { [:sleep(time)] } else { [] }
}

// It goes on only if it gets these keys.
pub fn reads(keys: Str) -> Steps { [:read_until(keys)] }

pub const prompts: Steps = [:stdout("Move? ")]
pub const hangs: Steps = [:read_to_end]

// Prompts, and reads up to these keys and Enter. The cursor stays on the prompt's line.
pub fn asks(keys: Str = "") -> Steps { prompts + reads("{keys}\r") }

// Prints a position as the sample program does when it plays `computer`.
pub fn draws(shown: Position, computer: Side) -> Steps { writes(drawing(shown, computer)) }

pub fn shows(number: u32, computer: Side) -> Steps { draws(board(number), computer) }

// Draws it in place, at the top of the screen.
pub fn redraws(shown: Position, computer: Side) -> Steps {
  writes(on_row(1, drawing(shown, computer)))
}

pub table Wipe | output: Text {
  nothing      | ""
  clear        | clear_screen
  scroll       | at(24, 1, "\r\nError\r\n")
  overwrite    | at(2, 1, "Error")
  reset        | reset_terminal
}

pub table Farewell | line: Str {
  announces        | "White wins\r\n"
  prompts          | "Move? "
  resigns          | "I resign\r\n"
  hangs            | ""
  quits            | ""
}

// How a program ends a game, in the order that it does these things.
pub data Ending {
  boards: List<Position>,
  is_in_place: Bool = false,
  result: (Int, Text)? = none,  // a line that it prints once it has drawn this many boards
  pause: Duration = 0s,         // after each board, and after that line
  wipe: Wipe = :nothing,
  farewell: Farewell = :quits,
  lingers: Duration = 0s,  // before it quits. With any other farewell, it never does
}

pub fn Ending.steps(self, computer: Side) -> Steps {
  var outputs = @boards.map(shown => if @is_in_place {
    redraws(shown, computer)
  } else {
    draws(shown, computer)
  })

  if @result is some((place, line)) { outputs.insert(place, says(line)) }
  farewell = if @is_in_place { at(5, 1, @farewell.line) } else { Text(@farewell.line) }
  outputs.flat_map(output => output + waits(@pause))
    + writes(@wipe.output + farewell)
    + if @farewell is :quits { waits(@lingers) } else { hangs }
}

pub data PlannedMove { pit: PitNumber, thinks: Duration = 0s }

// A game that's planned in advance. The last move ends in a draw. The first `opening_size` are
// typed.
pub data Plan { moves: List<PlannedMove>, opening_size: Int, reaches_82_at: Int? = none }

// Move n leads to `board(n)`, until White has 82 stones.
pub fn Plan.position_after(self, index: Size) -> Position {
  if @reaches_82_at is some(first) and index >= first { return stores(u32(82 + index - first), 40) }
  board(u32(index + 1))
}

// A program takes this long to start, and again to take the side that waits.
pub const setup_time = 1s

// The program goes on only if it gets the right keys, which for taking a side are "go NAME"
// and "wait NAME". It draws the wrong board for the move whose index is `wrong_at`.
pub fn Plan.script(self, name: Str, side: Side, wrong_at: Int? = none) -> Script {
  var steps = waits(setup_time)
  for index, move in @moves {
    mover: Side = if index % 2 == 0 { :white } else { :black }
    is_opening = index < @opening_size
    computer = if is_opening { Side.black } else { side }
    labels = if mover == computer { "abcdefghi" } else { "987654321" }
    label = labels[move.pit - 1..move.pit]
    if index > 0 and index == @opening_size {
      steps += if mover == side {
        asks("go {name}") + says("")
      } else {
        asks("wait {name}") + says("") + waits(setup_time)
      }
    }

    if is_opening or mover != side {
      steps += asks(label) + says("")
    } else {
      steps += waits(move.thinks) + says("I play {label}")
    }

    shown = if index == wrong_at { board(9) } else { @position_after(index) }
    steps += draws(shown, computer)
  }

  Script { steps: steps + says("Draw") + hangs }
}
