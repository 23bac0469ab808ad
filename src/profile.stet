// A profile says how to start one program, what it prints and what to type to it.
import json { Json }
import time
import extra/tui
import ./position { Side }
import ./template { Labels }

type Name = Text where is_name(it), "has to be one line of text"
type Command = List<Text> where not it.is_empty(), "has to name a program"
type Patterns = List<Text> where not it.is_empty(), "needs at least one line"
type MoveKeys = Text where it.contains(`{pit}`), "has to contain \{pit}"
type Pause = time.Milliseconds

fn is_name(text: Str) -> Bool {
  not text.is_blank() and not text.char_list().any(char => char.is_unsafe_to_print())
}

pub data Answer { question: Text, keys: Text }

// What has to be added to the command and to the answers to get a certain kind of game.
pub data Setup { arguments: List<Text> = [], answers: List<Answer> = [] }

// How to enter a mode in which the moves of both sides are typed, and how to leave it.
pub data Openings {
  arguments: List<Text> = [],
  answers: List<Answer> = [],
  begin: Text? = none,  // typed at the first prompt
  play: Text,           // makes the program take over the side that's to move
  wait: Text? = none,   // makes it take over the other side
}

// A program labels its pits either by who plays them or by their color.
pub data Pits {
  computer: Labels? = none,
  human: Labels? = none,
  white: Labels? = none,
  black: Labels? = none,
}

pub data Endings {
  computer: List<Text> = [],
  human: List<Text> = [],
  white: List<Text> = [],
  black: List<Text> = [],
  draw: List<Text> = [],
}

pub data Profile is Json {
  name: Name,
  command: Command,
  answers: List<Answer> = [],
  as_white: Setup = Setup {},
  as_black: Setup = Setup {},
  openings: Openings? = none,
  board: Patterns,
  tuzdyk: List<Text> = [],
  empty: List<Text> = [],
  no_tuzdyk: List<Text> = [],
  pits: Pits? = none,
  prompt: Patterns,
  type_move: MoveKeys = "\{pit}\r",
  plays: Patterns,
  refuses: List<Text> = [],
  resigns: List<Text> = [],
  endings: Endings,
  drawn: List<Text>? = none,
  pause_ms: Pause = 20ms,
  rows: tui.Dimension = 24,
  columns: tui.Dimension = 80,
}

// The setup for a game that starts with no opening.
pub fn Profile.setup(self, side: Side) -> read Setup {
  if side is :white { @as_white } else { @as_black }
}

pub fn Openings.setup(self) -> Setup { Setup { arguments: @arguments, answers: @answers } }
