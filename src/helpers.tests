import json
import ./position { Position, Side, start }
import ./profile { Profile }

// A different position for each number from 0 to 9. The referee doesn't know what's legal.
pub fn board(number: u32) -> Position {
  var result = start
  result.white.pits[0].stones -= number
  result.white.store = number
  result
}

// The same, with one stone missing.
pub fn short_board(number: u32) -> Position {
  var result = board(number)
  result.black.pits[8].stones -= 1
  result
}

// A position with these stores, and the rest of the stones in White's pit 1.
pub fn stores(white: u32, black: u32) -> Position {
  var result = Position {}
  result.white.store = white
  result.black.store = black
  result.white.pits[0].stones = 162 - white - black
  result
}

// A program that draws its own row on top, and labels its own pits with letters.
pub const sample_json = `
  {
    "name": "Sample",
    "command": ["sample"],
    "as_white": { "arguments": ["--first"] },
    "answers": [{ "question": "Name?", "keys": "Referee\r" }],
    "board": [
      "Me {c9} {c8} {c7} {c6} {c5} {c4} {c3} {c2} {c1} ({cs})",
      "You {h1} {h2} {h3} {h4} {h5} {h6} {h7} {h8} {h9} ({hs})"
    ],
    "pits": {
      "computer": ["a", "b", "c", "d", "e", "f", "g", "h", "i"],
      "human": ["9", "8", "7", "6", "5", "4", "3", "2", "1"]
    },
    "prompt": ["Move?"],
    "plays": ["I play {pit}"],
    "refuses": ["Illegal"],
    "resigns": ["I resign"],
    "endings": { "computer": ["I win"], "human": ["You win"], "draw": ["Draw"] }
  }
  `

pub fn sample() -> Profile { json.decode_strict<Profile>(sample_json) }

// How the sample program draws a position when it plays `computer`.
pub fn drawing(shown: Position, computer: Side) -> Text {
  (own, human) = (shown.row(computer), shown.row(computer.other()))
  "Me  {own.pits.map(pit => "{pit.stones}").reversed().join(" ")} ({own.store})\r\n"
    + "You {human.pits.map(pit => "{pit.stones}").join(" ")} ({human.store})\r\n"
}
