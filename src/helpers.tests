import ./position { Position, start }

// A different position for each number from 0 to 9. The referee doesn't know what's legal.
pub fn board(number: u32) -> Position {
  var result = start
  result.white.pits[0].stones -= number
  result.white.store = number
  result
}

// The same, with one stone missing.
pub fn short_board(number: u32) -> Position {
  var result = board(number)
  result.black.pits[8].stones -= 1
  result
}
