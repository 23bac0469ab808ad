// Which games a tournament has.
import ./position { PitNumber }

// The moves that a game begins with. There may be none.
pub type Opening = List<PitNumber>

pub type Mistake = bad_move(line: Int, word: Text) | no_openings

// Each line has the pits of one opening, or the word "start". What follows a # is a comment.
pub fn parse_openings(text: Str) -> List<Opening> {
  var openings = List<Opening>()
  for index, line in text.lines() {
    words = line.cut('#').0.words().list()
    if words == ["start"] {
      openings.push([])
    } else if not words.is_empty() {
      openings.push(words.map(word => parse_pit(word) else fail Mistake.bad_move(index + 1, word)))
    }
  }

  if openings.is_empty() { fail Mistake.no_openings }
  openings
}

fn parse_pit(word: Str) -> PitNumber? { PitNumber.of(try word.parse_digits(10)) }

pub fn describe(opening: [PitNumber]) -> Text {
  if opening.is_empty() { "start" } else { opening.map(pit => "{pit}").join(" ") }
}

// Programs and openings are numbered from 0, in the order in which they were given.
pub data Pairing { white: Size, black: Size, opening: Size }

// The two games of an opening come together, so that a tournament that's cut short is fair too.
pub fn pairings(programs: Size, openings: Size) -> List<Pairing> {
  claim every game: Pairing {
    result.count(other => other == game) == if is_due(game, programs, openings) { 1 } else { 0 }
  }

  var games = List<Pairing>()
  for opening in 0..openings { games += round(programs, opening) }

  games
}

spec fn is_due(game: Pairing, programs: Int, openings: Int) -> Bool {
  game.white != game.black and max(game.white, game.black) < programs and game.opening < openings
}

spec fn is_in_round(game: Pairing, opening: Int, second: Int, first: Int) -> Bool {
  (low, high) = (min(game.white, game.black), max(game.white, game.black))
  game.opening == opening and low != high and (high < second or (high == second and low < first))
}

fn round(programs: Size, opening: Size) -> List<Pairing> {
  claim every game: Pairing {
    result.count(other => other == game)
      == if is_in_round(game, opening, programs, 0) { 1 } else { 0 }
  }

  var games = List<Pairing>()
  for second in 0..programs {
    for first in 0..second {
      invariant every game: Pairing {
        games.count(other => other == game)
          == if is_in_round(game, opening, second, first) { 1 } else { 0 }
      }

      games.push(Pairing { white: first, black: second, opening })
      games.push(Pairing { white: second, black: first, opening })
    }
  }

  games
}
