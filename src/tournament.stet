// Plays games of a tournament, and saves the results after each.
import ./ledger { Attempt }
import ./player { Entrant }
import ./record
import ./referee { Limits, Played }
import ./results { Results }
import ./schedule { Opening }
import ./standings

pub type GameCount = Int where it >= 1

// What holds for one run alone. The entrants are the tournament's programs, in the same order.
pub data Session { entrants: List<Entrant>, patience: Duration, max_games: GameCount? }

// Calls `announce` with a line for each game as it ends, or with one that says there are none.
pub fn Session.run<E>(self, edit saved: Results, announce: fn(Str) fails E) {
  // The games are those of the schedule, in its order, up to the limit.
  spec begun = (old saved).ledger
  spec due = begun.terms.pairings()
  spec left = max(due.size - begun.games.size, 0)
  spec count = if @max_games is some(limit) { min(limit, left) } else { left }
  claim if succeeds { referee.play.calls.size == count }
  claim before referee.play(white, black, opening, limits) {
    due.get(begun.games.size + referee.play.calls.size) is some(next)
      and identical(white, @entrants[next.white])
      and identical(black, @entrants[next.black])
      and opening == begun.terms.openings[next.opening]
      and limits == Limits { time: begun.terms.time, patience: @patience }
  }

  // Each game is recorded with the opening that was played.
  claim if succeeds { save_record.calls.size == count and save_record never failed }
  claim before save_record(_, opening, played) {
    last referee.play(_, _, opening, _) returned played
  }

  terms = saved.ledger.terms
  (pairings, limits) = (terms.pairings(), Limits { time: terms.time, patience: @patience })
  first = saved.ledger.games.size
  saved.save()
  if first == pairings.size { announce("No games to play.") }
  for game in first..pairings.size {
    if game - first == @max_games { break }
    pairing = pairings[game]
    opening = terms.openings[pairing.opening]
    played = referee.play(@entrants[pairing.white], @entrants[pairing.black], opening, limits)

    // A game that has ended is saved even if Ctrl-C has just been pressed.
    as_cleanup(() => save_record(edit saved, opening, played))
    names = "{played.white.name} - {played.black.name}"
    announce("Game {game + 1} of {pairings.size}: {names}: {record.summary(played)}")
  }
}

fn save_record(edit saved: Results, opening: Opening, played: Played) {
  title = "Game {saved.ledger.games.size + 1}"
  text = "{title}\nOpening: {schedule.describe(opening)}\n{record.write(played)}"
  attempt = Attempt {
    score: standings.score_of(played.outcome),
    summary: record.summary(played),
    checksum: results.checksum(text),
  }

  saved.add(attempt, text)
}
