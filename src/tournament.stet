// Plays games of a tournament, and saves the results after each.
import ./ledger { Attempt, Choice, Ledger }
import ./player { Entrant }
import ./record
import ./referee { Limits, Played }
import ./results { Results }
import ./schedule { Opening }
import ./standings

pub type GameCount = Int where it >= 1

// What holds for one run alone. The entrants are the tournament's programs, in the same order.
pub data Session {
  entrants: List<Entrant>,
  patience: Duration,
  choice: Choice,
  max_games: GameCount?,
}

// Calls `announce` with a line for each game as it ends, or with one that says there are none.
pub fn Session.run<E>(self, edit saved: Results, announce: fn(Str) fails E) {
  // The games are the chosen ones, in order and up to the limit, each as it was scheduled.
  spec begun = (old saved).ledger
  spec due = begun.choose(@choice)
  spec count = if @max_games is some(limit) { min(limit, due.size) } else { due.size }
  claim if succeeds { referee.play.calls.size == count }
  claim before referee.play(white, black, opening, limits) {
    due.get(referee.play.calls.size) is some(game)
      and begun.terms.pairings().get(game) is some(next)
      and identical(white, @entrants[next.white])
      and identical(black, @entrants[next.black])
      and opening == begun.terms.openings[next.opening]
      and limits.time == begun.terms.time
      and limits.patience == @patience
      and limits.stop_at_82 == begun.terms.stop_at_82
  }

  // Each game is recorded under its own number, with the opening that was played.
  claim if succeeds { save_record.calls.size == count and save_record never failed }
  claim before save_record(_, game, opening, played) {
    game == due.get(referee.play.calls.size - 1)
      and last referee.play(_, _, opening, _) returned played
  }

  // A game that had scored is never played again, and no run plays a game twice.
  claim before referee.play(_, _, _, _) {
    due.get(referee.play.calls.size) is some(game)
      and begun.games.get(game)?.latest.score is none
      and not due[..referee.play.calls.size].has(game)
  }

  // Only those games are added to the ledger.
  claim if succeeds { Ledger.add.calls.size == count }

  terms = saved.ledger.terms
  pairings = terms.pairings()
  limits = Limits { time: terms.time, patience: @patience, stop_at_82: terms.stop_at_82 }
  var games = saved.ledger.choose(@choice)
  if @max_games is some(limit) { games.truncate(min(limit, games.size)) }
  saved.save()
  if games.is_empty() { announce("No games to play.") }
  for game in games {
    pairing = pairings[game]
    opening = terms.openings[pairing.opening]
    played = referee.play(@entrants[pairing.white], @entrants[pairing.black], opening, limits)

    // A game that has ended is saved even if Ctrl-C has just been pressed.
    as_cleanup(() => save_record(edit saved, game, opening, played))
    title = "Game {game + 1} of {pairings.size}{attempt_note(saved.ledger.attempt_count(game))}"
    announce("{title}: {played.white.name} - {played.black.name}: {record.summary(played)}")
  }
}

fn attempt_note(number: Int) -> Text {
  if number > 1 { ", attempt {number}" } else { "" }
}

fn save_record(edit saved: Results, game: Size, opening: Opening, played: Played) {
  // The game now counts by the outcome that the referee gave it, and no other game changes.
  claim if succeeds { ledger.has_one_more((old saved).ledger, saved.ledger, game) }
  claim if succeeds {
    saved.ledger.games.get(game) is some(counted)
      and counted.latest.score == standings.score_of(played.outcome)
  }

  title = "Game {game + 1}{attempt_note(saved.ledger.attempt_count(game) + 1)}"
  text = "{title}\nOpening: {schedule.describe(opening)}\n{record.write(played)}"
  attempt = Attempt {
    score: standings.score_of(played.outcome),
    summary: record.summary(played),
    checksum: results.checksum(text),
  }

  saved.add(game, attempt, text)
}
