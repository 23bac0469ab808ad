// Plays every game of a tournament, and saves the results after each.
import exec
import io
import unicode
import ./player { Entrant }
import ./record
import ./referee { Limits }
import ./schedule { Opening, Pairing }
import ./standings { Entry }

pub data Tournament { entrants: List<Entrant>, openings: List<Opening>, limits: Limits }

pub data FolderInUse {}

// A game's line in the list of games.
data Finished { entry: Entry, summary: Text }

pub type GameCount = Int where it >= 1

// Calls `announce` with a line for each game as it ends, and returns the standings.
pub fn Tournament.run<E>(
  self,
  folder: Path,
  max_games: GameCount?,
  announce: fn(Str) fails E,
) -> Text {
  // The only file that's ever replaced is one that this run created.
  claim before io.save(path, _) { io.save_new(path, _) returned _ }
  claim never uses files except [files.read, io.make_folders, io.save_new, io.save, exec.start]

  // The games are those of the schedule, in its order, up to the limit.
  spec due = schedule.pairings(@entrants.size, @openings.size)
  spec count = if max_games is some(limit) { min(limit, due.size) } else { due.size }
  claim if succeeds { referee.play.calls.size == count }
  claim before referee.play(white, black, opening, limits) {
    due.get(referee.play.calls.size) is some(next)
      and identical(white, @entrants[next.white])
      and identical(black, @entrants[next.black])
      and opening == @openings[next.opening]
      and limits == @limits
  }

  // Each game is recorded under its own number, with the opening that was played.
  claim if succeeds { save_record.calls.size == count and save_record never failed }

  claim before save_record(_, number, opening, played) {
    number == referee.play.calls.size and last referee.play(_, _, opening, _) returned played
  }

  // The standings are made from every game so far, each with the outcome that the referee gave it.
  claim before standings.write(_, entries) {
    entries.size == referee.play.calls.size and every index, entry in entries {
      entry.pairing == due.get(index)
        and referee.play.calls[index].result is some(played)
        and entry.score == standings.score_of(played.outcome)
    }
  }

  pairings = schedule.pairings(@entrants.size, @openings.size)
  standings_file: Path = "{folder}/standings.txt"
  var games = List<Finished>()
  io.make_folders(folder)
  if not io.list_names(folder).is_empty() { fail FolderInUse {} }

  // If two runs found the folder empty, only one of them gets past this.
  io.save_new(
    standings_file,
    @report(games, pairings.size),
  ) catch io.Error { reason: :exists, .. } {
    fail FolderInUse {}
  }

  for index, pairing in pairings {
    invariant games.size == index and referee.play.calls.size == index
    invariant every at, game in games {
      game.entry.pairing == due[at]
        and referee.play.calls[at].result is some(ended)
        and game.entry.score == standings.score_of(ended.outcome)
    }

    if index == max_games { break }
    opening = @openings[pairing.opening]
    played = referee.play(@entrants[pairing.white], @entrants[pairing.black], opening, @limits)
    games.push(Finished {
      entry: Entry { pairing, score: standings.score_of(played.outcome) },
      summary: record.summary(played),
    })

    // A game that has ended is saved even if Ctrl-C has just been pressed.
    as_cleanup(() => {
      save_record(folder, index + 1, opening, played)
      io.save(standings_file, @report(games, pairings.size))
    })

    names = "{played.white.name} - {played.black.name}"
    announce("Game {index + 1} of {pairings.size}: {names}: {games[index].summary}")
  }

  @table(games)
}

fn save_record(folder: Path, number: Int, opening: Opening, played: referee.Played) {
  place: Path = if played.outcome is :disputed(_) { "{folder}/disputed" } else { folder }
  io.make_folders(place)
  io.save_new(
    "{place}/game-{number.zero_pad(3)}.txt",
    "Game {number}\nOpening: {schedule.describe(opening)}\n{record.write(played)}",
  )
}

fn Tournament.name(self, program: Size) -> Text { @entrants[program].profile.name }

fn Tournament.table(self, games: [Finished]) -> Text {
  standings.write(@entrants.map(entrant => entrant.profile.name), games.map(game => game.entry))
}

fn Tournament.report(self, games: [Finished], total: Int) -> Text {
  var rows: List<List<Text>> = [["Game", "White", "Black", "Opening", "Result"]]
  for index, game in games {
    Pairing { white, black, opening } = game.entry.pairing
    moves = schedule.describe(@openings[opening])
    rows.push(["{index + 1}", @name(white), @name(black), moves, game.summary])
  }

  title = if games.size == total { "Final standings" } else { "Unfinished standings" }
  list = unicode.format_table(rows, [:right, :left, :left, :left, :left])
  "{title}, after {games.size} of {total} games\n\n{@table(games)}\n{list}"
}
