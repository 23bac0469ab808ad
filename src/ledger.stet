// What a tournament was begun with, and how the games that it has played ended.
import json { Json }
import time
import unicode
import ./schedule { Opening, Pairing }
import ./standings { Entry }
import ./turn { Result }

pub data Program {
  name: Text,
  profile: Text,  // the file, as it was given to `play`
  folder: Text,   // the absolute path of the folder that it's in
}

pub data Terms {
  programs: List<Program>,
  openings: List<Opening>,
  time: time.Seconds,
  patience: time.Seconds,
  stop_at_82: Bool = false,
}

pub fn Terms.pairings(self) -> List<Pairing> { schedule.pairings(@programs.size, @openings.size) }

pub fn Terms.names(self) -> List<Text> { @programs.map(program => program.name) }

// An attempt that was set aside has no score. The checksum is that of its record.
pub data Attempt { score: Result?, summary: Text, checksum: u32 }

pub data PlayedGame { earlier: List<Attempt>, latest: Attempt }

// Games are first played in order, so a game has the same index here as in the schedule.
pub type Ledger { pub readonly terms: Terms, pub readonly games: List<PlayedGame> }

pub Ledger is Json

pub fn Ledger.new(take terms: Terms) -> Ledger { Ledger { terms, games: [] } }

pub fn Ledger.attempt_count(self, game: Size) -> Int {
  if @games.get(game) is some(played) { played.earlier.size + 1 } else { 0 }
}

pub fn Ledger.may_play(self, game: Size) -> Bool {
  if @games.get(game) is some(played) { played.latest.score is none } else { game == @games.size }
}

pub fn Ledger.add(edit self, game: Size, take attempt: Attempt) {
  require @may_play(game)
  claim has_one_more(old self, self, game) and @games[game].latest == attempt

  // No score is ever lost or changed.
  claim every index, played in old @games {
    if played.latest.score is not none { @games.get(index) == played }
  }

  if edit @games.get(game) is some(played) {
    played.earlier.push(replace(edit played.latest, attempt))
  } else {
    @games.push(PlayedGame { earlier: [], latest: attempt })
  }
}

// This game has had one more attempt, and nothing else has changed.
pub spec fn has_one_more(was: Ledger, now: Ledger, game: Size) -> Bool {
  now.terms == was.terms
    and now.games.size == max(was.games.size, game + 1)
    and now.attempt_count(game) == was.attempt_count(game) + 1
    and every other in 0..was.games.size { other == game or now.games[other] == was.games[other] }
}

pub type Choice = unplayed | set_aside(program: Size?)

pub fn Ledger.choose(self, choice: Choice) -> List<Size> {
  claim every game: Size {
    result.has(game)
      == (@terms.pairings().get(game) is some(pairing)
        and is_wanted(choice, pairing, @games.get(game)))
  }

  claim is_rising(result)
  claim if choice is :unplayed {
    every index, game in result { game == @games.size + index }
  }

  var chosen = List<Size>()
  for game, pairing in @terms.pairings() {
    is_chosen = match choice {
      :unplayed => game >= @games.size
      :set_aside(program) => game < @games.size
        and @games[game].latest.score is none
        and (program is none or program == pairing.white or program == pairing.black)
    }

    if is_chosen { chosen.push(game) }
  }

  chosen
}

spec fn is_wanted(choice: Choice, pairing: Pairing, played: PlayedGame?) -> Bool {
  is_set_aside = played is some(game) and game.latest.score is none
  match choice {
    :unplayed => played is none
    :set_aside(none) => is_set_aside
    :set_aside(some(program)) =>
      is_set_aside and (pairing.white == program or pairing.black == program)
  }
}

spec fn is_rising(games: [Size]) -> Bool {
  every later in 0..games.size {
    every sooner in 0..later { games[sooner] < games[later] }
  }
}

pub fn Ledger.table(self) -> Text {
  // The standings are made from every game so far, by its scheduled programs and latest attempt.
  claim before standings.write(_, entries) {
    entries.size == @games.size and every index, entry in entries {
      entry.pairing == @terms.pairings().get(index) and entry.score == @games[index].latest.score
    }
  }

  pairings = @terms.pairings()
  standings.write(
    @terms.names(),
    List.filled_by(@games.size, index => Entry {
      pairing: pairings[index],
      score: @games[index].latest.score,
    }),
  )
}

// The text of standings.txt.
pub fn Ledger.report(self) -> Text {
  (pairings, names) = (@terms.pairings(), @terms.names())
  var rows: List<List<Text>> = [["Game", "White", "Black", "Opening", "Result"]]
  for index, game in @games {
    Pairing { white, black, opening } = pairings[index]
    moves = schedule.describe(@terms.openings[opening])
    attempts = @attempt_count(index)
    outcome: Text = if attempts > 1 {
      "{game.latest.summary} (attempt {attempts})"
    } else {
      game.latest.summary
    }

    rows.push(["{index + 1}", names[white], names[black], moves, outcome])
  }

  title = if @games.size == pairings.size { "Final standings" } else { "Unfinished standings" }
  list = unicode.format_table(rows, [:right, :left, :left, :left, :left])
  "{title}, after {@games.size} of {pairings.size} games\n\n{@table()}\n{list}"
}
