// Adds up the games of a tournament.
import unicode
import ./outcome { Outcome }
import ./position { Side }
import ./schedule { Pairing }
import ./turn { Result }

// A game that's set aside has no score.
pub data Entry { pairing: Pairing, score: Result? }

pub fn score_of(outcome: Outcome) -> Result? {
  claim match outcome {
    :agreed(:white_wins) | :reached_82(:white, _) | :forfeited(:black, _) =>
      result is some(:white_wins)
    :agreed(:black_wins) | :reached_82(:black, _) | :forfeited(:white, _) =>
      result is some(:black_wins)
    :agreed(:draw) => result is some(:draw)
    :disputed(_) => result is none
  }

  match outcome {
    :agreed(announced) => announced
    :reached_82(winner, _) => turn.win_for(winner)
    :forfeited(loser, _) => turn.win_for(loser.other())
    :disputed(_) => none
  }
}

type Mark = won | drew | lost | set_aside

fn mark_for(score: Result?, side: Side) -> Mark {
  match score {
    some(:draw) => :drew
    some(winner) => if winner == turn.win_for(side) { :won } else { :lost }
    none => :set_aside
  }
}

fn Entry.gives(self, program: Size, mark: Mark) -> Bool {
  (@pairing.white == program and mark_for(@score, :white) == mark)
    or (@pairing.black == program and mark_for(@score, :black) == mark)
}

fn tally(games: [Entry], program: Size, mark: Mark) -> Size {
  games.count(entry => entry.gives(program, mark))
}

fn half_points(games: [Entry], program: Size) -> Int {
  claim result == games.sum(entry => half_points_earned(entry, program))

  2 * tally(games, program, :won) + tally(games, program, :drew)
}

// A win is worth one point, a draw half a point, and a disputed game nothing to anyone.
spec fn half_points_earned(entry: Entry, program: Int) -> Int {
  (is_white, is_black) = (entry.pairing.white == program, entry.pairing.black == program)
  match entry.score {
    some(:white_wins) => if is_white { 2 } else { 0 }
    some(:black_wins) => if is_black { 2 } else { 0 }
    some(:draw) => if is_white or is_black { 1 } else { 0 }
    none => 0
  }
}

// Programs with the same points share a place.
pub fn write(names: [Text], games: [Entry]) -> Text {
  scores = List.filled_by(names.size, program => half_points(games, program))
  order = List.filled_by(names.size, program => program).sorted_by(program => -scores[program])
  var rows: List<List<Text>> = [["Place", "Program", "Points", "Won", "Drawn", "Lost", "Set aside"]]
  for program in order {
    score = scores[program]
    rows.push(
      ["{1 + scores.count(other => other > score)}", names[program], "{score / 2}.{score % 2 * 5}"]
        + Mark.all.map(mark => "{tally(games, program, mark)}")
    )
  }

  unicode.format_table(rows, [:right, :left, :right, :right, :right, :right, :right])
}
