// Adds up the games of a tournament.
import unicode
import ./game { Outcome }
import ./position { Side }
import ./schedule { Pairing }
import ./turn

pub data Entry { pairing: Pairing, outcome: Outcome }

type Mark = won | drew | lost | set_aside

fn mark_for(outcome: Outcome, side: Side) -> Mark {
  match outcome {
    :agreed(:draw) => :drew
    :agreed(winner) => if winner == turn.win_for(side) { :won } else { :lost }
    :forfeited(loser, _) => if loser == side { :lost } else { :won }
    :disputed(_) => :set_aside
  }
}

fn Entry.gives(self, program: Size, mark: Mark) -> Bool {
  (@pairing.white == program and mark_for(@outcome, :white) == mark)
    or (@pairing.black == program and mark_for(@outcome, :black) == mark)
}

fn tally(games: [Entry], program: Size, mark: Mark) -> Size {
  games.count(entry => entry.gives(program, mark))
}

fn half_points(games: [Entry], program: Size) -> Int {
  claim result == games.sum(entry => half_points_earned(entry, program))

  2 * tally(games, program, :won) + tally(games, program, :drew)
}

// A win is worth one point, a draw half a point, and a disputed game nothing to anyone.
spec fn half_points_earned(entry: Entry, program: Int) -> Int {
  (is_white, is_black) = (entry.pairing.white == program, entry.pairing.black == program)
  match entry.outcome {
    :agreed(:white_wins) | :forfeited(:black, _) => if is_white { 2 } else { 0 }
    :agreed(:black_wins) | :forfeited(:white, _) => if is_black { 2 } else { 0 }
    :agreed(:draw) => if is_white or is_black { 1 } else { 0 }
    :disputed(_) => 0
  }
}

// Programs with the same points share a place.
pub fn write(names: [Text], games: [Entry]) -> Text {
  scores = List.filled_by(names.size, program => half_points(games, program))
  order = List.filled_by(names.size, program => program).sorted_by(program => -scores[program])
  var rows: List<List<Text>> = [["Place", "Program", "Points", "Won", "Drawn", "Lost", "Set aside"]]
  for program in order {
    score = scores[program]
    rows.push(
      ["{1 + scores.count(other => other > score)}", names[program], "{score / 2}.{score % 2 * 5}"]
        + Mark.all.map(mark => "{tally(games, program, mark)}")
    )
  }

  unicode.format_table(rows, [:right, :left, :right, :right, :right, :right, :right])
}
