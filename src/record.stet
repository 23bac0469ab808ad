// Writes a game down for people to read.
import printf
import unicode
import ./game { Move }
import ./outcome { Account, Dispute }
import ./position { Side }
import ./referee { Played }
import ./turn

// The result in a few words.
pub fn summary(played: Played) -> Text {
  match played.outcome {
    :agreed(result) => result.score
    :reached_82(winner, store) => {
      "{turn.win_for(winner).score} ({played.seat(winner).name} has {store} stones)"
    }
    :forfeited(loser, forfeit) => {
      "{turn.win_for(loser.other()).score} ({played.seat(loser).name} {forfeit.words})"
    }
    :disputed(dispute) => "set aside: {dispute.reason.explanation}"
  }
}

pub fn write(played: Played) -> Text {
  last = played.moves.last()?.position else position.start
  var sections = [heading(played)] + moves_section(played.moves)
  if played.outcome is :disputed(dispute) {
    sections.push("The last agreed position:\n{last.diagram()}")
    sections += dispute_sections(played, dispute)
  } else {
    sections.push("The final position:\n{last.diagram()}")
  }

  if played.outcome is :forfeited(_, _) | :disputed(_) {
    sections += Side.all.map(side => screen_section(played, side))
  }

  sections.map(section => "{section.trim_end()}\n").join("\n")
}

fn heading(played: Played) -> Text {
  lines = Side.all.map(side => {
    seat = played.seat(side)
    "{side.title}: {seat.name}, {seat.used.float_seconds().to_fixed(2)} s used\n"
  })

  "{lines.join("")}Result: {summary(played)}"
}

fn moves_section(moves: [Move]) -> List<Text> {
  if moves.is_empty() { return [] }
  var rows: List<List<Text>> = [["Move", "Side", "Pit", "White's pits 1-9 (store) / Black's"]]
  for index, move in moves {
    rows.push([
      "{index + 1}",
      game.side_of_move(index).title,
      "{move.pit}",
      move.position.summary(),
    ])
  }

  [unicode.format_table(rows, [:right, :left, :right, :left])]
}

fn dispute_sections(played: Played, dispute: Dispute) -> List<Text> {
  count = played.moves.size
  place = if dispute.pit is some(pit) {
    "at move {count + 1}, {game.side_of_move(count).title}'s pit {pit}"
  } else if count == 0 {
    "before the first move"
  } else {
    "after move {count}"
  }

  var sections: List<Text> = ["The dispute began {place}: {dispute.reason.explanation}."]
  sections += account_section(played, :white, dispute.white)
  sections += account_section(played, :black, dispute.black)
  if (dispute.white.position, dispute.black.position) is (some(one), some(other)) and one != other {
    sections.push("They differ in {one.differences(other).join(", ")}.")
  }

  sections
}

fn account_section(played: Played, side: Side, account: Account) -> List<Text> {
  stop = account.stop else return []
  who = "{played.seat(side).name} ({side.title})"
  shown = account.position else return ["{who} showed no new position, and {stop.describe()}."]
  ["{who} showed this, with {shown.stones()} stones, and {stop.describe()}:\n{shown.diagram()}"]
}

fn screen_section(played: Played, side: Side) -> Text {
  seat = played.seat(side)
  rows = seat.screen.map(row => Text("  | {printf.replace_control_chars(row)}".trim_end()))
  "The last screen of {seat.name} ({side.title}):\n{rows.join("\n")}"
}
