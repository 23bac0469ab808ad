// How a game can end, and what's kept for the teacher if it's disputed.
import ./position { PitNumber, Position, Side, Stones }
import ./turn { Result, Stop, Turn }

pub table Reason      | explanation: Str {
  not_ready           | "a program wasn't ready to play from the agreed position"
  different_positions | "the programs show different positions"
  one_board           | "a program drew only one board for two moves"
  wrong_total         | "the position doesn't have 162 stones"
  not_confirmed       | "a program didn't show the position after a move that was typed"
  no_move             | "a program didn't name a move, show it and ask for the next"
  different_results   | "the programs disagree about the end of the game"
  played_on           | "one program ended the game, but the other made another move"
  repetition          | "the same position keeps coming back, and neither program ends the game"
}

// What one program said about the disputed position.
pub data Account { position: Position? = none, stop: Stop? = none }

// `pit` is the move that wasn't accepted, if one was named.
pub data Dispute { reason: Reason, pit: PitNumber?, white: Account, black: Account }

pub table Forfeit | words: Str {
  time            | "ran out of time"
  crash           | "crashed"
  resignation     | "resigned"
}

pub type Outcome =
  | agreed(Result)
  | reached_82(winner: Side, store: Stones)
  | forfeited(Side, Forfeit)
  | disputed(Dispute)

pub fn account(shown: Position?, heard: Turn) -> Account {
  Account { position: shown, stop: heard.stop }
}

// `own` is the account that `side` gave, and `other` is its opponent's.
pub fn dispute(
  reason: Reason,
  pit: PitNumber?,
  side: Side,
  own: Account,
  other: Account,
) -> Outcome {
  (white, black) = if side is :white { (own, other) } else { (other, own) }
  :disputed(Dispute { reason, pit, white, black })
}
