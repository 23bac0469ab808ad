import ./helpers { board, short_board }
import ./outcome { Outcome }
import ./referee { Seat }

fn ending_in(outcome: Outcome) -> Played {
  Played {
    moves: [Move { pit: 7, position: board(1) }],
    outcome,
    white: Seat { name: "Aru", used: 1500ms, screen: ["Move?"] },
    black: Seat { name: "Bek", used: 20ms, screen: ["I play b", "", "Move?"] },
  }
}

test "a finished game is written down" {
  expect write(ending_in(:agreed(:draw))) == """
    White: Aru, 1.50 s used
    Black: Bek, 0.02 s used
    Result: 1/2-1/2

    Move  Side   Pit  White's pits 1-9 (store) / Black's
       1  White    7  8 9 9 9 9 9 9 9 9 (1) / 9 9 9 9 9 9 9 9 9 (0)

    The final position:
      pit   9   8   7   6   5   4   3   2   1  store
    Black   9   9   9   9   9   9   9   9   9      0
    White   8   9   9   9   9   9   9   9   9      1
      pit   1   2   3   4   5   6   7   8   9

    """
}

test "a forfeit says who lost, and why" {
  expect summary(ending_in(:forfeited(:black, :time))) == "1-0 (Bek ran out of time)"
  expect summary(ending_in(:forfeited(:white, :crash))) == "0-1 (Aru crashed)"
}

test "a win at 82 stones gives the winner's store, and is otherwise written like any other" {
  expect summary(ending_in(:reached_82(:black, 82))) == "0-1 (Bek has 82 stones)"
  expect write(ending_in(:reached_82(:white, 84)))
    == write(ending_in(:agreed(:white_wins))).replace("1-0", "1-0 (Aru has 84 stones)")
}

test "a disputed game shows both accounts of the first disputed position" {
  dispute = Dispute {
    reason: :different_positions,
    pit: 2,
    white: Account { position: board(2), stop: :prompt },
    black: Account { position: short_board(2), stop: :prompt },
  }

  expect write(ending_in(:disputed(dispute))).cut_text("The dispute began ").1 == """
    at move 2, Black's pit 2: the programs show different positions.

    Aru (White) showed this, with 162 stones, and asked for a move:
      pit   9   8   7   6   5   4   3   2   1  store
    Black   9   9   9   9   9   9   9   9   9      0
    White   7   9   9   9   9   9   9   9   9      2
      pit   1   2   3   4   5   6   7   8   9

    Bek (Black) showed this, with 161 stones, and asked for a move:
      pit   9   8   7   6   5   4   3   2   1  store
    Black   8   9   9   9   9   9   9   9   9      0
    White   7   9   9   9   9   9   9   9   9      2
      pit   1   2   3   4   5   6   7   8   9

    They differ in Black's pit 9.

    The last screen of Aru (White):
      | Move?

    The last screen of Bek (Black):
      | I play b
      |
      | Move?

    """
}

test "a program that showed nothing is said to have" {
  black = Account { stop: :exited }
  dispute = Dispute { reason: :no_move, pit: none, white: Account {}, black }
  text = write(ending_in(:disputed(dispute)))
  expect text.contains("The dispute began after move 1: ")
  expect text.contains("\nBek (Black) showed no new position, and quit.\n")
}
