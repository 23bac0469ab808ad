import ./game { Account, Dispute }

fn entry(white: Size, black: Size, outcome: Outcome) -> Entry {
  Entry { pairing: Pairing { white, black, opening: 0 }, outcome }
}

const dispute = Dispute { reason: :wrong_total, pit: 1, white: Account {}, black: Account {} }

test "programs are ranked by their points, and a disputed game gives none" {
  games = [
    entry(0, 1, :agreed(:black_wins)),
    entry(1, 0, :agreed(:draw)),
    entry(0, 2, :forfeited(:white, :time)),
    entry(2, 0, :agreed(:draw)),
    entry(1, 2, :disputed(dispute)),
  ]

  expect write(["Aru", "Bek", "Дана"], games).lines() == [
    "Place  Program  Points  Won  Drawn  Lost  Set aside",
    "    1  Bek         1.5    1      1     0          1",
    "    1  Дана        1.5    1      1     0          1",
    "    3  Aru         1.0    0      2     2          0",
  ]
}

test "every game that isn't disputed gives out exactly one point" (results: List<(u8, Outcome)>) {
  pairings = schedule.pairings(3, 1)
  games = results.map(((index, outcome)) => Entry { pairing: pairings[index % 6], outcome })
  expect half_points(games, 0) + half_points(games, 1) + half_points(games, 2)
    == 2 * games.count(each => each.outcome is not :disputed(_))
}
