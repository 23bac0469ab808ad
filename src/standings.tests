import ./outcome { Account, Dispute }

fn entry(white: Size, black: Size, outcome: Outcome) -> Entry {
  Entry { pairing: Pairing { white, black, opening: 0 }, score: score_of(outcome) }
}

const dispute = Dispute { reason: :wrong_total, pit: 1, white: Account {}, black: Account {} }

test "programs are ranked by their points, and a disputed game gives none" {
  games = [
    entry(0, 1, :agreed(:black_wins)),
    entry(1, 0, :agreed(:draw)),
    entry(0, 2, :forfeited(:white, :time)),
    entry(2, 0, :agreed(:draw)),
    entry(1, 2, :disputed(dispute)),
  ]

  expect write(["Aru", "Bek", "Дана"], games).lines() == [
    "Place  Program  Points  Won  Drawn  Lost  Set aside",
    "    1  Bek         1.5    1      1     0          1",
    "    1  Дана        1.5    1      1     0          1",
    "    3  Aru         1.0    0      2     2          0",
  ]
}

test "every game that isn't disputed gives out exactly one point" (results: List<(u8, Outcome)>) {
  pairings = schedule.pairings(3, 1)
  games = results.map(((index, outcome)) => Entry {
    pairing: pairings[index % 6],
    score: score_of(outcome),
  })

  expect half_points(games, 0) + half_points(games, 1) + half_points(games, 2)
    == 2 * results.count(((_, outcome)) => outcome is not :disputed(_))
}

// How many games a program won, drew, lost and had set aside.
fn model_counts(games: [(Pairing, Outcome)], program: Size) -> [Int; 4] {
  var counts = [0; 4]
  for (pairing, outcome) in games {
    (white_column, black_column) = match outcome {
      :agreed(:white_wins) | :reached_82(:white, _) | :forfeited(:black, _) => (0, 2)
      :agreed(:draw) => (1, 1)
      :agreed(:black_wins) | :reached_82(:black, _) | :forfeited(:white, _) => (2, 0)
      :disputed(_) => (3, 3)
    }

    if pairing.white == program { counts[white_column] += 1 }
    if pairing.black == program { counts[black_column] += 1 }
  }

  counts
}

test "the printed table agrees with a plain model" (results: List<(u8, Outcome)>) {
  pairings = schedule.pairings(4, 1)
  games = results.map(((index, outcome)) => (pairings[index % 12], outcome))
  counts = List.filled_by(4, program => model_counts(games, program))
  var expected = List<Text>()
  for halves in reverse 0..=2 * games.size {
    (place, points) = (expected.size + 1, (F64(halves) / 2.0).to_fixed(1))
    for program, [won, drawn, lost, set_aside] in counts {
      if 2 * won + drawn == halves {
        expected.push("{place} p{program} {points} {won} {drawn} {lost} {set_aside}")
      }
    }
  }

  entries = games.map(((pairing, outcome)) => Entry { pairing, score: score_of(outcome) })
  printed = write(["p0", "p1", "p2", "p3"], entries)
  expect printed.lines()[1..].map(line => line.words().list().join(" ")) == expected
}
