import ./helpers { board, short_board, stores }
import ./turn { Result }

fn after(turns: [Turn]) -> Game {
  var game = Game()
  for heard in turns { game.hear(heard) }
  game
}

fn Game.reason(self) -> Reason? {
  if @outcome is some(:disputed(found)) { found.reason } else { none }
}

fn Game.positions(self) -> List<Position> { @moves.map(move => move.position) }

fn first_move() -> Turn { Turn { boards: [board(0), board(1)], pit: 7 } }

test "a move is accepted once the opponent shows the same position" {
  expect after([first_move()]).moves.is_empty()
  expect after([first_move()]).awaited() == (Side.black, 7)

  game = after([first_move(), Turn { boards: [board(0), board(1), board(2)], pit: 3 }])
  expect game.moves == [Move { pit: 7, position: board(1) }]
  expect game.awaited() == (Side.white, 3)
  expect game.outcome is none
}

test "of the boards that a program draws as it sows, the last is its move" {
  sowing = Turn { boards: [board(0), board(5), board(1)], pit: 7 }
  expect after([sowing, Turn { boards: [board(1), board(2)], pit: 3 }]).positions() == [board(1)]
  expect after([sowing, Turn { boards: [board(5), board(2)], pit: 3 }]).moves.is_empty()
}

test "the first difference stops the game, and both accounts are kept" {
  answer = Turn { boards: [board(5), board(1)], pit: 3 }
  game = after([first_move(), answer, Turn { boards: [board(1), board(2)], pit: 1 }])
  expect game.moves.is_empty()
  expect game.outcome == :disputed(Dispute {
    reason: :different_positions,
    pit: 7,
    white: Account { position: board(1), stop: :prompt },
    black: Account { position: board(5), stop: :prompt },
  })
}

test "one board for two moves is a reply with one new board, which isn't the mover's" {
  reply = Turn { boards: [board(2)], pit: 3 }
  (answer, reason) = each(
    (reply, Reason.one_board),
    (Turn { ..reply, boards: [board(0), board(2)] }, Reason.one_board),
    (Turn { ..reply, boards: [short_board(2)] }, Reason.one_board),
    (Turn { ..reply, is_late: true }, Reason.one_board),
    (Turn { ..reply, pit: none }, Reason.different_positions),
    (Turn { ..reply, stop: :ended(:draw) }, Reason.different_positions),
    (Turn { ..reply, stop: :silent }, Reason.different_positions),
    (Turn { ..reply, boards: [board(5), board(2)] }, Reason.different_positions),
    (Turn { ..reply, boards: [board(1)] }, Reason.no_move),
  )

  expect after([first_move(), answer]).reason() == reason
  expect after([ending([board(0), board(1), board(2)], :draw), reply]).reason()
    == :different_positions
}

test "a position that's a stone short is disputed even if both show it" {
  game = after([
    Turn { boards: [short_board(1)], pit: 7 },
    Turn { boards: [short_board(1), board(2)], pit: 3 },
  ])

  expect game.moves.is_empty()
  expect game.reason() == :wrong_total
}

test "a move isn't accepted if the opponent draws nothing new" {
  answer = Turn { boards: each([], [board(0)]), stop: each(:prompt, :refused, :crashed, :silent) }
  expect after([first_move(), answer]).reason() == :not_confirmed
}

test "a move that the opponent shows and then takes back isn't accepted" {
  answer = Turn { boards: [board(0), board(1), board(0)], pit: 3 }
  expect after([first_move(), answer]).reason() == :not_confirmed
}

test "a program has to name its move and show it" {
  answer = each(Turn { boards: [board(1), board(2)] }, Turn { boards: [board(1)], pit: 3 })
  game = after([first_move(), answer])
  expect game.positions() == [board(1)]
  expect game.reason() == :no_move
}

test "both programs have to begin at the starting position" {
  var game = Game()
  game.hear_ready(:black, Turn { boards: each([], [board(0)], [board(9), board(0)]) })
  expect game.outcome is none
  game.hear_ready(:black, each(Turn { boards: [board(1)] }, Turn { stop: :exited }))
  expect game.reason() == :not_ready
  expect after([Turn { boards: [board(9), board(1)], pit: 7 }]).reason() == :not_ready
}

fn ending(boards: [Position], result: Result) -> Turn {
  Turn { boards, pit: 7, stop: :ended(result) }
}

test "a result stands when both programs give it" {
  result = each(Result.all)
  expect after([ending([board(1)], result), ending([board(1)], result)]).outcome == :agreed(result)
}

test "an ending that only one program gives is disputed" {
  (win, draw) = (ending([board(1)], :white_wins), ending([board(1)], :draw))
  expect after([win, draw]).reason() == :different_results
  expect after([win, Turn { boards: [board(1), board(2)], pit: 3 }]).reason() == :different_results
  expect after([first_move(), win]).reason() == :different_results
}

test "if only the opponent ends the game, the mover's account is kept too" {
  expect after([first_move(), ending([board(1)], :draw)]).outcome == :disputed(Dispute {
    reason: :different_results,
    pit: none,
    white: Account { position: board(1), stop: :prompt },
    black: Account { stop: :ended(:draw) },
  })
}

fn end_with(ours: [Position], theirs: [Position]) -> Game {
  after([ending([board(0)] + ours, :draw), Turn { boards: theirs, stop: :ended(:draw) }])
}

test "a final count is compared only if both programs draw it" {
  (moved, counted) = (board(1), board(2))
  expect end_with([moved, counted], [moved, counted]).positions() == [counted]
  expect end_with([moved, counted], [counted]).positions() == [counted]
  expect end_with([counted], [moved, counted]).positions() == [counted]
  expect end_with([moved, counted], [moved]).positions() == [moved]
  expect end_with([moved], [moved, counted]).positions() == [moved]
  expect end_with([moved, counted], [moved, board(3)]).reason() == :different_positions
  expect end_with([moved, counted], [board(3), counted]).reason() == :different_positions
}

test "a final count doesn't make up for a last move that both programs show a stone short" {
  boards = [short_board(1), board(2)]
  expect end_with(boards, boards).outcome == :disputed(Dispute {
    reason: :wrong_total,
    pit: 7,
    white: Account { position: short_board(1), stop: :ended(:draw) },
    black: Account { position: short_board(1), stop: :ended(:draw) },
  })
}

test "a wrong final count doesn't change the reason for another dispute about the ending" {
  miscounted = ending([board(0), board(1), short_board(2)], :draw)
  (answer, reason) = each(
    (ending([board(1)], :white_wins), Reason.different_results),
    (Turn { boards: [board(1), board(3)], pit: 3 }, Reason.different_results),
    (ending([board(1), board(3)], :draw), Reason.played_on),
  )

  game = after([miscounted, answer])
  expect (game.reason(), game.positions()) == (reason, [board(1)])
}

test "an ending is disputed if the opponent makes another move before it gives the same result" {
  (moved, counted) = (board(1), board(2))
  early = ending([board(0)] + each([moved, counted], [counted], [moved]), :draw)
  game = after([early, Turn { ..ending([moved, counted], :draw), pit: each(3, 7) }])
  expect game.outcome is some(:disputed(_))
  expect not game.positions().has(counted)
}

test "an old move beside the final count isn't another move, if the program repeats moves" {
  (pit, repeats_moves) = (PitNumber(each(1..=9)), each(false, true))
  game = after([
    Turn { boards: [board(1)], pit: 5 },
    ending([board(1), board(2)], :draw),
    Turn { ..ending([board(2), board(3)], :draw), pit, repeats_moves },
  ])

  if repeats_moves and pit is 5 | 7 {
    expect game.outcome == :agreed(:draw)
  } else {
    expect game.reason() == :played_on
  }
}

test "a program that fails while it's thinking loses" {
  (stop, forfeit) = each(
    (Stop.silent, Forfeit.time),
    (Stop.crashed, Forfeit.crash),
    (Stop.resigned, Forfeit.resignation),
  )

  expect after([Turn { boards: [board(0)], stop }]).outcome == :forfeited(:white, forfeit)
  game = after([first_move(), Turn { boards: [board(1)], stop }])
  expect game.outcome == :forfeited(:black, forfeit)
  expect game.positions() == [board(1)]
}

test "a failure at any other time is left to the teacher" {
  stop = each(Stop.silent, Stop.crashed, Stop.resigned)
  expect after([Turn { stop }]).reason() == :no_move
  expect after([first_move(), Turn { stop }]).reason() == :not_confirmed
  expect after([first_move(), Turn { boards: [board(1), board(2)], stop }]).reason() == :no_move
}

test "a program that quits normally may have printed an ending that wasn't recognized" {
  expect after([first_move(), Turn { boards: [board(1)], stop: :exited }]).reason() == :no_move
}

test "a late move loses, even if it would have won" {
  late = Turn { ..ending([board(1), board(2)], :black_wins), is_late: true }
  expect after([first_move(), late]).outcome == :forfeited(:black, :time)
}

test "being late doesn't hide a disagreement, or undo the end of a game" {
  wrong = Turn { boards: [board(5), board(2)], pit: 3, is_late: true }
  expect after([first_move(), wrong]).reason() == :different_positions

  win = ending([board(1)], :black_wins)
  expect after([win, Turn { ..win, is_late: true }]).outcome == :agreed(:black_wins)
}

test "a game that goes round in circles is set aside" {
  var game = after([first_move()])
  for index in 0..100 {
    game.hear(Turn { boards: [board(u32(index % 4 + 1)), board(u32((index + 1) % 4 + 1))], pit: 1 })
  }

  expect game.reason() == :repetition
  expect game.moves.size == 17
}

// Plays through these boards over and over, until the game is set aside.
fn circling(numbers: [u32]) -> Game {
  boards = List.filled_by(100, index => board(numbers[index % numbers.size]))
  var game = after([Turn { boards: [boards[0]], pit: 1 }])
  for index in 1..boards.size {
    game.hear(Turn { boards: [boards[index - 1], boards[index]], pit: 1 })
  }

  expect game.reason() == :repetition
  game
}

test "a position isn't repeated if the other side is to move" {
  expect circling([1, 2, 3]).moves.size == 1 + 4 * 6
}

test "the starting position has come up once before any move" {
  expect circling([1, 2, 3, 0]).moves.size == 4 * 4
  expect circling([1, 2, 0]).moves.size == 4 * 6
}

test "an opening can't go round in circles either" {
  var game = Game()
  for index in 0..20 {
    shown = Turn { boards: [board(u32(index % 2 + 1))] }
    game.hear_opening(1, shown, shown)
  }

  expect (game.reason(), game.moves.size) == (:repetition, 9)
}

test "an opening's move is accepted when both programs show it" {
  var game = Game()
  white = Turn { boards: each([board(1)], [board(0), board(1)], [board(5), board(1)]) }
  black = Turn { boards: each([board(1)], [board(0), board(1)], [board(5), board(1)]) }
  game.hear_opening(7, white, black)
  expect game.moves == [Move { pit: 7, position: board(1) }]
  expect game.awaited() == (Side.black, none)
}

test "an opening's move is checked like any other" {
  (white, black, reason) = each(
    (Turn { boards: [board(1)] }, Turn { boards: [board(2)] }, Reason.different_positions),
    (Turn { boards: [board(1)] }, Turn { boards: [board(2)], pit: 3 }, Reason.different_positions),
    (Turn { boards: [short_board(1)] }, Turn { boards: [short_board(1)] }, Reason.wrong_total),
    (Turn { boards: [board(0)] }, Turn { boards: [board(0)] }, Reason.not_confirmed),
    (Turn { boards: [board(1)] }, Turn { stop: :refused }, Reason.not_confirmed),
    (Turn { boards: [board(1)] }, ending([board(1)], :draw), Reason.not_ready),
    (ending([board(1)], :draw), Turn { boards: [board(1)] }, Reason.not_ready),
    (
      Turn { boards: [board(1)] },
      Turn { boards: [board(1), board(2)] },
      Reason.different_positions,
    ),
  )

  var game = Game()
  game.hear_opening(7, white, black)
  expect game.moves.is_empty()
  expect game.reason() == reason
}

fn stopping(turns: [Turn]) -> Game {
  var game = Game(stop_at_82: true)
  for heard in turns { game.hear(heard) }
  game
}

// White's first turn.
fn moving(boards: [Position], stop: Stop = :prompt) -> Turn {
  Turn { boards: [board(0)] + boards, pit: 7, stop }
}

fn with_extra_stone(take shown: Position) -> Position {
  shown.black.pits[0].stones += 1
  shown
}

const failures: List<Stop> = [:resigned, :refused, :crashed, :exited, :silent]

test "a store with 82 stones wins, whoever moved, and only if that was asked for" {
  (white, black, outcome): (u32, u32, Outcome?) = each(
    (82, 40, Outcome.reached_82(:white, 82)),
    (41, 84, Outcome.reached_82(:black, 84)),
    (80, 82, Outcome.reached_82(:black, 82)),
    (81, 0, none),
    (81, 81, none),
  )

  shown = stores(white, black)
  turns = [moving([shown]), Turn { boards: [shown, board(2)], pit: 3 }]
  expect (stopping(turns).outcome, stopping(turns).positions()) == (outcome, [shown])
  expect after(turns).outcome is none
}

test "nothing that the opponent does after it shows 82 stones changes the win" {
  (won, reply) = (stores(82, 40), each(stores(82, 44), with_extra_stone(stores(82, 44))))
  answer = each(
    Turn { boards: [won], stop: each(failures + [:prompt]) },
    Turn { boards: [won, reply], pit: 3, stop: each(:prompt, :ended(each(Result.all))) },
  )

  game = stopping([
    moving([won], each(:prompt, :ended(:white_wins))),
    Turn { ..answer, is_late: each(false, true) },
    Turn { boards: [reply, board(3)], pit: 1 },
  ])

  expect (game.outcome, game.positions()) == (:reached_82(:white, 82), [won])
}

test "one program's ending doesn't change a win at 82, even with a wrong result or count" {
  (won, result) = (stores(82, 40), each(Result.all))
  boards = [won, each(stores(122, 40), with_extra_stone(stores(122, 40)))]
  game = stopping(
    each(
      [moving(boards, :ended(result)), Turn { boards: [won, stores(82, 44)], pit: 3 }],
      [moving([won]), Turn { boards, stop: :ended(result) }],
    )
  )

  expect (game.outcome, game.positions()) == (:reached_82(:white, 82), [won])
}

test "the move that reaches 82 may be drawn stone by stone" {
  (sowing, won) = (stores(each(80, 82), 40), stores(84, 40))
  game = stopping([
    moving([sowing, won], each(:prompt, :ended(:white_wins))),
    Turn { boards: [won, stores(84, 44)], pit: 3 },
  ])

  expect (game.outcome, game.positions()) == (:reached_82(:white, 84), [won])
}

fn expect_as_without_option(turns: [Turn]) {
  (game, usual) = (stopping(turns), after(turns))
  expect game.outcome is not none
  expect (game.outcome, game.moves) == (usual.outcome, usual.moves)
}

test "a game that both programs end at 82 is judged as usual" {
  (won, count) = (stores(82, 40), stores(122, 40))
  endings: List<List<Position>> = [[won], [count], [won, count], [won, with_extra_stone(count)]]
  expect_as_without_option([
    moving(each(endings), :ended(each(Result.all))),
    Turn { boards: each(endings), stop: :ended(each(Result.all)) },
  ])
}

test "82 stones don't win unless both programs show them, with all 162, after a move in time" {
  (won, wrong) = (stores(82, 40), with_extra_stone(stores(82, 40)))
  expect_as_without_option(
    each(
      [moving([won]), Turn { boards: [stores(82, 41), won], pit: 3 }],
      [moving([won]), Turn { boards: [won, board(0)] }],
      [moving([won]), Turn { stop: each(failures) }],
      [moving([won, stores(84, 40)]), Turn { boards: [won] }],
      [moving([wrong]), Turn { boards: [wrong] }],
      [Turn { ..moving([won]), is_late: true }, Turn { boards: [won] }],
      [Turn { ..moving([won]), pit: none }, Turn { boards: [won] }],
    )
  )
}

test "a final count of 82 doesn't stop a game whose move leaves fewer" {
  boards = [stores(81, 40), stores(122, 40)]
  expect_as_without_option([moving(boards, :ended(:white_wins)), Turn { boards, stop: :exited }])
}

test "an opening that reaches 82 is followed by one more move" {
  var game = Game(stop_at_82: true)
  (opened, moved) = (stores(82, 40), stores(82, 42))
  game.hear_opening(7, Turn { boards: [opened] }, Turn { boards: [opened] })
  game.hear(Turn { boards: [opened, moved], pit: 3 })
  expect game.outcome is none
  game.hear(Turn { boards: [opened, moved, stores(84, 42)], pit: 1 })
  expect (game.outcome, game.positions()) == (:reached_82(:white, 82), [opened, moved])
}

test "nothing that the mover does after it shows 82 stones changes the win" {
  (won, winner) = each((stores(82, 40), Side.white), (stores(40, 82), Side.black))
  boards: List<Position> = each([won], [board(5), won], [won, board(5)])
  game = stopping([
    moving(boards, each(failures)),
    Turn { boards: [won], stop: each(failures + [:prompt, :ended(:draw)]) },
  ])

  expect (game.outcome, game.positions()) == (:reached_82(winner, 82), [won])
}

test "a mover that fails after 82 stones is disputed if its opponent shows something else" {
  (ours, theirs, stop) = (stores(82, 40), stores(80, 40), each(failures))
  game = stopping([moving([ours], stop), Turn { boards: [theirs, board(2)], pit: 3 }])
  expect game.moves.is_empty()
  expect game.outcome == :disputed(Dispute {
    reason: :different_positions,
    pit: 7,
    white: Account { position: ours, stop },
    black: Account { position: theirs, stop: :prompt },
  })
}

test "a mover that fails short of 82 stones is judged as usual, whatever its final count" {
  boards: List<Position> = each([stores(81, 40)], [stores(81, 40), stores(122, 40)])
  expect_as_without_option([moving(boards, each(failures)), Turn { boards, pit: 3 }])
}
