import exec { Exec, FakeExec, FakeStreams, Script, ScriptStep, Scripts }
import sim
import ./helpers { board, sample, shows }

with Exec, Scripts = FakeExec.new(), Net = FakeStreams.new()

const limits = Limits { time: 10s, patience: 5s }

fn entrant(name: Str, steps: [ScriptStep]) -> Entrant {
  sim.set_max_delay(0ms)  // These tests compare times exactly.
  Exec.register(name, Script { steps: steps + [:read_to_end] })
  Entrant { profile: Profile { ..sample(), name, command: [name] }, folder: "." }
}

// White plays its pits 1 and 3, and Black plays its pit 2 between them.
fn white(thinks: Duration) -> Entrant {
  entrant("white", [
    shows(0, :white),
    :sleep(thinks),
    :stdout("I play a\r\n"),
    shows(1, :white),
    :stdout("Move? "),
    :read_until("\r"),
    shows(2, :white),
    :sleep(thinks),
    :stdout("I play c\r\n"),
    shows(3, :white),
    :stdout("I win\r\n"),
  ])
}

fn black(last_board: u32) -> Entrant {
  entrant("black", [
    :sleep(3s),
    :stdout("Move? "),
    :read_until("\r"),
    shows(1, :black),
    :sleep(1s),
    :stdout("I play b\r\n"),
    shows(2, :black),
    :stdout("Move? "),
    :read_until("\r"),
    shows(last_board, :black),
    :stdout("You win\r\n"),
  ])
}

test "moves are relayed in each program's own labels" {
  played = play(white(thinks: 5s), black(last_board: 3), [], limits)
  expect played.outcome == :agreed(:white_wins)
  expect played.moves.map(move => (move.pit, move.position))
    == [(1, board(1)), (2, board(2)), (3, board(3))]
  expect Exec.calls == [["black"], ["white", "--first"]]
  expect (Exec.stdin_of(0), Exec.stdin_of(1)) == ("9\r7\r", "8\r")
  expect (played.white.used, played.black.used) == (10s, 1s)
}

test "a program's clock adds up its moves" {
  played = play(white(thinks: 5001ms), black(last_board: 3), [], limits)
  expect played.outcome == :forfeited(:white, :time)
  expect played.moves.size == 2
}

test "a disagreement stops the game, and the screens are kept" {
  played = play(white(thinks: 1s), black(last_board: 4), [], limits)
  expect played.outcome is :disputed(game.Dispute { reason: :different_positions, .. })
  expect played.moves.size == 2
  expect played.black.screen.last() == "You win"
}

test "a program that never asks for a move isn't given one" {
  played = play(white(thinks: 1s), entrant("black", [:stdout("Level? ")]), [], limits)
  expect played.outcome is :disputed(game.Dispute { reason: :not_ready, .. })
  expect Exec.stdin_of(0) == ""
}

// A program that's told "both", is given White's pit 1, and then follows `steps`.
fn after_opening(name: Str, first_board: u32, steps: [ScriptStep]) -> Entrant {
  opening: List<ScriptStep> = [
    :stdout("Move? "),
    :read_until("both\r"),
    :stdout("\r\nMove? "),
    :read_until("9\r"),
    :sleep(4s),
    shows(first_board, :black),
    :stdout("Move? "),
  ]

  var result = entrant(name, opening + steps)
  result.profile.openings = Openings { begin: "both\r", play: "go\r", wait: "wait\r" }
  result
}

fn second_mover() -> Entrant {
  after_opening("black", 1, [
    :read_until("go\r"),
    :sleep(1s),
    :stdout("I play b\r\n"),
    shows(2, :black),
    :stdout("Draw\r\n"),
  ])
}

test "an opening is typed to both programs off the clock, and then they take their sides" {
  waiter = after_opening("white", 1, [
    :read_until("wait\r"),
    shows(1, :white),
    :stdout("Move? "),
    :read_until("8\r"),
    shows(2, :white),
    :stdout("Draw\r\n"),
  ])

  played = play(waiter, second_mover(), [1], limits)
  expect played.outcome == :agreed(:draw)
  expect played.moves.map(move => (move.pit, move.position)) == [(1, board(1)), (2, board(2))]
  expect (played.white.used, played.black.used) == (0s, 1s)
}

test "nothing more is typed after a disagreement in the opening" {
  played = play(after_opening("white", 5, []), second_mover(), [1, 2], limits)
  expect played.outcome
    is :disputed(game.Dispute { reason: :different_positions, pit: some(1), .. })
  expect Exec.stdin_of(each(0, 1)) == "both\r9\r"
}
