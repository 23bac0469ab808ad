import exec { FakeExec, FakeStreams, Script, ScriptStep, Scripts }
import sim
import ./helpers { board, sample, shows }

with Exec, Scripts = FakeExec.new(), Net = FakeStreams.new()

fn running(steps: [ScriptStep], code: Int = 0) -> Player {
  sim.set_max_delay(0ms)  // These tests compare times exactly.
  Exec.register("sample", Script { steps, code })
  start(Entrant { profile: sample(), folder: "." }, Dialect(sample(), :black, Setup {}), Setup {})
}

test "a program is charged for its own time, and not for pauses or for its opponent's time" {
  var player = running([
    :sleep(1s),
    :stdout("Name? "),
    :read_until("Referee\r"),
    :sleep(2s),
    :stdout("\r\nMove? "),
    :read_until("7\r"),
    shows(1, :black),
    :sleep(4s),
    :stdout("I play b\r\n"),
    shows(2, :black),
    :stdout("Move? "),
    :read_to_end,
  ])

  expect player.finish_turn(1m, 0s) == (Turn {}, 3s)
  _ = tasks.sleep(1h)
  player.type_move(:white, 3)
  expect player.finish_turn(4s, 1s) == (Turn { boards: [board(1), board(2)], pit: 2 }, 4s)
}

test "a late program is heard out" {
  var player = running([:sleep(7s), shows(1, :black), :stdout("Move? "), :read_to_end])
  expect player.finish_turn(5s, 10s) == (Turn { boards: [board(1)], is_late: true }, 7s)
}

test "a program that hangs is given up on" {
  var player = running([shows(1, :black), :read_to_end])
  expect player.finish_turn(5s, 10s)
    == (Turn { boards: [board(1)], stop: :silent, is_late: true }, 15s)
}

test "a program that never stops talking is given up on" {
  chatter: List<ScriptStep> = [:stdout("Thinking\r\n"), :sleep(10ms)]
  var player = running(List.filled(200, chatter).flat_map(steps => steps))
  expect player.finish_turn(1s, 0s) == (Turn { stop: :silent, is_late: true }, 1010ms)
}

test "a crash is told from quitting" {
  (code, stop) = each((0, Stop.exited), (1, Stop.crashed))
  var player = running([shows(1, :black)], code)
  expect player.finish_turn(5s, 0s).0 == Turn { boards: [board(1)], stop }
}

test "the final board is waited for, off the clock" {
  var player = running([:stdout("Draw\r\n"), :sleep(200ms), shows(1, :black), :read_to_end])
  expect player.finish_turn(100ms, 0s) == (Turn { boards: [board(1)], stop: :ended(:draw) }, 0s)
}

test "what a program writes while it waits isn't taken for its answer" {
  var player =
    running([:stdout("Move? "), :sleep(1s), shows(1, :black), :stdout("Move? "), :read_to_end])
  _ = player.finish_turn(5s, 0s)
  _ = tasks.sleep(2s)
  player.type_move(:white, 3)
  expect player.finish_turn(5s, 1s).0 == Turn { stop: :silent, is_late: true }
}
