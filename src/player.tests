import exec { FakeExec, FakeStreams, Script, ScriptStep, Scripts }
import sim
import ./helpers { board, drawing, sample, shows }

with Exec, Scripts = FakeExec.new(), Net = FakeStreams.new()

fn running(steps: [ScriptStep], code: Int = 0, pause: Duration = 20ms) -> Player {
  sim.set_max_delay(0ms)  // These tests compare times exactly.
  Exec.register("sample", Script { steps, code })
  source = Profile { ..sample(), pause_ms: pause }
  start(Entrant { profile: source, folder: "." }, Dialect(source, :black, Setup {}), Setup {})
}

test "a program is charged for its own time, and not for pauses or for its opponent's time" {
  var player = running([
    :sleep(1s),
    :stdout("Name? "),
    :read_until("Referee\r"),
    :sleep(2s),
    :stdout("\r\nMove? "),
    :read_until("7\r"),
    shows(1, :black),
    :sleep(4s),
    :stdout("I play b\r\n"),
    shows(2, :black),
    :stdout("Move? "),
    :read_to_end,
  ])

  expect player.finish_turn(1m, 0s) == (Turn {}, 3s)
  _ = tasks.sleep(1h)
  player.type_move(:white, 3)
  expect player.finish_turn(4s, 1s) == (Turn { boards: [board(1), board(2)], pit: 2 }, 4s)
}

test "a late program is heard out" {
  var player = running([:sleep(7s), shows(1, :black), :stdout("Move? "), :read_to_end])
  expect player.finish_turn(5s, 10s) == (Turn { boards: [board(1)], is_late: true }, 7s)
}

test "a program that hangs is given up on" {
  var player = running([shows(1, :black), :read_to_end])
  expect player.finish_turn(5s, 10s)
    == (Turn { boards: [board(1)], stop: :silent, is_late: true }, 15s)
}

test "a board is seen even if the program hangs before it ends the last line" {
  var player = running([:stdout(drawing(board(1), :black).trim_end()), :read_to_end])
  expect player.finish_turn(5s, 10s).0 == Turn { boards: [board(1)], stop: :silent, is_late: true }
}

type BoardCount = u32 where it <= 3

test "all that's on the screen is read, however the output stops" (
  count: BoardCount,
  names_move: Bool,
  ends_line: Bool,
  hangs: Bool,
) {
  boards = List.filled_by(count, index => board(u32(index + 1)))
  var output = boards.map(shown => drawing(shown, :black)).join("")
  if names_move { output += "I play b\r\n" }
  var steps: List<ScriptStep> = [:stdout(if ends_line { output } else { output.trim_end() })]
  if hangs { steps.push(:read_to_end) }
  var player = running(steps, code: 1)
  expect player.finish_turn(5s, 1s).0 == Turn {
    boards,
    pit: if names_move { 2 } else { none },
    stop: if hangs { :silent } else { :crashed },
    is_late: hangs,
  }
}

test "a program that never stops talking is given up on" {
  chatter: List<ScriptStep> = [:stdout("Thinking\r\n"), :sleep(10ms)]
  var player = running(List.filled(200, chatter).flat_map(steps => steps))
  expect player.finish_turn(1s, 0s) == (Turn { stop: :silent, is_late: true }, 1010ms)
}

test "a crash is told from quitting" {
  (code, stop) = each((0, Stop.exited), (1, Stop.crashed))
  var player = running([shows(1, :black)], code)
  expect player.finish_turn(5s, 0s).0 == Turn { boards: [board(1)], stop }
}

test "the final board is waited for, off the clock" {
  var player =
    running([:stdout("Draw\r\n"), :sleep(each(200ms, 500ms)), shows(1, :black), :read_to_end])
  expect player.finish_turn(100ms, 0s) == (Turn { boards: [board(1)], stop: :ended(:draw) }, 0s)
}

test "a board that comes well after the result doesn't count" {
  var player = running([:stdout("Draw\r\n"), :sleep(600ms), shows(1, :black), :read_to_end])
  expect player.finish_turn(1m, 0s) == (Turn { stop: :ended(:draw) }, 0s)
}

test "what a program writes while it waits isn't taken for its answer" {
  var player =
    running([:stdout("Move? "), :sleep(1s), shows(1, :black), :stdout("Move? "), :read_to_end])
  _ = player.finish_turn(5s, 0s)
  _ = tasks.sleep(2s)
  player.type_move(:white, 3)
  expect player.finish_turn(5s, 1s).0 == Turn { stop: :silent, is_late: true }
}

test "a prompt is believed only after the profile's pause" {
  (pause, stop) = each((50ms, Stop.prompt), (200ms, Stop.resigned))
  var player = running([:stdout("Move?"), :sleep(100ms), :stdout("\r\nI resign\r\n")], pause: pause)
  expect player.finish_turn(5s, 0s).0.stop == stop
}

test "a program that asks where the cursor is doesn't lose time waiting to be told" {
  var player =
    running([:stdout("\u{1b}[6n"), :read_until("[1;1R"), :stdout("Move? "), :read_to_end])
  expect player.finish_turn(5s, 0s) == (Turn {}, 0s)
}

test "a program runs on a VT100 of the size that its profile gives" {
  source = Profile { ..sample(), rows: 30, columns: 100 }
  Exec.register("sample", Script {})
  start(Entrant { profile: source, folder: "." }, Dialect(source, :black, Setup {}), Setup {})
    .stop()
  started = Exec.start_settings[0]
  expect (started.rows, started.columns) == (30, 100)
  expect started.settings.any(each => each.name == "TERM" and each.value == "vt100")
}

test "an interruption isn't taken for a program's hanging or quitting" {
  var player = running([:read_to_end])
  has_closed_terminal = each(false, true)
  if has_closed_terminal { Scripts.take.answer_next(:closed) }
  expect tasks.cancel_when(
    () => player.finish_turn(5s, 0s),
    () => { _ = tasks.sleep(100ms) },
  ) fails Interrupted {}
}
