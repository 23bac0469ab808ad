import exec { FakeExec, FakeStreams, Script, Scripts }
import sim
import ./helpers { board, drawing, sample }
import ./stand_in { Steps, asks, hangs, prompts, reads, says, shows, waits, writes }
import ./vt100 { ask_for_cursor }

with Exec, Scripts = FakeExec.new(), Net = FakeStreams.new()

fn running(steps: Steps, code: Int = 0, pause: Duration = 20ms) -> Player {
  sim.set_max_delay(0ms)  // These tests compare times exactly.
  Exec.register("sample", Script { steps, code })
  source = Profile { ..sample(), pause_ms: pause }
  start(Entrant { profile: source, folder: "." }, Dialect(source, :black, Setup {}), Setup {})
}

test "a program is charged for its own time, and not for pauses or for its opponent's time" {
  var player = running(
    waits(1s)
      + writes("Name? ")
      + reads("Referee\r")
      + waits(2s)
      + says("")
      + asks("7")
      + shows(1, :black)
      + waits(4s)
      + says("I play b")
      + shows(2, :black)
      + prompts
      + hangs
  )

  expect player.finish_turn(1m, 0s) == (Turn {}, 3s)
  _ = tasks.sleep(1h)
  player.type_move(:white, 3)
  expect player.finish_turn(4s, 1s) == (Turn { boards: [board(1), board(2)], pit: 2 }, 4s)
}

test "a late program is heard out" {
  var player = running(waits(7s) + shows(1, :black) + prompts + hangs)
  expect player.finish_turn(5s, 10s) == (Turn { boards: [board(1)], is_late: true }, 7s)
}

test "a program that hangs is given up on" {
  var player = running(shows(1, :black) + hangs)
  expect player.finish_turn(5s, 10s)
    == (Turn { boards: [board(1)], stop: :silent, is_late: true }, 15s)
}

test "a board is seen even if the program hangs before it ends the last line" {
  var player = running(writes(drawing(board(1), :black).trim_end()) + hangs)
  expect player.finish_turn(5s, 10s).0 == Turn { boards: [board(1)], stop: :silent, is_late: true }
}

type BoardCount = u32 where it <= 3

test "all that's on the screen is read, however the output stops" (
  count: BoardCount,
  names_move: Bool,
  ends_line: Bool,
  stays: Bool,
) {
  boards = List.filled_by(count, index => board(u32(index + 1)))
  var output = boards.map(shown => drawing(shown, :black)).join("")
  if names_move { output += "I play b\r\n" }
  var steps = writes(if ends_line { output } else { output.trim_end() })
  if stays { steps += hangs }
  var player = running(steps, code: 1)
  expect player.finish_turn(5s, 1s).0 == Turn {
    boards,
    pit: if names_move { 2 } else { none },
    stop: if stays { :silent } else { :crashed },
    is_late: stays,
  }
}

test "a program that never stops talking is given up on" {
  chatter = says("Thinking") + waits(10ms)
  var player = running(List.filled(200, chatter).flat_map(steps => steps))
  expect player.finish_turn(1s, 0s) == (Turn { stop: :silent, is_late: true }, 1010ms)
}

test "a crash is told from quitting" {
  (code, stop) = each((0, Stop.exited), (1, Stop.crashed))
  var player = running(shows(1, :black), code)
  expect player.finish_turn(5s, 0s).0 == Turn { boards: [board(1)], stop }
}

test "the final board is waited for, off the clock" {
  var player = running(says("Draw") + waits(each(200ms, 500ms)) + shows(1, :black) + hangs)
  expect player.finish_turn(100ms, 0s) == (Turn { boards: [board(1)], stop: :ended(:draw) }, 0s)
}

test "a board that comes well after the result doesn't count" {
  var player = running(says("Draw") + waits(600ms) + shows(1, :black) + hangs)
  expect player.finish_turn(1m, 0s) == (Turn { stop: :ended(:draw) }, 0s)
}

test "what a program writes while it waits isn't taken for its answer" {
  var player = running(prompts + waits(1s) + shows(1, :black) + prompts + hangs)
  _ = player.finish_turn(5s, 0s)
  _ = tasks.sleep(2s)
  player.type_move(:white, 3)
  expect player.finish_turn(5s, 1s).0 == Turn { stop: :silent, is_late: true }
}

test "a prompt is believed only after the profile's pause" {
  (pause, stop) = each((50ms, Stop.prompt), (200ms, Stop.resigned))
  var player = running(writes("Move?") + waits(100ms) + writes("\r\nI resign\r\n"), pause: pause)
  expect player.finish_turn(5s, 0s).0.stop == stop
}

test "a program that asks where the cursor is doesn't lose time waiting to be told" {
  var player = running(writes(ask_for_cursor) + reads("[1;1R") + prompts + hangs)
  expect player.finish_turn(5s, 0s) == (Turn {}, 0s)
}

test "a program runs on a VT100 of the size that its profile gives" {
  source = Profile { ..sample(), rows: 30, columns: 100 }
  Exec.register("sample", Script {})
  start(Entrant { profile: source, folder: "." }, Dialect(source, :black, Setup {}), Setup {})
    .stop()
  started = Exec.start_settings[0]
  expect (started.rows, started.columns) == (30, 100)
  expect started.settings.any(each => each.name == "TERM" and each.value == "vt100")
}

test "an interruption isn't taken for a program's hanging or quitting" {
  var player = running(hangs)
  has_closed_terminal = each(false, true)
  if has_closed_terminal { Scripts.take.answer_next(:closed) }
  expect tasks.cancel_when(
    () => player.finish_turn(5s, 0s),
    () => { _ = tasks.sleep(100ms) },
  ) fails Interrupted {}
}
