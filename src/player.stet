// Runs one program on a pseudo-terminal, types to it and times its turns.
import exec { Exec }
import net { Net }
import tasks
import ./dialect { Dialect }
import ./position { PitNumber, Side }
import ./profile { Profile, Setup }
import ./reader { Reader }
import ./screen { Screen }
import ./turn { Stop, Turn }
import ./watch { Watch }

const read_size = 4096
const final_board_wait = 500ms
const exit_wait = 1s

// A program, and the folder that it runs in.
pub data Entrant { profile: Profile, folder: Path }

pub data CannotStart { name: Text, reason: Text }
pub data Interrupted {}

pub type Player {
  child: exec.Child,
  terminal: net.ConnId,
  reader: Reader,
  pause: Duration,
  typed_at: MonotonicTime,
}

fn Entrant.command(self, setup: Setup) -> exec.Command {
  exec.any_program(@profile.command[0], @profile.command[1..] + setup.arguments)
}

fn Entrant.options(self) -> exec.Start {
  exec.Start {
    input: :terminal,
    output: :terminal,
    error: :terminal,
    rows: @profile.rows,
    columns: @profile.columns,
    folder: @folder,
    group: :tree(0s),
    settings: [
      exec.EnvVar { name: "TERM", value: "vt100" },
      exec.unset("LINES"),
      exec.unset("COLUMNS"),
    ],
  }
}

fn Entrant.cannot_start(self, reason: Str) -> CannotStart {
  CannotStart { name: @profile.name, reason: "{@profile.command[0]}: {reason}" }
}

pub fn Entrant.check_exists(self) {
  exec.check_exists(@command(Setup {}), @options()) catch e { fail @cannot_start("{e}") }
}

// The program's first turn is timed from here.
pub fn start(entrant: Entrant, take dialect: Dialect, setup: Setup) -> Player {
  child = match exec.start(entrant.command(setup), entrant.options()) {
    :started(started) => started
    :not_runnable => fail entrant.cannot_start("it isn't a program")
    :failed(:canceled) => fail Interrupted {}
    :failed(e) => fail entrant.cannot_start("{e}")
  }

  Player {
    terminal: Exec.stream(child, :input) else panic("the child was started on a terminal"),
    child,
    reader: Reader(dialect, Screen(entrant.profile.columns, entrant.profile.rows)),
    pause: entrant.profile.pause_ms,
    typed_at: Clock.monotonic(),
  }
}

// Hangs up, and then kills the program and everything that it started.
pub fn Player.stop(take self) { _ = exec.stop(@child, :hup, exit_wait) }

pub fn Player.screen(self) -> List<Text> { @reader.screen.rows() }

pub fn Player.set_dialect(edit self, take dialect: Dialect) { @reader.dialect = dialect }

pub fn Player.type_move(edit self, side: Side, pit: PitNumber) {
  @type_command(@reader.dialect.keys_for(side, pit))
}

// Begins a turn. What the program wrote while it waited isn't part of it.
pub fn Player.type_command(edit self, keys: Str) {
  give_up_at = Clock.monotonic() + @pause
  while Clock.monotonic() < give_up_at {
    var output = List<u8>()
    _ = Net.read_some(@terminal, edit output, read_size)
    if output.is_empty() { break }
    @receive(output)
  }

  @reader.begin_turn()
  @send(keys)
  @typed_at = Clock.monotonic()
}

// A program that has quit or doesn't read its keys is found out by the output that follows.
fn Player.send(self, keys: Str) {
  if not keys.is_empty() {
    _ = tasks.limit_waits(exit_wait, () => Net.write(@terminal, keys))
  }
}

fn Player.receive(edit self, output: [u8]) {
  @reader.receive(output)
  @send(@reader.screen.take_replies())
}

type Heard = output | quiet | closed

fn Player.listen(edit self, limit: Duration) -> Heard {
  var output = List<u8>()
  outcome = tasks.limit_waits(limit, () => Net.read(@terminal, edit output, read_size))
  if tasks.is_canceled() { fail Interrupted {} }
  @receive(output)
  match outcome {
    :ok(_) => :output
    :timed_out | :canceled => :quiet
    :closed | :malformed => :closed
  }
}

// Reads to the end of the turn, and returns it with the time to charge for it. That runs from each
// key that's typed to the program's last output, so the pauses that the referee waits for are free.
// A program that goes over `allowed` is late, but is listened to for `grace` longer.
pub fn Player.finish_turn(
  edit self,
  allowed: Duration,
  grace: Duration,
  take watching: Watch = watch.idle,
) -> (Turn, Duration) {
  var used = 0s, counted_to = @typed_at, has_paused = true, otherwise = Stop.silent
  while @reader.stop() is none and used <= allowed + grace {
    left = allowed + grace - used - (Clock.monotonic() - counted_to)
    heard = @listen(if has_paused { left } else { @pause })
    now = Clock.monotonic()
    if heard is :output or has_paused {
      used += now - counted_to
      counted_to = now
    }

    if heard is :output { watching.look(@reader, used, used > allowed) }
    if heard is :closed {
      otherwise = @how_it_quit()
      break
    }

    if heard is :quiet and (has_paused or watching.has_seen_enough()) {
      @reader.close()
      break
    }

    if heard is :quiet and @reader.pause() is some(keys) {
      @send(keys)
      counted_to = Clock.monotonic()
    }

    has_paused = heard is :quiet
  }

  @wait_for_final_board()
  (watching.finish(@reader.end_turn(otherwise), used, used > allowed), used)
}

fn Player.wait_for_final_board(edit self) {
  give_up_at = Clock.monotonic() + final_board_wait + @pause
  var heard = Heard.output
  while heard is not :closed and @reader.may_get_final_board() and Clock.monotonic() < give_up_at {
    heard = @listen(min(@pause, give_up_at - Clock.monotonic()))
    if heard is :quiet { _ = @reader.pause() }
  }

  if heard is not :output { @reader.close() }
}

fn Player.how_it_quit(edit self) -> Stop {
  @reader.close()
  ending = tasks.limit_waits(exit_wait, () => exec.wait_for_end(@child))
  if tasks.is_canceled() { fail Interrupted {} }
  match ending {
    :exited(0) | :gone | :timed_out => :exited
    :exited(_) | :killed(_) => :crashed
  }
}
