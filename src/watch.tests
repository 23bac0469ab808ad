// These tests play games that reach 82 stones, to see what's in time and what's charged for.
import exec { Exec, FakeExec, FakeStreams, Scripts }
import ./helpers { drawing, stores }
import ./player { Entrant }
import ./position { Side }
import ./referee { Limits, entrant, limits, play, to_82 }
import ./stand_in { Steps, asks, draws, prompts, says, shows, waits, writes }

with Exec, Scripts = FakeExec.new(), Net = FakeStreams.new()

fn shows_82(computer: Side) -> Steps { draws(stores(82, 40), computer) }

// White reaches 82 stones with its first move, after two seconds.
fn reaching_82(then: Steps) -> Entrant {
  entrant("white", shows(0, :white) + waits(2s) + says("I play a") + shows_82(:white) + then)
}

// Black takes a second to show that move.
fn seeing_82(then: Steps) -> Entrant {
  entrant("black", asks() + waits(1s) + shows_82(:black) + then)
}

test "nobody is charged for the time after a game has stopped at 82 stones" {
  mover = reaching_82(waits(3s) + each(prompts, says("I win"), says("I resign")))
  opponent = seeing_82(waits(each(4s, 12s, 1h)) + says("I play b") + shows(2, :black) + prompts)
  played = play(mover, opponent, [], to_82)
  expect (played.outcome, played.moves.size) == (:reached_82(:white, 82), 1)
  expect (played.white.used, played.black.used) == (2s, 1s)
  expect Exec.stdin_of(1) == ""
}

test "the opponent's reply isn't waited for if the mover hasn't ended the game" {
  began = Clock.monotonic()
  played = play(reaching_82(prompts), seeing_82([]), [], to_82)
  expect played.outcome == :reached_82(:white, 82)
  expect Clock.monotonic() - began < 4s
}

test "programs that are slow to announce their results at 82 are heard out, on their clocks" {
  mover = reaching_82(waits(7s) + says("I win"))
  opponent = seeing_82(waits(each(7s, 12s)) + says(each("You win", "Draw")))
  expect play(mover, opponent, [], to_82) == play(mover, opponent, [], limits)
}

test "an opponent that shows 82 stones in another position is heard out" {
  mover = reaching_82(draws(stores(84, 40), :white) + prompts)
  opponent = seeing_82(waits(1s) + says("I play b") + prompts)
  expect play(mover, opponent, [], to_82) == play(mover, opponent, [], limits)
}

test "a mover that shows 82 stones in time wins, though it then hangs or finishes late" {
  chatter = says("Thinking") + waits(1s)
  then: Steps = each(
    [],
    List.filled(20, chatter).flat_map(steps => steps),
    waits(3s) + each(prompts, says("I win"), says("I resign")),
  )

  played = play(reaching_82(then), seeing_82([]), [], Limits { ..to_82, time: 2s })
  expect played.outcome == :reached_82(:white, 82)
  expect (played.white.used, played.black.used) == (2s, 1s)
}

test "82 stones are seen in time on a board that's drawn in place, or whose line never ends" {
  output = "I play a\r\n{drawing(stores(82, 40), :white)}"
  var mover = entrant("white", waits(2s) + writes(each(output, Text(output.trim_end()))))
  if each(true, false) { mover.profile.drawn = ["Thinking"] }
  played = play(mover, seeing_82([]), [], to_82)
  expect (played.outcome, played.white.used) == (:reached_82(:white, 82), 2s)
}

test "a move to 82 stones that's named or drawn late is judged as usual" {
  (named, drawn) = (says("I play a"), shows_82(:white))
  (early, late): (Steps, Steps) = each(
    ([], named + drawn),
    (named, drawn),
    (drawn, named),
    (says("I play b") + drawn, named),
    (named + draws(stores(81, 40), :white), drawn),
  )

  finish = each(prompts, says("I win"), writes("Thinking"))
  mover = entrant("white", shows(0, :white) + early + waits(10001ms) + late + finish)
  played = play(mover, seeing_82([]), [], to_82)
  expect played.moves.is_empty() and played == play(mover, seeing_82([]), [], limits)
}

test "if both programs end the game at 82, a mover that announces late loses as usual" {
  mover = reaching_82(waits(9s) + says("I win"))
  played = play(mover, seeing_82(says("You win")), [], each(to_82, limits))
  expect (played.outcome, played.moves.size) == (:forfeited(:white, :time), 0)
}
