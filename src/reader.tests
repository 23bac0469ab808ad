import ./helpers { board, drawing, sample }
import ./profile { Profile, Setup }
import ./turn { Turn }
import ./vt100 { at, on_row }

fn reader_for(source: Profile) -> Reader {
  Reader(Dialect(source, :black, Setup {}), Screen(80, 24))
}

fn drawn(number: u32) -> Text { drawing(board(number), :black) }

fn Reader.turn_of(edit self, output: Str) -> Turn {
  @begin_turn()
  @receive(output)
  expect @pause() is none
  @end_turn(:silent).turn()
}

fn read(output: Str) -> Turn {
  var reader = reader_for(sample())
  reader.turn_of(output)
}

test "a turn has its boards in order, the move and the prompt" {
  expect read("3\r\n{drawn(1)}\r\n{drawn(1)}I play b\r\n{drawn(2)}Move?{each(" ", "\r\n")}")
    == Turn { boards: [board(1), board(2)], pit: 2, stop: :prompt }
}

test "a prompt only counts where the output pauses" {
  var reader = reader_for(sample())
  reader.receive("Move?")
  expect reader.stop() is none
  reader.receive(" That's what I'll ask.\r\n")
  expect reader.pause() is none and reader.stop() is none
}

test "a prompt that has been answered doesn't end the next turn" {
  var reader = reader_for(sample())
  expect reader.turn_of(each("Move? ", "Move?\r\n")).stop == :prompt
  expect reader.turn_of("").stop == :silent
}

test "each page of a program's instructions may end with the same question" {
  var reader =
    reader_for(Profile { ..sample(), answers: [profile.Answer { question: "More?", keys: "\r" }] })
  for page in ["How to sow", "How to capture"] {
    reader.receive("\r\n{page}\r\nMore? ")
    expect reader.pause() == "\r"
  }
}

type Interlude = nothing | text | new_board
type Interludes = List<Interlude> where it.size <= 162

test "a question may come once for every stone, whatever is shown between" (between: Interludes) {
  var reader = reader_for(sample())
  for index, interlude in between {
    reader.receive(match interlude {
      :nothing => "\r\n"
      :text => "\r\nPage {index}\r\n"
      :new_board => "\r\n{drawn(u32(index % 10))}"
    })

    reader.receive("Name? ")
    expect reader.pause() == "Referee\r"
    expect reader.pause() is none and reader.stop() is none
  }
}

test "different questions are each answered" {
  var source = sample()
  source.answers.push(profile.Answer { question: "Level?", keys: "3\r" })
  var reader = reader_for(source)
  for (output, keys) in [("Name? ", "Referee\r"), ("\r\nLevel? ", "3\r")] {
    reader.receive(output)
    expect reader.pause() == keys
  }
}

// Waiting for a question to be finished is off the clock, so this could otherwise go on for hours.
test "a program can't ask a question for ever, with or without new boards" {
  var reader = reader_for(sample())
  draws = each(false, true)
  for number in 1..=201 {
    reader.receive("\r\n{if draws { drawn(u32(number % 10)) } else { "" }}Name? ")
    expect (reader.pause() is not none) == (number <= 200)
  }

  expect reader.stop() == :refused
}

test "the first thing that ends a turn counts" {
  expect read("Illegal\r\n{drawn(1)}Move? ") == Turn { stop: :refused }
  expect read("{drawn(1)}I resign\r\nYou win\r\n") == Turn { boards: [board(1)], stop: :resigned }
}

test "one board may follow the ending, unless it begins a new game" {
  expect read("{drawn(1)}I win\r\n{drawn(2)}{drawn(3)}").boards == [board(1), board(2)]
  expect read("{drawn(1)}I win\r\n{drawn(0)}I play a\r\n{drawn(3)}")
    == Turn { boards: [board(1)], stop: :ended(:black_wins) }
}

test "of any more boards after an ending, the last before a new game is kept apart" {
  last = u32(each(1, 2, 4))
  new_game = each("", "{drawn(0)}{drawn(5)}")
  expect read("{drawn(1)}I win\r\n{drawn(2)}{drawn(3)}I play a\r\n{drawn(last)}{new_game}")
    == Turn { boards: [board(1), board(2)], stop: :ended(:black_wins), later_board: board(last) }
}

test "an ending is read even if the program quits in the middle of the line" {
  var reader = reader_for(sample())
  reader.receive("Draw")
  reader.close()
  expect reader.end_turn(:exited).turn().stop == :ended(:draw)
}

test "only the first boards and the latest are kept" {
  output = List.filled_by(9, index => drawn(u32(index + 1))).join("")
  expect read(output).boards == [board(1), board(2), board(3), board(9)]
}

test "a program that names two pits in one turn is known from then on to repeat moves" {
  var reader = reader_for(sample())
  expect not reader.turn_of("I play a\r\nI play a\r\n").repeats_moves
  expect not reader.turn_of("I play b\r\n").repeats_moves
  expect reader.turn_of("I play b\r\nI play c\r\n").repeats_moves
  expect reader.turn_of("I play c\r\n").repeats_moves
}

test "a board that's changed in place is read only when it's whole" {
  var reader = reader_for(Profile { ..sample(), drawn: ["Thinking"] })
  expect reader.turn_of("{drawn(0)}I play b\r\nMove? ").boards == [board(0)]

  // The program's move is the same as its last, so that line isn't written again.
  human_move = at(2, 5, "8") + at(2, 24, "1") + at(4, 1, "Thinking")
  own_move = at(2, 5, "7") + at(2, 24, "2") + on_row(4, "Move? ")
  expect reader.turn_of(human_move + own_move)
    == Turn { boards: [board(1), board(2)], pit: 2, repeats_moves: true }
}

test "a board is read again at a second cue, even if the cue is one of its own lines" {
  var reader =
    reader_for(Profile { ..sample(), drawn: each(["Thinking"], [`You {*}`, "Thinking"]) })
  var output = drawn(0)
  for number in 1..=3 {
    output += at(2, 1, drawn(u32(number)).lines()[1]) + at(3, 1, "Thinking")
  }

  expect reader.turn_of(output).boards_after(board(0)) == [board(1), board(2), board(3)]
}

test "the move that's named lowest on the screen counts" {
  var reader = reader_for(Profile { ..sample(), drawn: ["Thinking"] })
  expect reader.turn_of("{drawn(1)}I play b\r\nI play c\r\nMove? ").pit == 3
}

test "a board that was changed in place before a hang is seen, so that isn't a forfeit" {
  var reader = reader_for(Profile { ..sample(), drawn: ["Thinking"] })
  expect reader.turn_of("{drawn(1)}Thinking{at(1, 1, drawn(2))}")
    == Turn { boards: [board(1), board(2)], stop: :silent, repeats_moves: true }
}

test "the starting position only begins a new game if it's drawn over another" {
  var reader = reader_for(Profile { ..sample(), drawn: ["Thinking"] })
  reader.receive("{drawn(0)}I win\r\n")
  for number in [1, 0, 2] {
    expect reader.pause() is none
    reader.receive(at(1, 1, drawn(u32(number))))
  }

  expect reader.end_turn(:silent).turn().last_board() == board(1)
}

test "any output at all can be read" (output: List<u8>, in_place: Bool) {
  var reader = reader_for(Profile { ..sample(), drawn: if in_place { [] } else { none } })
  reader.receive(output)
  _ = reader.pause()
  reader.close()
  expect reader.end_turn(:exited).turn().boards.is_empty()
}

// A pattern for the line above a board's rows, or below them.
table Edge | patterns: List<Text> {
  nothing  | []
  rule     | ["---"]
  any_line | [`{*}`]
}

table Filler | text: Str {
  nothing    | ""
  blank      | "\r\n"
  move       | "I play b\r\n"
}

type BoardNumber = u32 where it <= 3
type Series = List<(BoardNumber, Filler)> where it.size <= 4

test "just the boards that were drawn are read, however they're framed and spaced" (
  series: Series,
  has_labels: Bool,
  above: Edge,
  below: Edge,
) {
  var source = sample(), output = "Hello\r\n"
  for (number, filler) in series {
    // One rule may end a board and begin the next.
    if above is :rule and not output.ends_with("---\r\n") { output += "---\r\n" }
    output += "{drawn(number)}{if below is :rule { "---\r\n" } else { "" }}{filler.text}"
  }

  if not has_labels {
    source.board = source.board.map(line => without_labels(line))
    output = without_labels(output)
  }

  source.board = above.patterns + source.board + below.patterns
  var reader = reader_for(source), expected = series.map(((number, _)) => board(number))
  expected.dedup()
  expect reader.turn_of("{output}Move?\r\n").boards == expected
}

fn without_labels(text: Str) -> Text { text.replace("Me ", "").replace("You ", "") }

test "a board's last line may be the prompt" {
  var reader = reader_for(Profile { ..sample(), prompt: [`You {*}`] })
  expect reader.turn_of(drawn(1)) == Turn { boards: [board(1)], stop: :prompt }
}
