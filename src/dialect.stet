// A profile made ready for one game, in which it's known which side the program plays.
import ./pattern { Hole, Pattern }
import ./position { PitNumber, Side }
import ./profile { Profile, Setup }
import ./template { Labels, Notation, Template }
import ./turn { Stop }

type Phrase = Pattern<()>

// What a line asks of the referee. A question holds the keys that answer it.
pub type Meaning = stop(Stop) | question(Text) | prompt

pub type Dialect {
  pub readonly board: Template,
  notation: Notation,
  type_move: Text,
  plays: List<Phrase>,
  meanings: List<(Phrase, Meaning)>,  // the stops, then the questions, and then the prompts
  drawn: List<Phrase>?,
}

// Something in a profile that makes no sense.
pub data Mistake { field: Text, problem: Text }

pub fn Dialect.new(source: Profile, computer: Side, setup: Setup) -> Dialect {
  notation = notation_of(source, computer)
  board = board_of(source, notation)
  prompts = phrases("prompt", source.prompt, :prompt)
  questions = (setup.answers + source.answers).map(
    answer => (phrase("question", answer.question), Meaning.question(answer.keys))
  )

  Dialect {
    board,
    type_move: source.type_move,
    plays: source.plays.map(line => announcement(line, notation)),
    meanings: stops_of(source, computer) + questions + prompts,
    drawn: source.drawn.map(lines => lines.map(line => phrase("drawn", line))),
    notation,
  }
}

// Finds a profile's mistakes before any game is played.
pub fn check(source: Profile) {
  for side in Side.all { _ = Dialect(source, side, source.setup(side)) }
  if source.openings is some(openings) { _ = Dialect(source, :black, openings.setup()) }
  if source.pause_ms <= 0s {
    fail Mistake { field: "pause_ms", problem: "has to be above 0" }
  }
}

const numbers: Labels = ["1", "2", "3", "4", "5", "6", "7", "8", "9"]

fn notation_of(source: Profile, computer: Side) -> Notation {
  pits = source.pits else profile.Pits { white: numbers, black: numbers }
  (white_pits, black_pits) = match (pits.computer, pits.human, pits.white, pits.black) {
    (some(own), some(human), none, none) => if computer is :white {
      (own, human)
    } else {
      (human, own)
    }
    (none, none, some(white), some(black)) => (white, black)
    else => fail Mistake { field: "pits", problem: "needs computer and human, or white and black" }
  }

  for labels in [white_pits, black_pits] {
    words = Set.of(labels.map(label => pattern.tokenize(label)))
    if words.size < labels.size or labels.any(label => label.is_blank()) {
      fail Mistake { field: "pits", problem: "needs nine different labels for each side" }
    }
  }

  Notation {
    computer,
    white_pits,
    black_pits,
    tuzdyk: source.tuzdyk,
    empty: source.empty,
    no_tuzdyk: source.no_tuzdyk,
  }
}

fn board_of(source: Profile, notation: Notation) -> Template {
  Template(source.board, notation) catch e {
    problem: Text = match e {
      template.UnclearBlank(blank) => fail Mistake {
        field: blank.field,
        problem: "can't be blank, since no word or sign shows its place "
          + "in the board's line {blank.line_number}",
      }
      pattern.UnknownHole(hole) => unknown(hole)
      template.Mistake(:blank_line) => "has a blank line, but those are never read"
      template.Mistake(:missing(place)) => "doesn't have {place}"
      template.Mistake(:repeated(place)) => "has {place} more than once"
    }

    fail Mistake { field: "board", problem }
  }
}

fn unknown(hole: pattern.UnknownHole) -> Text { "can't have \{{hole.name}}" }

fn phrase(field: Str, line: Str) -> Phrase {
  if line.is_blank() { fail Mistake { field, problem: "can't be blank" } }
  pattern.parse<()>(line, _ => none) catch hole { fail Mistake { field, problem: unknown(hole) } }
}

fn phrases(field: Str, lines: [Text], meaning: Meaning) -> List<(Phrase, Meaning)> {
  lines.map(line => (phrase(field, line), meaning))
}

fn announcement(line: Str, notation: Notation) -> Phrase {
  pit = Hole { key: (), words: notation.label_words(notation.computer), may_cut: true }
  parsed = pattern.parse(line, name => if name == "pit" { pit } else { none }) catch hole {
    fail Mistake { field: "plays", problem: unknown(hole) }
  }

  if parsed.keys().size != 1 {
    fail Mistake { field: "plays", problem: "needs \{pit} once" }
  }

  parsed
}

fn stops_of(source: Profile, computer: Side) -> List<(Phrase, Meaning)> {
  stops("refuses", source.refuses, :refused)
    + stops("resigns", source.resigns, :resigned)
    + stops("endings", source.endings.computer, :ended(turn.win_for(computer)))
    + stops("endings", source.endings.human, :ended(turn.win_for(computer.other())))
    + stops("endings", source.endings.white, :ended(:white_wins))
    + stops("endings", source.endings.black, :ended(:black_wins))
    + stops("endings", source.endings.draw, :ended(:draw))
}

fn stops(field: Str, lines: [Text], stop: Stop) -> List<(Phrase, Meaning)> {
  phrases(field, lines, :stop(stop))
}

// What a person would type to play one of this side's pits.
pub fn Dialect.keys_for(self, side: Side, pit: PitNumber) -> Text {
  @type_move.replace(`{pit}`, @notation.labels(side)[pit - 1])
}

pub fn Dialect.pit_announced(self, line: [Text]) -> PitNumber? {
  pattern.best_reading(fit => {
    for play in @plays {
      if play.read_as(line, fit) is some([pit]) { return PitNumber(pit.value) }
    }

    none
  })
}

// A line has just one meaning, however many phrases match it.
pub fn Dialect.meaning_of(self, line: [Text]) -> Meaning? {
  pattern.best_reading(
    fit => @meanings.first_where(((said, _)) => said.read_as(line, fit) is not none)?.1
  )
}

// This is asked of every line, so questions and prompts are only tried if a stop matches.
pub fn Dialect.stop_announced(self, line: [Text]) -> Stop? {
  may_stop = @meanings.any(((said, meaning)) => meaning is :stop(_) and said.matches(line))
  if may_stop and @meaning_of(line) is some(:stop(stop)) { stop } else { none }
}

// Whether the program changes its board where it stands, and doesn't print a new one.
pub fn Dialect.draws_in_place(self) -> Bool { @drawn is not none }

pub fn Dialect.says_board_is_drawn(self, line: [Text]) -> Bool {
  @drawn is some(cues) and cues.any(cue => cue.matches(line))
}
