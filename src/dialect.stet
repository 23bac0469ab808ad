// A profile made ready for one game, in which it's known which side the program plays.
import ./pattern { Hole, Pattern }
import ./position { PitNumber, Side }
import ./profile { Profile, Setup }
import ./template { Labels, Notation, Template }
import ./turn { Stop }

type Phrase = Pattern<()>

pub type Dialect {
  pub readonly board: Template,
  notation: Notation,
  prompts: List<Phrase>,
  questions: List<(Phrase, Text)>,
  type_move: Text,
  plays: List<Phrase>,
  stops: List<(Phrase, Stop)>,
  drawn: List<Phrase>?,
}

// Something in a profile that makes no sense.
pub data Mistake { field: Text, problem: Text }

pub fn Dialect.new(source: Profile, computer: Side, setup: Setup) -> Dialect {
  notation = notation_of(source, computer)
  Dialect {
    board: board_of(source, notation),
    prompts: phrases("prompt", source.prompt),
    questions: (setup.answers + source.answers).map(
      answer => (phrase("question", answer.question), answer.keys)
    ),
    type_move: source.type_move,
    plays: source.plays.map(line => announcement(line, notation)),
    stops: stops_of(source, computer),
    drawn: source.drawn.map(lines => phrases("drawn", lines)),
    notation,
  }
}

// Finds a profile's mistakes before any game is played.
pub fn check(source: Profile) {
  for side in Side.all { _ = Dialect(source, side, source.setup(side)) }
  if source.openings is some(openings) { _ = Dialect(source, :black, openings.setup()) }
  if source.pause_ms <= 0s {
    fail Mistake { field: "pause_ms", problem: "has to be above 0" }
  }
}

const numbers: Labels = ["1", "2", "3", "4", "5", "6", "7", "8", "9"]

fn notation_of(source: Profile, computer: Side) -> Notation {
  pits = source.pits else profile.Pits { white: numbers, black: numbers }
  (white_pits, black_pits) = match (pits.computer, pits.human, pits.white, pits.black) {
    (some(own), some(human), none, none) => if computer is :white {
      (own, human)
    } else {
      (human, own)
    }
    (none, none, some(white), some(black)) => (white, black)
    else => fail Mistake { field: "pits", problem: "needs computer and human, or white and black" }
  }

  for labels in [white_pits, black_pits] {
    words = Set.of(labels.map(label => pattern.tokenize(label)))
    if words.size < labels.size or labels.any(label => label.is_blank()) {
      fail Mistake { field: "pits", problem: "needs nine different labels for each side" }
    }
  }

  Notation {
    computer,
    white_pits,
    black_pits,
    tuzdyk: source.tuzdyk,
    empty: source.empty,
    no_tuzdyk: source.no_tuzdyk,
  }
}

fn board_of(source: Profile, notation: Notation) -> Template {
  Template(source.board, notation) catch e {
    problem: Text = match e {
      template.UnclearBlank(blank) => fail Mistake {
        field: blank.field,
        problem: "can't be blank, since no word or sign shows its place "
          + "in the board's line {blank.line_number}",
      }
      pattern.UnknownHole(hole) => unknown(hole)
      template.Mistake(:blank_line) => "has a blank line, but those are never read"
      template.Mistake(:missing(place)) => "doesn't have {place}"
      template.Mistake(:repeated(place)) => "has {place} more than once"
    }

    fail Mistake { field: "board", problem }
  }
}

fn unknown(hole: pattern.UnknownHole) -> Text { "can't have \{{hole.name}}" }

fn phrase(field: Str, line: Str) -> Phrase {
  if line.is_blank() { fail Mistake { field, problem: "can't be blank" } }
  pattern.parse<()>(line, _ => none) catch hole { fail Mistake { field, problem: unknown(hole) } }
}

fn phrases(field: Str, lines: [Text]) -> List<Phrase> { lines.map(line => phrase(field, line)) }

fn announcement(line: Str, notation: Notation) -> Phrase {
  pit = Hole { key: (), words: notation.label_words(notation.computer), may_cut: true }
  parsed = pattern.parse(line, name => if name == "pit" { pit } else { none }) catch hole {
    fail Mistake { field: "plays", problem: unknown(hole) }
  }

  if parsed.keys().size != 1 {
    fail Mistake { field: "plays", problem: "needs \{pit} once" }
  }

  parsed
}

fn stops_of(source: Profile, computer: Side) -> List<(Phrase, Stop)> {
  stops("refuses", source.refuses, :refused)
    + stops("resigns", source.resigns, :resigned)
    + stops("endings", source.endings.computer, :ended(turn.win_for(computer)))
    + stops("endings", source.endings.human, :ended(turn.win_for(computer.other())))
    + stops("endings", source.endings.white, :ended(:white_wins))
    + stops("endings", source.endings.black, :ended(:black_wins))
    + stops("endings", source.endings.draw, :ended(:draw))
}

fn stops(field: Str, lines: [Text], stop: Stop) -> List<(Phrase, Stop)> {
  lines.map(line => (phrase(field, line), stop))
}

// What a person would type to play one of this side's pits.
pub fn Dialect.keys_for(self, side: Side, pit: PitNumber) -> Text {
  @type_move.replace(`{pit}`, @notation.labels(side)[pit - 1])
}

pub fn Dialect.is_prompt(self, line: [Text]) -> Bool { @prompts.any(each => each.matches(line)) }

pub fn Dialect.answer_to(self, line: [Text]) -> Text? {
  @questions.first_where(((question, _)) => @is_meant(question, line))?.1
}

pub fn Dialect.pit_announced(self, line: [Text]) -> PitNumber? {
  first = try @plays.first_where(each => each.matches(line))
  best = @plays.first_where(each => each.matches_uncut(line)) else first
  if best.read(line) is some([pit]) { pit.value } else { none }
}

pub fn Dialect.stop_announced(self, line: [Text]) -> Stop? {
  @stops.first_where(((said, _)) => @is_meant(said, line))?.1
}

// A line is just one stop, question or prompt, and a phrase that has to cut a word comes last.
fn Dialect.is_meant(self, said: Phrase, line: [Text]) -> Bool {
  if not said.matches(line) { return false }
  said.matches_uncut(line)
    or not (@prompts.any(other => other.matches_uncut(line))
      or @questions.any(((other, _)) => other.matches_uncut(line))
      or @stops.any(((other, _)) => other.matches_uncut(line)))
}

// Whether the program changes its board where it stands, and doesn't print a new one.
pub fn Dialect.draws_in_place(self) -> Bool { @drawn is not none }

pub fn Dialect.says_board_is_drawn(self, line: [Text]) -> Bool {
  @drawn is some(cues) and cues.any(cue => cue.matches(line))
}
