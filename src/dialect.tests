import json
import ./helpers { sample, sample_json }
import ./pattern { tokenize }

fn playing(side: Side) -> Dialect { Dialect(sample(), side, Setup {}) }

test "moves are translated to and from a program's labels" {
  side = each(Side.all)
  expect playing(side).keys_for(side.other(), 2) == "8\r"
  expect playing(side).pit_announced(tokenize("I play c")) == 3
  expect playing(side).pit_announced(tokenize("I play 3")) is none
}

test "labels may go by color" {
  var source = sample()
  source.pits = profile.Pits { white: numbers, black: sample().pits?.computer }
  expect Dialect(source, :white, Setup {}).keys_for(:black, 2) == "b\r"
  expect Dialect(source, :black, Setup {}).keys_for(:white, 2) == "2\r"
}

test "who has won depends on the program's side" {
  expect playing(:white).stop_announced(tokenize("I win")) == :ended(:white_wins)
  expect playing(:black).stop_announced(tokenize("I win")) == :ended(:black_wins)
  expect playing(:black).stop_announced(tokenize("You win")) == :ended(:white_wins)
  expect playing(:black).stop_announced(tokenize("Draw")) == :ended(:draw)
}

test "an ending that names a color means the same from either side" {
  source = Profile { ..sample(), endings: profile.Endings { white: ["White"], black: ["Black"] } }
  by_color = Dialect(source, each(Side.all), Setup {})
  expect by_color.stop_announced(["White"]) == :ended(:white_wins)
  expect by_color.stop_announced(["Black"]) == :ended(:black_wins)
}

test "a side's own answer comes before a general one" {
  setup = Setup { answers: [profile.Answer { question: "Name?", keys: "White\r" }] }
  expect Dialect(sample(), :white, setup).meaning_of(tokenize("Name? ")) == :question("White\r")
  expect playing(:black).meaning_of(tokenize("Name? ")) == :question("Referee\r")
}

test "a pattern that cuts a word doesn't take a line from one that doesn't" {
  source = Profile {
    ..sample(),
    answers: [
      profile.Answer { question: `Y{*}?`, keys: "any" },
      profile.Answer { question: "Your name?", keys: "name" },
    ],
    prompt: ["Your move?"],
    plays: [`I play {pit}{*}`, `I play from {pit}`],
    refuses: [`You{*}`],
  }

  speaker = Dialect(source, :white, Setup {})
  expect speaker.pit_announced(tokenize("I play from b")) == 2
  expect speaker.pit_announced(tokenize("I play fb")) == 6
  expect speaker.stop_announced(tokenize("Yours is empty")) == :refused
  expect speaker.stop_announced(tokenize(each("Your move?", "Your name?"))) is none
  expect speaker.meaning_of(tokenize("Your name?")) == :question("name")
  expect speaker.meaning_of(tokenize("Your move?")) == :prompt
  expect speaker.meaning_of(tokenize("Yes?")) == :question("any")
}

fn complaint_about(text: Str) -> Text {
  source = json.decode_strict<Profile>(text) catch e { return "{e}" }
  check(source) catch mistake { return "{mistake.field} {mistake.problem}" }
  "nothing"
}

// What's wrong with the sample profile after one edit.
fn complaint(from: Str, to: Str) -> Text { complaint_about(sample_json.replace(from, to)) }

test "a profile's mistakes are explained" {
  expect complaint("Sample", "Other") == "nothing"
  expect complaint("Sample", `A\nB`) == `"name": has to be one line of text`
  expect complaint(`["sample"]`, "[]") == `"command": has to name a program`
  expect complaint(`({hs})`, "") == "board doesn't have Black's (the human's) store"
  expect complaint(`{cs}`, `{ws}`) == "board has White's (the human's) store more than once"
  expect complaint(`"b",`, `"a",`) == "pits needs nine different labels for each side"
  expect complaint(`"human": ["9"`, `"white": ["9"`)
    == "pits needs computer and human, or white and black"
  expect complaint(`I play {pit}`, "I play") == `plays needs {pit} once`
  expect complaint("Move?", `Move {pit}?`) == `prompt can't have {pit}`
  expect complaint("Name?", " ") == "question can't be blank"
  expect complaint_about(json.encode(Profile { ..sample(), pause_ms: 0s }))
    == "pause_ms has to be above 0"

  openings = profile.Openings { play: "go", answers: [profile.Answer { question: " ", keys: "" }] }
  expect complaint_about(json.encode(Profile { ..sample(), openings })) == "question can't be blank"
}

// Four places on a board, which are drawn together on a line of their own.
table Place | hole: Str {
  pit       | `{w1}`
  store     | `{ws}`
  ours      | `{wt}`
  theirs    | `{bt}`
}

table Gap | text: Str {
  space   | " "
  bar     | " | "
  dot     | " . "
}

data Layout {
  order: [u8; 4],
  gaps: [Gap; 5],
  wildcard_is_first: Bool?,
  is_blank: [Bool; 3],  // for `empty`, `tuzdyk` and `no_tuzdyk`
  has_letters: Bool,
}

fn Layout.line(self, cells: [Text], wildcard: Str) -> Text {
  var line = Text(@gaps[4].text)
  for index, place in Place.all.sorted_by(place => @order[Int(place)]) {
    line += "{cells[Int(place)]}{@gaps[index].text}"
  }

  is_first = @wildcard_is_first else return line
  if is_first { "{wildcard}{line}" } else { "{line}{wildcard}" }
}

fn Layout.marks(self, index: Size, visible: Text) -> List<Text> {
  if @is_blank[index] { [visible, " "] } else { [visible] }
}

fn Layout.profile(self) -> Profile {
  labels = if @has_letters { sample().pits?.computer } else { numbers }
  Profile {
    ..sample(),
    board: [
      @line(Place.all.map(place => Text(place.hole)), `{*}`),
      `{w2}|{w3}|{w4}|{w5}|{w6}|{w7}|{w8}|{w9}|{b1}|{b2}|{b3}|{b4}|{b5}|{b6}|{b7}|{b8}|{b9}|{bs}`,
    ],
    empty: @marks(0, "."),
    tuzdyk: @marks(1, "X"),
    no_tuzdyk: @marks(2, "none"),
    pits: profile.Pits { white: labels, black: labels },
  }
}

// Fills the line in every way, to find one that shows nothing or two that look alike.
fn Layout.is_unclear(self) -> Bool {
  source = @profile()
  counts = source.empty + ["1"]
  labels = source.no_tuzdyk + [if @has_letters { "a" } else { "1" }]
  var fillings: List<List<Text>> = [[]]
  for choices in [counts + source.tuzdyk, counts, labels, labels] {
    fillings = fillings.flat_map(cells => choices.map(choice => cells + [choice]))
  }

  var seen = Map<pattern.Tokens, List<Text>>()
  for cells in fillings {
    for wildcard in ["", "1", "a", ".", "X"] {
      shown = tokenize(@line(cells, wildcard))
      if shown.is_empty() or seen.get_or_insert(shown, cells) != cells { return true }
    }
  }

  false
}

test "a profile is refused just if its blanks could make two boards look alike" (layout: Layout) {
  source = layout.profile()
  check(source) catch mistake {
    expect layout.is_unclear()
    expect ["empty", "tuzdyk", "no_tuzdyk"].find(mistake.field) is some(index)
      and layout.is_blank[index]
    return
  }

  expect not layout.is_unclear()
}

test "the blank mark that has no clear place is the one that's named" {
  white = `{*} |{w1}|{w2}|{w3}|{w4}|{w5}|{w6}|{w7}|{w8}|{w9}| {*}`
  black = `[{b1}][{b2}][{b3}][{b4}][{b5}][{b6}][{b7}][{b8}] store {bs}`
  (rest, field): (List<Text>, Str?) = each(
    ([`[{b9}] {ws}`, `tuzdyk {wt}`], none),
    ([`[{b9}] {ws}`, `tuzdyks {wt} {bt}`], "no_tuzdyk"),
    ([`[{b9}] {ws}`, `{wt}`], "no_tuzdyk"),
    ([`[{b9}]`, `{ws}`], "empty"),
    ([`[{b9}] {ws} {*}`], "empty"),
    ([`({ws}) {b9} {*}`], "tuzdyk"),
  )

  blank: List<Text> = [each("", "  ", "\u{a0}")]
  var source = Profile {
    ..sample(),
    board: [Text(white), Text(black)] + rest,
    tuzdyk: blank,
    no_tuzdyk: blank,
    pits: none,
  }

  if field != "tuzdyk" { source.empty = blank }
  check(source) catch mistake {
    expect field == mistake.field
    return
  }

  expect field is none
}
