import json
import ./helpers { sample, sample_json }
import ./pattern { tokenize }

fn playing(side: Side) -> Dialect { Dialect(sample(), side, Setup {}) }

test "moves are translated to and from a program's labels" {
  side = each(Side.all)
  expect playing(side).keys_for(side.other(), 2) == "8\r"
  expect playing(side).pit_announced(tokenize("I play c")) == 3
  expect playing(side).pit_announced(tokenize("I play 3")) is none
}

test "labels may go by color" {
  var source = sample()
  source.pits = profile.Pits { white: numbers, black: sample().pits?.computer }
  expect Dialect(source, :white, Setup {}).keys_for(:black, 2) == "b\r"
  expect Dialect(source, :black, Setup {}).keys_for(:white, 2) == "2\r"
}

test "who has won depends on the program's side" {
  expect playing(:white).stop_announced(tokenize("I win")) == :ended(:white_wins)
  expect playing(:black).stop_announced(tokenize("I win")) == :ended(:black_wins)
  expect playing(:black).stop_announced(tokenize("You win")) == :ended(:white_wins)
  expect playing(:black).stop_announced(tokenize("Draw")) == :ended(:draw)
}

test "an ending that names a color means the same from either side" {
  source = Profile { ..sample(), endings: profile.Endings { white: ["White"], black: ["Black"] } }
  by_color = Dialect(source, each(Side.all), Setup {})
  expect by_color.stop_announced(["White"]) == :ended(:white_wins)
  expect by_color.stop_announced(["Black"]) == :ended(:black_wins)
}

test "a side's own answer comes before a general one" {
  setup = Setup { answers: [profile.Answer { question: "Name?", keys: "White\r" }] }
  expect Dialect(sample(), :white, setup).answer_to(tokenize("Name? ")) == "White\r"
  expect playing(:black).answer_to(tokenize("Name? ")) == "Referee\r"
}

// What's wrong with the sample profile after one edit.
fn complaint(from: Str, to: Str) -> Text {
  source = json.decode_strict<Profile>(sample_json.replace(from, to)) catch e { return "{e}" }
  check(source) catch mistake { return "{mistake.field} {mistake.problem}" }
  "nothing"
}

test "a profile's mistakes are explained" {
  expect complaint("Sample", "Other") == "nothing"
  expect complaint("Sample", `A\nB`) == `"name": has to be one line of text`
  expect complaint(`["sample"]`, "[]") == `"command": has to name a program`
  expect complaint(`({hs})`, "") == "board doesn't have Black's (the human's) store"
  expect complaint(`{cs}`, `{ws}`) == "board has White's (the human's) store more than once"
  expect complaint(`"b",`, `"a",`) == "pits needs nine different labels for each side"
  expect complaint(`"human": ["9"`, `"white": ["9"`)
    == "pits needs computer and human, or white and black"
  expect complaint(`I play {pit}`, "I play") == `plays needs {pit} once`
  expect complaint("Move?", `Move {pit}?`) == `prompt can't have {pit}`
  expect complaint("Name?", " ") == "question can't be blank"
  expect complaint(`"prompt"`, `"pause_ms": 0, "prompt"`) == "pause_ms has to be above 0"

  openings = `"openings": { "play": "go", "answers": [{ "question": " ", "keys": "" }] }, "prompt"`
  expect complaint(`"prompt"`, openings) == "question can't be blank"
}
