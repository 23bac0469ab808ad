fn test_hole(name: Str) -> Hole<Text>? {
  words = [Word("a", 1), Word("a-b", 2), Word("b", 3)]
  match name {
    "n" => Hole { key: "n", words: [], takes_count: true }
    "word" => Hole { key: "word", words }
    else => none
  }
}

fn values(source: Str, line: Str) -> List<Int>? {
  captures = try parse(source, test_hole).read(tokenize(line))
  captures.map(capture => capture.value)
}

test "a line is split into numbers, words and symbols" {
  expect tokenize(" Отау 12:|x3|| ") == ["Отау", "12", ":", "|", "x", "3", "|", "|"]
  expect tokenize("  ").is_empty()
}

test "padding is ignored, but a number is never split" {
  expect values(`[{n}][{n}]`, "[ 9] [12]") == [9, 12]
  expect values(`{n} {n}`, "912") is none
}

test "the whole line has to match" {
  expect values(`I play {word}`, "I play b") == [3]
  expect values(`I play {word}`, "I play b!") is none
  expect values(`I play {word}`, "If I play b") is none
  expect values(`{*} I play {word} {*}`, "So I play b!") == [3]
}

test "the longest word is tried first" {
  expect values(`{word} {*}`, "a-b") == [2]
  expect values(`{word} - b`, "a-b") == [1]
}

test "braces that hold no name are text" {
  expect values(`{{n}} { } {}`, `{ 4} {} {}`) == [4]
  expect values(`{m}`, "4") fails UnknownHole { name: "m" }
}

test "many wildcards don't take long" {
  expect values(`{*} a `.repeat(20) + "b", "a ".repeat(100)) is none
}

table Piece | source: Str | choices: List<Text> {
  a         | "a"         | ["a "]
  dash      | "-"         | ["- "]
  word      | `{word}`    | ["a ", "a - b ", "b "]
  number    | `{n}`       | ["7 "]
  anything  | `{*}`       | []
}

table Token | text: Str {
  a         | "a "
  b         | "b "
  dash      | "- "
  seven     | "7 "
}

// Tries every way of cutting the line.
fn model_matches(pieces: [Piece], line: [Token]) -> Bool {
  piece = pieces.first() else return line.is_empty()
  for size in 0..=line.size {
    head = line[..size].map(token => token.text).join("")
    fits = piece is :anything or piece.choices.has(head)
    if fits and model_matches(pieces[1..], line[size..]) { return true }
  }

  false
}

type Pieces = List<Piece> where it.size <= 5
type Line = List<Token> where it.size <= 7

test "matching agrees with a slow model" (pieces: Pieces, line: Line) {
  source = pieces.map(piece => piece.source).join(" ")
  text = line.map(token => token.text).join("")
  expect (values(source, text) is not none) == model_matches(pieces, line)
}
