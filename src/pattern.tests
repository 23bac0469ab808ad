fn test_hole(name: Str) -> Hole<Text>? {
  words = [Word("a", 1), Word("a-b", 2), Word("b", 3)]
  match name {
    "n" => Hole { key: "n", words: [], takes_count: true }
    "a" | "b" => Hole { key: name, words: [Word(" ", 0)], takes_count: true }
    "word" => Hole { key: "word", words }
    "label" => Hole {
      key: "label",
      words: Atom.label.choices.map(text => Word(text, text.size)),
      may_cut: true,
    }
    else => none
  }
}

fn values(source: Str, line: Str) -> List<Int>? {
  captures = try parse(source, test_hole).read(tokenize(line))
  captures.map(capture => capture.value)
}

test "a line is split into numbers, words and symbols" {
  expect tokenize(" Отау 12:|x3|| ") == ["Отау", "12", ":", "|", "x", "3", "|", "|"]
  expect tokenize("  ").is_empty()
}

test "padding is ignored, but a number is never split" {
  expect values(`[{n}][{n}]`, "[ 9] [12]") == [9, 12]
  expect values(`{n} {n}`, "912") is none
}

test "the whole line has to match" {
  expect values(`I play {word}`, "I play b") == [3]
  expect values(`I play {word}`, "I play b!") is none
  expect values(`I play {word}`, "If I play b") is none
  expect values(`{*} I play {word} {*}`, "So I play b!") == [3]
}

test "the longest word is tried first" {
  expect values(`{word} {*}`, "a-b") == [2]
  expect values(`{word} - b`, "a-b") == [1]
}

test "braces that hold no name are text" {
  expect values(`{{n}} { } {}`, `{ 4} {} {}`) == [4]
  expect values(`{m}`, "4") fails UnknownHole { name: "m" }
}

test "many wildcards don't take long" {
  expect values(`{*} a `.repeat(20) + "b", "a ".repeat(100)) is none
}

test "a blank is unclear if its neighbors can take its token and pass theirs on" {
  (source, unclear): (Str, Text?) = each(
    (`[{a} {b}]`, "a"),
    (`{a} | {b}`, none),
    (`{a} {n} {*}`, "a"),
    (`{a} {n} | {*}`, none),
    (`{*} {n} {b}`, "b"),
    (`{*} {n} {*}`, none),
    (`{b}`, "b"),
  )

  expect parse(source, test_hole).unclear_blank() == unclear
}

table Piece | source: Str | choices: List<Text> {
  a         | "a"         | ["a "]
  dash      | "-"         | ["- "]
  word      | `{word}`    | ["a ", "a - b ", "b "]
  number    | `{n}`       | ["7 "]
  anything  | `{*}`       | []
}

table Token | text: Str {
  a         | "a "
  b         | "b "
  dash      | "- "
  seven     | "7 "
}

// Tries every way of cutting the line.
fn model_matches(pieces: [Piece], line: [Token]) -> Bool {
  piece = pieces.first() else return line.is_empty()
  for size in 0..=line.size {
    head = line[..size].map(token => token.text).join("")
    fits = piece is :anything or piece.choices.has(head)
    if fits and model_matches(pieces[1..], line[size..]) { return true }
  }

  false
}

type Pieces = List<Piece> where it.size <= 5
type Line = List<Token> where it.size <= 7

test "matching agrees with a slow model" (pieces: Pieces, line: Line) {
  source = pieces.map(piece => piece.source).join(" ")
  text = line.map(token => token.text).join("")
  expect (values(source, text) is not none) == model_matches(pieces, line)
}

test "a wildcard may match the rest of a word or a number that it touches" {
  expect values(each(`I w{*}`, `I {*}n!`, `I w{*}n!`, `I {*}i{*}`, `I wi{*}{*}n!`), "I win!") == []
  expect values(each(`I w {*}`, `I {*} n!`, `I w{*} n!`, `I wi{*} {*}n!`), "I win!") is none
  expect values(`{*} I win {*}`, each("AI wins", "AI win", "I wins")) is none
  expect values(`Бастаушы жең{*}`, "Бастаушы жеңді") == []
  expect values(`Level 1{*}`, "Level 12") == []
}

test "a count is read whole, whatever touches it" {
  expect values(each(`{n}{*}`, `{*}{n}`, `{*}{n}{*}`), "123") == [123]
  expect values(each(`1{*}{n}`, `{n}{*}3`, `{n}3{*}`), "123") is none
}

table Atom | source: Str | choices: List<Text> {
  i        | "I"         | ["I"]
  one      | "1"         | ["1"]
  label    | `{label}`   | ["III", "II", "I1", "I"]
  count    | `{n}`       | []
  wildcard | `{*}`       | []
}

data Spaced { atom: Atom, follows_space: Bool }
type Atoms = List<Spaced> where it.size <= 4

table Letter | text: Str {
  i          | "I"
  one        | "1"
  spaced_i   | " I"
  spaced_one | " 1"
}

type Letters = List<Letter> where it.size <= 5

// Tries every way of cutting the line from `at`. Labels are read as their number of characters.
fn model_read(atoms: [Spaced], index: Size, line: Str, at: Size, may_cut: Bool) -> List<Int>? {
  if 0 < at < line.size and line[at - 1] == line[at] {
    if not may_cut or index == atoms.size or atoms[index].follows_space { return none }
    pair = [atoms[index - 1].atom, atoms[index].atom]
    if not pair.has(:wildcard) or pair.has(:count) { return none }
  }

  atom = atoms.get(index)?.atom else return if line[at..].is_blank() { [] } else { none }
  var ends = List.filled_by(line.size - at + 1, size => at + size)
  if atom is not :wildcard { ends.reverse() }
  for end in ends {
    text = line[at..end].trim().replace("I 1", "I1")
    found: List<Int> = match atom {
      :wildcard => []
      :count => [text.to_int() else continue]
      :i | :one if atom.choices.has(text) => []
      :label if atom.choices.has(text) => [text.size]
      else => continue
    }

    if model_read(atoms, index + 1, line, end, may_cut) is some(rest) { return found + rest }
  }

  none
}

test "words are cut just where a slow model cuts them, and only if they have to be" (
  generated: Atoms,
  letters: Letters,
) {
  var atoms = generated
  for index in 1..atoms.size {
    // Otherwise these would be one word in the pattern.
    if atoms[index].atom is :i | :one and atoms[index].atom == atoms[index - 1].atom {
      atoms[index].follows_space = true
    }
  }

  source =
    atoms.map(each => "{if each.follows_space { " " } else { "" }}{each.atom.source}").join("")
  line = letters.map(letter => letter.text).join("")
  expect values(source, line)
    == (model_read(atoms, 0, line, 0, false) else model_read(atoms, 0, line, 0, true))
}
