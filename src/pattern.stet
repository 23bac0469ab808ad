// Matches one line of a program's output against one line of its profile.
//
// Both are compared as tokens, so the spaces that a program pads its numbers with don't matter.
import unicode

pub type Tokens = List<Text>

type CharKind = space | digit | letter | symbol

fn kind_of(char: Char) -> CharKind {
  if char.is_space() { return :space }
  if char.is_digit() { return :digit }
  if unicode.is_letter(char) { :letter } else { :symbol }
}

// A token is a run of digits, a run of letters or one other character.
pub fn tokenize(line: Str) -> Tokens {
  var tokens = Tokens(), previous = CharKind.space
  for char in line.chars {
    kind = kind_of(char)
    if kind is :symbol or (kind != previous and kind is not :space) { tokens.push("") }
    if kind is not :space { tokens[tokens.size - 1].push_char(char) }
    previous = kind
  }

  tokens
}

// Text that stands for a number, as "C" may stand for a pit's.
pub data Word { tokens: Tokens, value: Int }

pub fn Word.new(text: Str, value: Int) -> Word { Word { tokens: tokenize(text), value } }

// A place where the line varies. It matches one of its words, or else a count of stones.
pub data Hole<K: Copy> { key: K, words: List<Word>, takes_count: Bool = false }
pub data Capture<K: Copy> { key: K, value: Int }

type Part<K: Copy> = literal(Text) | anything | hole(Hole<K>)
pub type Pattern<K: Copy> { parts: List<Part<K>> }

pub data UnknownHole { name: Text }

const name_characters = ascii_set_where(c => c is 'a'..='z' | '0'..='9' | '*')

// `{*}` matches any text, and `hole_named` says what another `{name}` matches. Braces around
// anything but a name are ordinary text, since some programs draw their pits with them.
pub fn parse<K: Copy>(source: Str, hole_named: fn(Str) -> Hole<K>?) -> Pattern<K> {
  var parts = List<Part<K>>()
  for index, piece in source.split('{').list() {
    var text = piece
    (name, after) = piece.cut('}')
    if index > 0 and after is some(rest) and is_name(name) {
      text = rest
      parts.push(
        if name == "*" { :anything } else { :hole(hole_named(name) else fail UnknownHole { name }) }
      )
    } else if index > 0 {
      parts.push(:literal("\{"))
    }

    for token in tokenize(text) { parts.push(:literal(token)) }
  }

  Pattern { parts }
}

fn is_name(text: Str) -> Bool {
  not text.is_empty() and text.skip(0, name_characters) == text.size
}

pub fn Pattern.keys(self) -> List<K> { @parts.filter_map(part => part.key()) }

// Returns what each hole matched, in order, or none unless the whole line matches.
pub fn Pattern.read(self, line: [Text]) -> List<Capture<K>>? {
  var dead_ends = Set<(Int, Int)>()
  read_rest(@parts, line, edit dead_ends)
}

pub fn Pattern.matches(self, line: [Text]) -> Bool { @read(line) is not none }

// `dead_ends` has the sizes of the tails that didn't match, so that no pair is tried twice.
fn read_rest<K: Copy>(
  parts: [Part<K>],
  line: [Text],
  edit dead_ends: Set<(Int, Int)>,
) -> List<Capture<K>>? {
  part = parts.first() else return if line.is_empty() { [] } else { none }
  if dead_ends.has((parts.size, line.size)) { return none }
  match part {
    :literal(token) => {
      if line.first() != token { return none }
      return read_rest(parts[1..], line[1..], edit dead_ends)
    }
    :anything => for skipped in 0..=line.size {
      if read_rest(parts[1..], line[skipped..], edit dead_ends) is some(rest) { return rest }
    }
    :hole(hole) => for word in hole.words_at(line) {
      if read_rest(parts[1..], line[word.tokens.size..], edit dead_ends) is some(rest) {
        return [Capture { key: hole.key, value: word.value }] + rest
      }
    }
  }

  dead_ends.add((parts.size, line.size))
  none
}

// The ways in which a hole can match the start of a line, longest first.
fn Hole.words_at(self, line: [Text]) -> List<Word> {
  var found = @words.filter(word => line.first_items(word.tokens.size) == word.tokens)
  if @takes_count and line.first() is some(token) and token.parse_digits(10) is some(count) {
    found.push(Word { tokens: [token], value: count })
  }

  found.sorted_by(word => -word.tokens.size)
}

// Finds a hole that may be blank, where the tokens around it don't show whether it is.
pub fn Pattern.unclear_blank(self) -> K? {
  // A line with nothing on it is never read.
  if @parts.all(part => part.may_be_blank()) { return @keys().first() }
  for start, part in @parts {
    if part.may_be_blank() and blank_that_shifts(@parts[start..]) is some(key) { return key }
  }

  none
}

// If the first part is taken for blank, its token has to go to the next, and that one's to the
// next, until a part that was blank takes one. Returns a hole at either end of such a shift.
fn blank_that_shifts<K: Copy>(parts: [Part<K>]) -> K? {
  var givers: List<Int> = [0]
  for index in 1..parts.size {
    part = parts[index]
    takes_one = givers.any(giver => parts[giver].may_begin_like(part))
    if not part.may_be_blank() {
      givers.clear()
    } else if takes_one and (parts[0].key() else part.key()) is some(key) {
      return key
    }

    if takes_one { givers.push(index) }
  }

  none
}

fn Part.key(self) -> K? {
  if self is :hole(hole) { hole.key } else { none }
}

fn Part.may_be_blank(self) -> Bool {
  match self {
    :literal(_) => false
    :anything => true
    :hole(hole) => hole.words.any(word => word.tokens.is_empty())
  }
}

fn Part.may_begin_like(self, other: Part<K>) -> Bool {
  match (self, other) {
    (:anything, _) | (_, :anything) => true
    (:literal(one), :literal(token)) => one == token
    (:literal(token), :hole(hole)) | (:hole(hole), :literal(token)) => hole.may_begin_with(token)
    (:hole(one), :hole(hole)) => {
      (one.takes_count and hole.takes_count) or (one.words + hole.words).any(word => {
        word.tokens.first() is some(token)
          and one.may_begin_with(token)
          and hole.may_begin_with(token)
      })
    }
  }
}

fn Hole.may_begin_with(self, token: Text) -> Bool {
  (@takes_count and token.parse_digits(10) is not none)
    or @words.any(word => word.tokens.first() == token)
}
