// Matches one line of a program's output against one line of its profile.
//
// Both are compared as tokens, so the spaces that a program pads its numbers with don't matter.
import unicode

part pattern_blanks

pub type Tokens = List<Text>

type CharKind = space | digit | letter | symbol

fn kind_of(char: Char) -> CharKind {
  if char.is_space() { return :space }
  if char.is_digit() { return :digit }
  if unicode.is_letter(char) { :letter } else { :symbol }
}

// A token is a run of digits, a run of letters or one other character.
pub fn tokenize(line: Str) -> Tokens {
  var tokens = Tokens(), previous = CharKind.space
  for char in line.chars {
    kind = kind_of(char)
    if kind is :symbol or (kind != previous and kind is not :space) { tokens.push("") }
    if kind is not :space { tokens[tokens.size - 1].push_char(char) }
    previous = kind
  }

  tokens
}

// Text that stands for a number, as "C" may stand for a pit's.
pub data Word { tokens: Tokens, value: Int }

pub fn Word.new(text: Str, value: Int) -> Word { Word { tokens: tokenize(text), value } }

// A place where the line varies. It matches one of its words, or else a count of stones.
pub data Hole<K: Copy + Owned> {
  key: K,
  words: List<Word>,
  takes_count: Bool = false,
  may_cut: Bool = false,  // whether it may leave part of a token to a `{*}` that it touches
} where not (takes_count and may_cut)

pub data Capture<K: Copy + Owned> { key: K, value: Int }

type Part<K: Copy + Owned> = literal(Text) | anything | hole(Hole<K>)

// `joints` has the index of each part that may begin inside a token.
pub type Pattern<K: Copy + Owned> { parts: List<Part<K>>, joints: List<Int> }

pub data UnknownHole { name: Text }

const name_characters = ascii_set_where(c => c is 'a'..='z' | '0'..='9' | '*')

// `{*}` matches any text, and `hole_named` says what another `{name}` matches. Braces around
// anything but a name are ordinary text, since some programs draw their pits with them.
pub fn parse<K: Copy + Owned>(source: Str, hole_named: fn(Str) -> Hole<K>?) -> Pattern<K> {
  var parsed = Pattern<K> { parts: [], joints: [] }, touches = false
  for index, piece in source.split('{').list() {
    var text = piece
    (name, after) = piece.cut('}')
    if index > 0 and after is some(rest) and is_name(name) {
      text = rest
      parsed.add(
        if name == "*" {
          :anything
        } else {
          :hole(hole_named(name) else fail UnknownHole { name })
        },
        touches,
      )
    } else if index > 0 {
      parsed.add(:literal("\{"), touches)
    }

    touches = text.is_empty()
    for place, token in tokenize(text) {
      parsed.add(:literal(token), place == 0 and text.starts_with(token))
      touches = text.ends_with(token)
    }
  }

  parsed
}

fn Pattern.add(edit self, take part: Part<K>, touches_last: Bool) {
  if touches_last and @parts.last() is some(last) and last.shares_token_with(part) {
    @joints.push(@parts.size)
  }

  @parts.push(part)
}

fn Part.shares_token_with(self, other: Part<K>) -> Bool {
  match (self, other) {
    (:anything, :hole(hole)) | (:hole(hole), :anything) => hole.may_cut
    (:anything, _) | (_, :anything) => true
    else => false
  }
}

fn is_name(text: Str) -> Bool {
  not text.is_empty() and text.skip(0, name_characters) == text.size
}

pub fn Pattern.keys(self) -> List<K> { @parts.filter_map(part => part.key()) }

fn Part.key(self) -> K? {
  if self is :hole(hole) { hole.key } else { none }
}

// A reading either keeps all of a line's tokens whole, or may cut one where a `{*}` touches it.
pub type Fit = whole | cut

// A reading that cuts no word comes first. Where several patterns compete for a line, `read` tries
// them all, so that one's whole reading comes before another's cut one.
pub fn best_reading<T>(read: fn(Fit) -> T?) -> T? { read(:whole) else read(:cut) }

// Returns what each hole matched, in order, or none unless the whole line matches.
pub fn Pattern.read(self, line: [Text]) -> List<Capture<K>>? {
  best_reading(fit => @read_as(line, fit))
}

pub fn Pattern.matches(self, line: [Text]) -> Bool { @read(line) is not none }

// One of `best_reading`'s tries. A pattern that can't cut a token has nothing new for the second.
pub fn Pattern.read_as(self, line: [Text], fit: Fit) -> List<Capture<K>>? {
  if fit is :cut and @joints.is_empty() { return none }
  joints: [Int] = if fit is :cut { @joints } else { [] }
  var dead_ends = DeadEnds()
  read_rest(@parts, 0, joints, Rest { tokens: line }, edit dead_ends)
}

// What's left of a line: these tokens, without the first `cut` bytes.
data Rest { tokens: [Text], cut: Size = 0 }

fn Rest.skip(self, bytes: Size) -> Rest {
  if @cut + bytes < @tokens[0].size {
    Rest { ..self, cut: @cut + bytes }
  } else {
    Rest { tokens: @tokens[1..] }
  }
}

fn Rest.after(self, token: Str) -> Rest? {
  first = try @tokens.first()
  if first.bytes[@cut..].starts_with(token) { @skip(token.size) } else { none }
}

fn Rest.after_word(self, word: Word) -> Rest? {
  var rest = self
  for index, token in word.tokens {
    if index > 0 and rest.cut > 0 { return none }
    rest = try rest.after(token)
  }

  rest
}

// The parts and the places in the line from which nothing matched, so that none is tried twice.
type DeadEnds = Set<(Int, Int, Int)>

fn read_rest<K: Copy + Owned>(
  parts: [Part<K>],
  index: Size,
  joints: [Int],
  line: Rest,
  edit dead_ends: DeadEnds,
) -> List<Capture<K>>? {
  if line.cut > 0 and not joints.has(index) { return none }
  part = parts.get(index) else return if line.tokens.is_empty() { [] } else { none }
  if dead_ends.has((index, line.tokens.size, line.cut)) { return none }
  next = index + 1
  match part {
    :literal(token) => return read_rest(parts, next, joints, try line.after(token), edit dead_ends)
    :anything => {
      var rest = line
      loop {
        if read_rest(parts, next, joints, rest, edit dead_ends) is some(found) { return found }
        if rest.tokens.is_empty() { break }
        rest = if joints.has(next) { rest.skip(1) } else { Rest { tokens: rest.tokens[1..] } }
      }
    }
    :hole(hole) => for (value, rest) in hole.values_at(line) {
      if read_rest(parts, next, joints, rest, edit dead_ends) is some(found) {
        return [Capture { key: hole.key, value }] + found
      }
    }
  }

  dead_ends.add((index, line.tokens.size, line.cut))
  none
}

// The ways in which a hole can match the start of a line, longest first.
fn Hole.values_at(self, line: Rest) -> List<(Int, Rest)> {
  var found = List<(Int, Rest)>()
  for word in @words {
    if line.after_word(word) is some(rest) { found.push((word.value, rest)) }
  }

  if @takes_count and line.tokens.first() is some(token) and token.parse_digits(10) is some(count) {
    found.push((count, Rest { tokens: line.tokens[1..] }))
  }

  found.sorted_by(((_, rest)) => (rest.tokens.size, -rest.cut))
}
