// Checks that a pattern shows where its blanks are, so that a profile can be refused if it doesn't.
//
// A blank leaves no token. If `{a}` and `{b}` may be blank, then `{a} {b}` can read the line "7"
// with the 7 in either hole. `{a} | {b}` can't, since the 7 is on one side of the bar.
part of pattern

// Finds a hole that may be blank, where the tokens around it don't show whether it is.
pub fn Pattern.unclear_blank(self) -> K? {
  // A line with nothing on it is never read.
  if @parts.all(part => part.may_be_blank()) { return @keys().first() }
  for start, part in @parts {
    if part.may_be_blank() and blank_that_shifts(@parts[start..]) is some(key) { return key }
  }

  none
}

// Supposes that the first part holds a token, and looks for a second reading in which it's blank.
// Its token then has to shift to a later part, and that part's own token to a later one, until a
// part that was blank takes one. Returns a hole at either end of such a shift.
//
// Here `{a}` may be blank, and `{n}` may not. Both readings are of the line "7 9".
//
//            {a}  {n}  {*}
//   first     7    9
//   second         7    9
fn blank_that_shifts<K: Copy + Owned>(parts: [Part<K>]) -> K? {
  // The parts whose token may be the one that's looking for a place.
  var displaced: List<Int> = [0]
  for index in 1..parts.size {
    part = parts[index]
    can_take_token = displaced.any(earlier => parts[earlier].may_begin_like(part))
    if not part.may_be_blank() {
      displaced.clear()  // No token can get past this part.
    } else if can_take_token and (parts[0].key() else part.key()) is some(key) {
      return key  // A shift between two wildcards would change nothing that's read.
    }

    if can_take_token { displaced.push(index) }
  }

  none
}

fn Part.may_be_blank(self) -> Bool {
  match self {
    :literal(_) => false
    :anything => true
    :hole(hole) => hole.words.any(word => word.tokens.is_empty())
  }
}

// Whether some token could begin either part.
fn Part.may_begin_like(self, other: Part<K>) -> Bool {
  match (self, other) {
    (:anything, _) | (_, :anything) => true
    (:literal(one), :literal(token)) => one == token
    (:literal(token), :hole(hole)) | (:hole(hole), :literal(token)) => hole.may_begin_with(token)
    (:hole(one), :hole(hole)) => {
      (one.takes_count and hole.takes_count) or (one.words + hole.words).any(word => {
        word.tokens.first() is some(token)
          and one.may_begin_with(token)
          and hole.may_begin_with(token)
      })
    }
  }
}

fn Hole.may_begin_with(self, token: Text) -> Bool {
  (@takes_count and token.parse_digits(10) is not none)
    or @words.any(word => word.tokens.first() == token)
}
