// Recognizes the spellings of one piece of a name, a character at a time.
//
// Every kind of piece compiles to this one state machine, so the reader and the boundary check
// don't need to know about numbers, text or code tables.
part proofs/matcher

// No file system in common use has longer names.
pub const max_width = 255

pub type Width = Int where 1 <= it <= max_width

// How many characters a piece has. With no `most`, it may be any length from `least` up.
pub data Length { least: Width, most: Width? } where least <= (most else least)

pub spec fn Length.allows(self, count: Int) -> Bool {
  @least <= count and if @most is some(most) { count <= most }
}

pub data CharRange { low: Char, high: Char } where low <= high

pub fn CharRange.has(self, char: Char) -> Bool { @low <= char <= @high }

pub fn CharRange.first_shared(self, other: CharRange) -> Char? {
  if @has(other.low) { other.low } else if other.has(@low) { @low } else { none }
}

pub spec fn is_among(char: Char, ranges: [CharRange]) -> Bool {
  any range in ranges { range.low <= char <= range.high }
}

pub spec fn is_text(chars: [Char], allowed: [CharRange], length: Length) -> Bool {
  length.allows(chars.size) and every char in chars { is_among(char, allowed) }
}

// Only a number of the least length can begin with a zero, so each number has one spelling.
pub spec fn is_number(chars: [Char], length: Length) -> Bool {
  length.allows(chars.size)
    and (every char in chars { '0' <= char <= '9' })
    and (chars.size == length.least or chars[0] != '0')
}

pub data Edge { chars: CharRange, to: Size }

data State { edges: List<Edge> = [], is_complete: Bool = false }

// Matching begins at state 0.
pub type Matcher { states: List<State> }

const digits = CharRange { low: '0', high: '9' }

// Matches each of the words, and nothing else.
pub fn Matcher.of_words(words: [Text]) -> Matcher {
  claim every text: Text { result.accepts(text) == words.has(text) }

  var matcher = Matcher { states: [State {}] }
  for word in words { matcher.add_word(word) }
  matcher
}

pub fn Matcher.of_text(allowed: [CharRange], length: Length) -> Matcher {
  claim every text: Text {
    result.accepts(text) == is_text(text.chars.remaining(), allowed, length)
  }

  var matcher = Matcher { states: [State {}] }
  matcher.add_run(allowed, allowed, length)
  prove every text: Text {
    matcher.accepts(text) == is_text(text.chars.remaining(), allowed, length)
  } by {
    text_is_matched(matcher, allowed, length, text.chars.remaining())
  }

  matcher
}

// Matches numbers that are padded with zeros to the least length.
pub fn Matcher.of_number(length: Length) -> Matcher {
  claim every text: Text {
    result.accepts(text) == is_number(text.chars.remaining(), length)
  }

  padded = Length { least: length.least, most: length.least }
  var matcher = Matcher { states: [State {}] }
  matcher.add_run([CharRange { low: '1', high: '9' }], [digits], length)
  matcher.add_run([CharRange { low: '0', high: '0' }], [digits], padded)
  prove every text: Text {
    matcher.accepts(text) == is_number(text.chars.remaining(), length)
  } by {
    number_is_matched(matcher, length, padded, text.chars.remaining())
  }

  matcher
}

fn Matcher.add_word(edit self, word: Str) {
  proved require @is_tree()
  claim @is_tree()
  claim every text: Text { @accepts(text) == ((old self).accepts(text) or text == word) }

  var state: Size = 0
  spec var done: [Char] = []
  for char in word.chars {
    invariant @is_tree() and state < @states.size
    invariant every text: Text { @accepts(text) == (old self).accepts(text) }
    invariant done + _rest.chars.remaining() == word.chars.remaining()
    invariant @walk(0, done) == state

    spec before = self
    state = @next(state, char) else @add_state(state, [CharRange { low: char, high: char }])

    // A new state isn't complete yet, so it adds no word.
    prove @is_tree()
    prove @grew_from(before)
    prove every text: Text { @accepts(text) == before.accepts(text) } by {
      growing_keeps_words(before, self, 0, text.chars.remaining())
    }

    proof growing_keeps_words(before, self, 0, done)
    proof walk_one_more(self, 0, done, char)
    spec done += [char]
  }

  // Only this word leads to the state, so completing it adds no other.
  spec unmarked = self
  @states[state].is_complete = true
  prove every text: Text { @accepts(text) == (unmarked.accepts(text) or text == word) } by {
    one_way_to_each_state(unmarked, text.chars.remaining(), word.chars.remaining())
    same_chars_same_text(text, word)
  }
}

// Adds the spellings that have one of the `first` characters, and then only `later` ones.
fn Matcher.add_run(edit self, first: [CharRange], later: [CharRange], length: Length) {
  proved require @states.size > 0
  claim @states.size == old @states.size + length.states()
  claim every other in 0..old @states.size { @is_complete(other) == (old self).is_complete(other) }
  claim every other in 0..old @states.size {
    every char: Char {
      @next(other, char)
        == if other == 0 and is_among(char, first) {
          (old self).next(0, char) else old @states.size
        } else {
          (old self).next(other, char)
        }
    }
  }

  claim @has_run(old @states.size, later, length)

  spec base = @states.size
  var state: Size = 0
  for count in 1..=(length.most else length.least) {
    invariant @states.size == base + count - 1
    invariant state == if count == 1 { 0 } else { @states.size - 1 }
    invariant every other in 0..@states.size {
      @is_complete(other)
        == if other < base {
          (old self).is_complete(other)
        } else {
          other - base + 1 >= length.least
        }
    }

    invariant every other in 0..base {
      every char: Char {
        @next(other, char)
          == if other == 0 and count > 1 and is_among(char, first) {
            (old self).next(0, char) else base
          } else {
            (old self).next(other, char)
          }
      }
    }

    invariant every other in base..@states.size {
      every char: Char {
        @next(other, char) == if other < state and is_among(char, later) { other + 1 } else { none }
      }
    }

    state = @add_state(state, if count == 1 { first } else { later })
    @states[state].is_complete = count >= length.least
  }

  if length.most is none { @connect(state, later, state) }
}

fn Matcher.add_state(edit self, previous: Size, ranges: [CharRange]) -> Size {
  added = @states.size
  @states.push(State {})
  @connect(previous, ranges, added)
  added
}

fn Matcher.connect(edit self, state: Size, ranges: [CharRange], to: Size) {
  claim @states.size == old @states.size
  claim every other: Size { @is_complete(other) == (old self).is_complete(other) }
  claim every other: Size {
    every char: Char {
      @next(other, char)
        == if other == state and is_among(char, ranges) {
          (old self).next(other, char) else to
        } else {
          (old self).next(other, char)
        }
    }
  }

  for chars in ranges { @states[state].edges.push(Edge { chars, to }) }
}

// A state that doesn't exist is a dead end, so claims can speak of any state.
pub fn Matcher.edges(self, state: Size) -> [Edge] {
  if state < @states.size { @states[state].edges } else { [] }
}

// Whether the piece may end in this state.
pub fn Matcher.is_complete(self, state: Size) -> Bool {
  state < @states.size and @states[state].is_complete
}

pub fn Matcher.next(self, state: Size, char: Char) -> Size? {
  @edges(state).first_where(edge => edge.chars.has(char))?.to
}

// The state that the text leads to, if every character has an edge.
pub spec fn Matcher.walk(self, state: Size, text: [Char]) -> Size? {
  first = text.first() else return state
  @walk(try @next(state, first), text[1..])
}

pub spec fn Matcher.completes(self, state: Size, text: [Char]) -> Bool {
  @walk(state, text) is some(end) and @is_complete(end)
}

pub spec fn Matcher.accepts(self, text: Str) -> Bool { @completes(0, text.chars.remaining()) }

pub fn Matcher.matches(self, text: Str) -> Bool {
  claim result == @accepts(text)

  var state: Size = 0
  for char in text.chars {
    invariant @walk(0, text.chars.remaining()) == @walk(state, _rest.chars.remaining())

    state = @next(state, char) else return false
  }

  @is_complete(state)
}

pub proof fn walk_one_more(matcher: Matcher, start: Size, text: [Char], char: Char) {
  claim if matcher.walk(start, text) is some(state) {
    matcher.walk(start, text + [char]) == matcher.next(state, char)
  }

  if text.size > 0 and matcher.next(start, text[0]) is some(next) {
    walk_one_more(matcher, next, text[1..], char)
  }
}

pub proof fn same_chars_same_text(one: Str, other: Str) {
  claim if one.chars.remaining() == other.chars.remaining() { one == other }

  prove one.char_list().map(char => Int(u32(char))) == utf8_chars(one)
  prove other.char_list().map(char => Int(u32(char))) == utf8_chars(other)

  utf8_back(one, other)
}
