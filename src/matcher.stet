// Recognizes the spellings of one piece of a name, a character at a time.
//
// Every kind of piece compiles to this one state machine, so the reader and the boundary check
// don't need to know about numbers, text or code tables.

// No file system in common use has longer names.
pub const max_width = 255

pub type Width = Int where 1 <= it <= max_width

// How many characters a piece has. With no `most`, it may be any length from `least` up.
pub data Length { least: Width, most: Width? } where least <= (most else least)

pub data CharRange { low: Char, high: Char } where low <= high

pub fn CharRange.has(self, char: Char) -> Bool { @low <= char <= @high }

pub fn CharRange.first_shared(self, other: CharRange) -> Char? {
  if @has(other.low) { other.low } else if other.has(@low) { @low } else { none }
}

pub data Edge { chars: CharRange, to: Size }

data State { edges: List<Edge> = [], is_complete: Bool = false }

// Matching begins at state 0.
pub type Matcher { states: List<State> }

const digits = CharRange { low: '0', high: '9' }

// Matches each of the words, and nothing else.
pub fn Matcher.of_words(words: [Text]) -> Matcher {
  var matcher = Matcher { states: [State {}] }
  for word in words { matcher.add_word(word) }
  matcher
}

pub fn Matcher.of_text(allowed: [CharRange], length: Length) -> Matcher {
  var matcher = Matcher { states: [State {}] }
  matcher.add_run(allowed, allowed, length)
  matcher
}

// Matches numbers that are padded with zeros to the least length. A longer number can't begin with
// a zero, so that each number has one spelling.
pub fn Matcher.of_number(length: Length) -> Matcher {
  padded = Length { least: length.least, most: length.least }
  var matcher = Matcher { states: [State {}] }
  matcher.add_run([CharRange { low: '1', high: '9' }], [digits], length)
  matcher.add_run([CharRange { low: '0', high: '0' }], [digits], padded)
  matcher
}

fn Matcher.add_word(edit self, word: Str) {
  var state: Size = 0
  for char in word.chars {
    state = @next(state, char) else @add_state(state, [CharRange { low: char, high: char }])
  }

  @states[state].is_complete = true
}

// Adds the spellings that have one of the `first` characters, and then only `later` ones.
fn Matcher.add_run(edit self, first: [CharRange], later: [CharRange], length: Length) {
  var state: Size = 0
  for count in 1..=(length.most else length.least) {
    state = @add_state(state, if count == 1 { first } else { later })
    @states[state].is_complete = count >= length.least
  }

  if length.most is none { @connect(state, later, state) }
}

fn Matcher.add_state(edit self, previous: Size, ranges: [CharRange]) -> Size {
  added = @states.size
  @states.push(State {})
  @connect(previous, ranges, added)
  added
}

fn Matcher.connect(edit self, state: Size, ranges: [CharRange], to: Size) {
  for chars in ranges { @states[state].edges.push(Edge { chars, to }) }
}

// A state that doesn't exist is a dead end, so claims can speak of any state.
pub fn Matcher.edges(self, state: Size) -> [Edge] {
  if state < @states.size { @states[state].edges } else { [] }
}

// Whether the piece may end in this state.
pub fn Matcher.is_complete(self, state: Size) -> Bool {
  state < @states.size and @states[state].is_complete
}

pub fn Matcher.next(self, state: Size, char: Char) -> Size? {
  @edges(state).first_where(edge => edge.chars.has(char))?.to
}

// The state that the text leads to, if every character has an edge.
pub spec fn Matcher.walk(self, state: Size, text: [Char]) -> Size? {
  first = text.first() else return state
  @walk(try @next(state, first), text[1..])
}

pub spec fn Matcher.completes(self, state: Size, text: [Char]) -> Bool {
  @walk(state, text) is some(end) and @is_complete(end)
}

pub spec fn Matcher.accepts(self, text: Str) -> Bool { @completes(0, text.chars.remaining()) }

pub fn Matcher.matches(self, text: Str) -> Bool {
  claim result == @accepts(text)

  var state: Size = 0
  for char in text.chars {
    invariant @walk(0, text.chars.remaining()) == @walk(state, _rest.chars.remaining())

    state = @next(state, char) else return false
  }

  @is_complete(state)
}

pub proof fn walk_one_more(matcher: Matcher, start: Size, text: [Char], char: Char) {
  claim if matcher.walk(start, text) is some(state) {
    matcher.walk(start, text + [char]) == matcher.next(state, char)
  }

  if text.size > 0 and matcher.next(start, text[0]) is some(next) {
    walk_one_more(matcher, next, text[1..], char)
  }
}
