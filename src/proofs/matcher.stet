// Why the states that are built for a piece accept just its spellings.
part of matcher

// An open length needs no more states than its least, since the last one leads back to itself.
spec fn Length.states(self) -> Int { @most else @least }

// Whether the states from `base` on count `later` characters, as `add_run` leaves them.
spec fn Matcher.has_run(self, base: Size, later: [CharRange], length: Length) -> Bool {
  base + length.states() <= @states.size and every state in base..base + length.states() {
    @is_complete(state) == (state - base + 1 >= length.least) and every char: Char {
      @next(state, char)
        == if not is_among(char, later) {
          none
        } else if state + 1 < base + length.states() {
          state + 1
        } else if length.most is none {
          state
        } else {
          none
        }
    }
  }
}

proof fn run_counts(
  matcher: Matcher,
  base: Size,
  later: [CharRange],
  length: Length,
  state: Size,
  text: [Char],
) {
  require matcher.has_run(base, later, length), base <= state < base + length.states()
  decreases text.size
  claim matcher.completes(state, text)
    == (length.allows(state - base + 1 + text.size)
      and every char in text { is_among(char, later) })

  if text.size > 0 and matcher.next(state, text[0]) is some(next) {
    run_counts(matcher, base, later, length, next, text[1..])
  }
}

proof fn text_is_matched(matcher: Matcher, allowed: [CharRange], length: Length, text: [Char]) {
  require matcher.has_run(1, allowed, length), not matcher.is_complete(0)
  require every char: Char {
    matcher.next(0, char) == if is_among(char, allowed) { 1 } else { none }
  }

  claim matcher.completes(0, text) == is_text(text, allowed, length)

  if text.size > 0 { run_counts(matcher, 1, allowed, length, 1, text[1..]) }
}

proof fn number_is_matched(matcher: Matcher, length: Length, padded: Length, text: [Char]) {
  require padded.least == length.least, padded.most == length.least, not matcher.is_complete(0)
  require matcher.has_run(1, [digits], length)
  require matcher.has_run(1 + length.states(), [digits], padded)
  require every char: Char {
    matcher.next(0, char)
      == if '1' <= char <= '9' { 1 } else if char == '0' { 1 + length.states() } else { none }
  }

  claim matcher.completes(0, text) == is_number(text, length)

  if text.size > 0 {
    run_counts(matcher, 1, [digits], length, 1, text[1..])
    run_counts(matcher, 1 + length.states(), [digits], padded, 1 + length.states(), text[1..])
  }
}

// Whether one character from one state, at most, leads to each state, and none to the start.
spec fn Matcher.is_tree(self) -> Bool {
  @states.size > 0 and every state: Size {
    every char: Char {
      if @next(state, char) is some(to) {
        0 < to < @states.size and every other: Size {
          every also: Char {
            if @next(other, also) == to { other == state and also == char }
          }
        }
      }
    }
  }
}

proof fn last_step(matcher: Matcher, start: Size, text: [Char]) {
  require text.size > 0
  decreases text.size
  claim matcher.walk(start, text)
    == if matcher.walk(start, text[..text.size - 1]) is some(state) {
      matcher.next(state, text[text.size - 1])
    } else {
      none
    }

  if text.size > 1 and matcher.next(start, text[0]) is some(next) {
    last_step(matcher, next, text[1..])
  }
}

proof fn one_way_to_each_state(matcher: Matcher, one: [Char], other: [Char]) {
  require matcher.is_tree()
  decreases one.size
  claim if matcher.walk(0, one) is some(state) and matcher.walk(0, other) == state { one == other }

  if one.size > 0 { last_step(matcher, 0, one) }
  if one.size > 0 and other.size > 0 {
    one_way_to_each_state(matcher, one[..one.size - 1], other[..other.size - 1])
  }
}

// Whether all that's been added is ways into dead ends.
spec fn Matcher.grew_from(self, before: Matcher) -> Bool {
  every state: Size {
    @is_complete(state) == before.is_complete(state) and every char: Char {
      @next(state, char) == before.next(state, char)
        or (state < before.states.size
          and before.next(state, char) is none
          and @next(state, char) == before.states.size)
    }
  }
}

proof fn growing_keeps_words(before: Matcher, after: Matcher, state: Size, text: [Char]) {
  require after.grew_from(before)
  decreases text.size
  claim after.completes(state, text) == before.completes(state, text)
  claim if before.walk(state, text) is some(end) { after.walk(state, text) == end }

  if text.size > 0 and after.next(state, text[0]) is some(next) {
    growing_keeps_words(before, after, next, text[1..])
  }
}
