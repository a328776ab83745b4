// Why the states that are built for a piece accept just its spellings.
part of matcher

// An open length needs no more states than its least, since the last one leads back to itself.
spec fn Length.states(self) -> Int { @most else @least }

// Whether the states from `base` on count `later` characters, as `add_run` leaves them.
spec fn Matcher.has_run(self, base: Size, later: [CharRange], length: Length) -> Bool {
  base + length.states() <= @states.size and every state in base..base + length.states() {
    @is_complete(state) == (state - base + 1 >= length.least) and every char: Char {
      @next(state, char)
        == if not is_among(char, later) {
          none
        } else if state + 1 < base + length.states() {
          state + 1
        } else if length.most is none {
          state
        } else {
          none
        }
    }
  }
}

proof fn run_counts(
  matcher: Matcher,
  base: Size,
  later: [CharRange],
  length: Length,
  state: Size,
  text: [Char],
) {
  require matcher.has_run(base, later, length), base <= state < base + length.states()
  decreases text.size
  claim matcher.completes(state, text)
    == (length.allows(state - base + 1 + text.size)
      and every char in text { is_among(char, later) })

  if text.size > 0 and matcher.next(state, text[0]) is some(next) {
    run_counts(matcher, base, later, length, next, text[1..])
  }
}

proof fn text_is_matched(matcher: Matcher, allowed: [CharRange], length: Length, text: [Char]) {
  require matcher.has_run(1, allowed, length), not matcher.is_complete(0)
  require every char: Char {
    matcher.next(0, char) == if is_among(char, allowed) { 1 } else { none }
  }

  claim matcher.completes(0, text) == is_text(text, allowed, length)

  if text.size > 0 { run_counts(matcher, 1, allowed, length, 1, text[1..]) }
}

proof fn number_is_matched(matcher: Matcher, length: Length, padded: Length, text: [Char]) {
  require padded.least == length.least, padded.most == length.least, not matcher.is_complete(0)
  require matcher.has_run(1, [digits], length)
  require matcher.has_run(1 + length.states(), [digits], padded)
  require every char: Char {
    matcher.next(0, char)
      == if '1' <= char <= '9' { 1 } else if char == '0' { 1 + length.states() } else { none }
  }

  claim matcher.completes(0, text) == is_number(text, length)

  if text.size > 0 {
    run_counts(matcher, 1, [digits], length, 1, text[1..])
    run_counts(matcher, 1 + length.states(), [digits], padded, 1 + length.states(), text[1..])
  }
}
