// Why a search that finds nothing shows that no name, of any length, has two readings.
part of boundaries

// Whether the readers can make this move when `char` comes next. Not every move takes it.
spec fn can_move(pattern: Pattern, before: Readers, char: Char, after: Readers) -> Bool {
  match (before, after) {
    (:together(both), :together(next)) =>
      both.exits_to(pattern, next) or both.after(pattern, char) == next
    (:together(both), :apart(first, second)) => both.fork(pattern) == (first, second)
    (:apart(first, second), :apart(one, other)) => (first.exits_to(pattern, one)
        and second == other)
      or (first == one and second.exits_to(pattern, other))
      or (first.after(pattern, char) == one and second.after(pattern, char) == other)
    (:apart(_, _), :together(_)) => false
  }
}

spec fn has_every_move(pattern: Pattern, before: Readers, moves: [Move]) -> Bool {
  every char: Char {
    every after: Readers {
      if can_move(pattern, before, char, after) {
        any move in moves { move.after == after }
      }
    }
  }
}

spec fn covers(moves: [Move], first: Place, one: Edge, second: Place, other: Edge) -> Bool {
  one.chars.first_shared(other.chars) is none
    or any move in moves { move.after == :apart(first.along(one), second.along(other)) }
}

spec fn is_explored(pattern: Pattern, readers: Readers, reached: [Readers]) -> Bool {
  not readers.have_ended_apart(pattern) and every char: Char {
    every after: Readers {
      if can_move(pattern, readers, char, after) { reached.has(after) }
    }
  }
}

spec fn is_closed(pattern: Pattern, reached: [Readers]) -> Bool {
  opaque

  every readers in reached { is_explored(pattern, readers, reached) }
}

// The exit by which the text finishes a name, if it does so without first taking a character.
spec fn way_out(pattern: Pattern, here: Place, text: [Char]) -> Place? {
  claim if result is some(next) {
    here.exits_to(pattern, next)
      and finishes(pattern, next, text)
      and here.step < next.step <= pattern.steps.size
  }

  claim if result is none and finishes(pattern, here, text) {
    if text.is_empty() {
      here.is_end(pattern)
    } else {
      here.after(pattern, text[0]) is some(next) and finishes(pattern, next, text[1..])
    }
  }

  if here.is_end(pattern) { return none }
  following = Place { step: here.step + 1 }
  if here.exits_to(pattern, following) and finishes(pattern, following, text) { return following }
  :optional(end) = pattern.steps[here.step] else return none
  if finishes(pattern, Place { step: end }, text) { Place { step: end } } else { none }
}

// Once the readers have parted, no text takes both of them to the end.
proof fn one_is_lost(
  pattern: Pattern,
  reached: [Readers],
  first: Place,
  second: Place,
  text: [Char],
) {
  require is_closed(pattern, reached), reached.has(:apart(first, second))
  decreases (
    text.size,
    max(pattern.steps.size - first.step, 0),
    max(pattern.steps.size - second.step, 0),
  )
  claim not (finishes(pattern, first, text) and finishes(pattern, second, text))

  if way_out(pattern, first, text) is some(next) {
    one_is_lost(pattern, reached, next, second, text)
  } else if way_out(pattern, second, text) is some(next) {
    one_is_lost(pattern, reached, first, next, text)
  } else if text.size > 0
      and first.after(pattern, text[0]) is some(one)
      and second.after(pattern, text[0]) is some(other) {
    one_is_lost(pattern, reached, one, other, text[1..])
  }
}

// A piece that the readers begin together can't end in two places.
proof fn piece_has_one_end(
  pattern: Pattern,
  reached: [Readers],
  step: Size,
  state: Size,
  one: [Char],
  after_one: [Char],
  other: [Char],
  after_other: [Char],
) {
  require is_closed(pattern, reached), reached.has(:together(Place { step, state }))
  require step < pattern.steps.size, one + after_one == other + after_other
  require pattern.steps[step] is :piece(piece)
    and piece.matcher().completes(state, one)
    and piece.matcher().completes(state, other)
  require finishes(pattern, Place { step: step + 1 }, after_one)
  require finishes(pattern, Place { step: step + 1 }, after_other)
  decreases one.size
  claim one.size >= other.size

  here = Place { step, state }
  if one.size < other.size and here.after(pattern, other[0]) is some(next) {
    if one.is_empty() {
      ended = Place { step: step + 1 }
      going_on = Place { step, state, must_continue: true }
      piece_finishes(pattern, step, next.state, other[1..], after_other)
      one_is_lost(pattern, reached, ended, going_on, after_one)
    } else {
      piece_has_one_end(
        pattern,
        reached,
        step,
        next.state,
        one[1..],
        after_one,
        other[1..],
        after_other,
      )
    }
  }
}

proof fn readings_agree(
  pattern: Pattern,
  reached: [Readers],
  step: Size,
  first: [Token],
  second: [Token],
) {
  require is_closed(pattern, reached), reached.has(:together(Place { step }))
  require follows(pattern, step, first), follows(pattern, step, second)
  require joined(first) == joined(second)
  decreases pattern.steps.size - step
  claim first == second

  if step >= pattern.steps.size { return }
  following = Place { step: step + 1 }
  match pattern.steps[step] {
    :optional(end) => {
      first_goes = if follows(pattern, step + 1, first) { step + 1 } else { end }
      second_goes = if follows(pattern, step + 1, second) { step + 1 } else { end }

      // If only one reading had the part, the same text would finish both sides of the fork.
      tokens_finish(pattern, first_goes, first)
      tokens_finish(pattern, second_goes, second)
      one_is_lost(pattern, reached, following, Place { step: end }, joined(first))
      readings_agree(pattern, reached, first_goes, first, second)
    }
    :piece(_) => {
      one = first[0].text.chars.remaining()
      other = second[0].text.chars.remaining()
      prove joined(first) == one + joined(first[1..])
      piece_has_one_end(
        pattern,
        reached,
        step,
        0,
        one,
        joined(first[1..]),
        other,
        joined(second[1..]),
      )
      piece_has_one_end(
        pattern,
        reached,
        step,
        0,
        other,
        joined(second[1..]),
        one,
        joined(first[1..]),
      )
      matcher.same_chars_same_text(first[0].text, second[0].text)
      next_step_is_reached(pattern, reached, step, 0, one)
      readings_agree(pattern, reached, step + 1, first[1..], second[1..])
    }
  }
}

proof fn next_step_is_reached(
  pattern: Pattern,
  reached: [Readers],
  step: Size,
  state: Size,
  text: [Char],
) {
  require is_closed(pattern, reached), reached.has(:together(Place { step, state }))
  require step < pattern.steps.size
  require pattern.steps[step] is :piece(piece) and piece.matcher().completes(state, text)
  decreases text.size
  claim reached.has(:together(Place { step: step + 1 }))

  here = Place { step, state }
  if text.size > 0 and here.after(pattern, text[0]) is some(next) {
    next_step_is_reached(pattern, reached, step, next.state, text[1..])
  }
}

proof fn search_is_enough(pattern: Pattern, reached: [Readers]) {
  require is_closed(pattern, reached), reached.has(start)
  claim is_unambiguous(pattern)

  prove every first: List<Token> {
    every second: List<Token> {
      if follows(pattern, 0, first)
          and follows(pattern, 0, second)
          and joined(first) == joined(second) {
        first == second
      }
    }
  } by {
    readings_agree(pattern, reached, 0, first, second)
  }
}
