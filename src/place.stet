// A point in a pattern, which may be partway through a piece.
import ./pattern { Pattern }
import ./tokens { Token, follows, joined }

pub data Place {
  step: Size,
  state: Size = 0,              // of the step's matcher
  must_continue: Bool = false,  // The piece takes another character, even if it could end here.
}

// Whether the text can be the rest of a name, from this place on.
pub spec fn finishes(pattern: Pattern, place: Place, text: [Char]) -> Bool {
  decreases (text.size, pattern.steps.size - place.step)

  if place.step >= pattern.steps.size { return text.is_empty() }
  match pattern.steps[place.step] {
    :optional(end) => finishes(pattern, Place { step: place.step + 1 }, text)
      or finishes(pattern, Place { step: end }, text)
    :piece(piece) => {
      may_end = not place.must_continue and piece.matcher().is_complete(place.state)
      if may_end and finishes(pattern, Place { step: place.step + 1 }, text) { return true }
      text.size > 0
        and piece.matcher().next(place.state, text[0]) is some(state)
        and finishes(pattern, Place { step: place.step, state }, text[1..])
    }
  }
}

pub proof fn tokens_finish(pattern: Pattern, step: Size, path: [Token]) {
  require follows(pattern, step, path)
  decreases pattern.steps.size - step
  claim finishes(pattern, Place { step }, joined(path))

  if step < pattern.steps.size {
    match pattern.steps[step] {
      :optional(end) =>
        tokens_finish(pattern, if follows(pattern, step + 1, path) { step + 1 } else { end }, path)
      :piece(_) => {
        tokens_finish(pattern, step + 1, path[1..])
        piece_finishes(pattern, step, 0, path[0].text.chars.remaining(), joined(path[1..]))
      }
    }
  }
}

pub proof fn piece_finishes(pattern: Pattern, step: Size, state: Size, text: [Char], rest: [Char]) {
  require step < pattern.steps.size
  require pattern.steps[step] is :piece(piece) and piece.matcher().completes(state, text)
  require finishes(pattern, Place { step: step + 1 }, rest)
  claim finishes(pattern, Place { step, state }, text + rest)

  if text.size > 0 and pattern.steps[step] is :piece(piece) {
    if piece.matcher().next(state, text[0]) is some(next) {
      piece_finishes(pattern, step, next, text[1..], rest)
      prove (text + rest)[1..] == text[1..] + rest
    }
  }
}
