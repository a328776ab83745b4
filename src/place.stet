// A point in a pattern, which may be partway through a piece.
import ./matcher { Edge }
import ./pattern { Pattern, Piece }
import ./tokens { Token, follows, joined }

pub data Place {
  step: Size,
  state: Size = 0,              // of the step's matcher
  must_continue: Bool = false,  // The piece takes another character, even if it could end here.
}

// The places that come next without taking a character.
pub fn Place.exits(self, pattern: Pattern) -> List<Place> {
  claim every next: Place {
    if @exits_to(pattern, next) { result.has(next) }
  }

  match pattern.steps.get(@step) {
    none => []
    some(:optional(end)) => [Place { step: @step + 1 }, Place { step: end }]
    some(:piece(piece)) => if @may_end(piece) { [Place { step: @step + 1 }] } else { [] }
  }
}

// The ways to take a character, and stay in the same piece.
pub fn Place.edges(self, pattern: Pattern) -> [Edge] {
  if pattern.steps.get(@step) is some(:piece(piece)) { piece.matcher().edges(@state) } else { [] }
}

pub fn Place.along(self, edge: Edge) -> Place { Place { step: @step, state: edge.to } }

// The two choices at a place where a piece may end or go on, or a part may be there or not.
pub fn Place.fork(self, pattern: Pattern) -> (Place, Place)? {
  if @step >= pattern.steps.size { return none }
  next = Place { step: @step + 1 }
  match pattern.steps[@step] {
    :optional(end) => (next, Place { step: end })
    :piece(piece) if @may_end(piece) => (next, Place { ..self, must_continue: true })
    :piece(_) => none
  }
}

pub fn Place.is_end(self, pattern: Pattern) -> Bool { @step >= pattern.steps.size }

fn Place.may_end(self, piece: Piece) -> Bool {
  not @must_continue and piece.matcher().is_complete(@state)
}

pub spec fn Place.exits_to(self, pattern: Pattern, next: Place) -> Bool {
  if @step >= pattern.steps.size { return false }
  match pattern.steps[@step] {
    :optional(end) => next == Place { step: @step + 1 } or next == Place { step: end }
    :piece(piece) => @may_end(piece) and next == Place { step: @step + 1 }
  }
}

pub spec fn Place.after(self, pattern: Pattern, char: Char) -> Place? {
  if @step >= pattern.steps.size { return none }
  :piece(piece) = pattern.steps[@step] else return none
  Place { step: @step, state: try piece.matcher().next(@state, char) }
}

// Whether the text can be the rest of a name, from this place on.
pub spec fn finishes(pattern: Pattern, place: Place, text: [Char]) -> Bool {
  decreases (text.size, pattern.steps.size - place.step)

  if place.step >= pattern.steps.size { return text.is_empty() }
  match pattern.steps[place.step] {
    :optional(end) => finishes(pattern, Place { step: place.step + 1 }, text)
      or finishes(pattern, Place { step: end }, text)
    :piece(piece) => {
      if place.may_end(piece) and finishes(pattern, Place { step: place.step + 1 }, text) {
        return true
      }

      text.size > 0
        and place.after(pattern, text[0]) is some(next)
        and finishes(pattern, next, text[1..])
    }
  }
}

pub proof fn tokens_finish(pattern: Pattern, step: Size, path: [Token]) {
  require follows(pattern, step, path)
  decreases pattern.steps.size - step
  claim finishes(pattern, Place { step }, joined(path))

  if step < pattern.steps.size {
    match pattern.steps[step] {
      :optional(end) =>
        tokens_finish(pattern, if follows(pattern, step + 1, path) { step + 1 } else { end }, path)
      :piece(_) => {
        tokens_finish(pattern, step + 1, path[1..])
        piece_finishes(pattern, step, 0, path[0].text.chars.remaining(), joined(path[1..]))
      }
    }
  }
}

pub proof fn piece_finishes(pattern: Pattern, step: Size, state: Size, text: [Char], rest: [Char]) {
  require step < pattern.steps.size
  require pattern.steps[step] is :piece(piece) and piece.matcher().completes(state, text)
  require finishes(pattern, Place { step: step + 1 }, rest)
  claim finishes(pattern, Place { step, state }, text + rest)

  if text.size > 0 and pattern.steps[step] is :piece(piece) {
    if piece.matcher().next(state, text[0]) is some(next) {
      piece_finishes(pattern, step, next, text[1..], rest)
    }
  }
}
