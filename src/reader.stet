// Follows a pattern to cut a name into tokens.
import ./matcher
import ./pattern { Pattern, Piece }
import ./place { Place, finishes, tokens_finish }
import ./tokens { Token, follows, joined }

// The furthest that any attempt got: the text that was left, and the steps that couldn't take it.
// The step after the last one stands for the end of the name.
pub data Mismatch { rest: Text, expected: List<Size> }

pub fn split(pattern: Pattern, name: Str) -> List<Token> {
  claim if succeeds {
    follows(pattern, 0, result) and joined(result) == name.chars.remaining()
  }

  claim if fails {
    every path: List<Token> {
      not (follows(pattern, 0, path) and joined(path) == name.chars.remaining())
    }
  }

  chars = name.char_list()
  var dead_ends = Set<Attempt>()
  if split_from(pattern, chars, Attempt { step: 0, at: 0 }, edit dead_ends) is some(found) {
    return found
  }

  prove every path: List<Token> {
    if follows(pattern, 0, path) { joined(path) != chars }
  } by {
    tokens_finish(pattern, 0, path)
  }

  fail furthest_mismatch(pattern, chars, dead_ends.keys())
}

// An attempt to match the steps from `step` on with the characters from `at` on.
data Attempt { step: Size, at: Size }

spec fn is_dead_end(pattern: Pattern, name: [Char], attempt: Attempt) -> Bool {
  attempt.at <= name.size
    and not finishes(pattern, Place { step: attempt.step }, name[attempt.at..])
}

// Tries each choice in turn. Remembering the dead ends keeps that from taking exponential time.
fn split_from(
  pattern: Pattern,
  name: [Char],
  attempt: Attempt,
  edit dead_ends: Set<Attempt>,
) -> List<Token>? {
  require attempt.at <= name.size
  proved require every known in dead_ends { is_dead_end(pattern, name, known) }
  claim every known in dead_ends { is_dead_end(pattern, name, known) }
  claim if result is none { is_dead_end(pattern, name, attempt) }
  claim if result is some(found) {
    follows(pattern, attempt.step, found) and joined(found) == name[attempt.at..]
  }

  if dead_ends.has(attempt) { return none }
  Attempt { step, at } = attempt
  found: List<Token>? = match pattern.steps.get(step) {
    none => if at == name.size { [] } else { none }
    some(:optional(end)) => split_from(
      pattern,
      name,
      Attempt { step: step + 1, at },
      edit dead_ends,
    ) else split_from(pattern, name, Attempt { step: end, at }, edit dead_ends)
    some(:piece(piece)) => split_at_piece(pattern, name, attempt, piece, edit dead_ends)
  }

  if found is none { dead_ends.add(attempt) }
  found
}

// Tries each place where the piece could end.
fn split_at_piece(
  pattern: Pattern,
  name: [Char],
  attempt: Attempt,
  piece: Piece,
  edit dead_ends: Set<Attempt>,
) -> List<Token>? {
  require attempt.at <= name.size, attempt.step < pattern.steps.size
  proved require pattern.steps[attempt.step] is :piece(same) and identical(same, piece)
  proved require every known in dead_ends { is_dead_end(pattern, name, known) }
  claim every known in dead_ends { is_dead_end(pattern, name, known) }
  claim if result is none { is_dead_end(pattern, name, attempt) }
  claim if result is some(found) {
    follows(pattern, attempt.step, found) and joined(found) == name[attempt.at..]
  }

  Attempt { step, at } = attempt
  var state: Size = 0, end = at
  loop {
    invariant piece.matcher().walk(0, name[at..end]) == state
    invariant is_dead_end(pattern, name, attempt)
      or finishes(pattern, Place { step, state }, name[end..])

    after = Attempt { step: step + 1, at: end }
    if piece.matcher().is_complete(state)
        and split_from(pattern, name, after, edit dead_ends) is some(rest) {
      return Token { step, text: tokens.text_of(name[at..end]) }.before(rest)
    }

    state = try piece.matcher().next(state, try name.get(end))
    proof matcher.walk_one_more(piece.matcher(), 0, name[at..end], name[end])
    end += 1
  }
}

fn furthest_mismatch(pattern: Pattern, name: [Char], dead_ends: [Attempt]) -> Mismatch {
  furthest = dead_ends.map(each => each.at).max() else panic("the first attempt is a dead end")
  expected = dead_ends
    .filter(each => each.at == furthest and pattern.steps.get(each.step) is not some(:optional(_)))
    .map(each => each.step)

  Mismatch { rest: Text.from_chars(name[furthest..]), expected: expected.sorted() }
}
