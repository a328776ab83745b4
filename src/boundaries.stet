// Checks that the end of every field can be determined, in every name that a pattern allows.
//
// Picture two readers who go through the same name. They start together, and may part wherever the
// pattern offers a choice. If they can part and still both reach the end, that name can be read in
// two ways. There are only so many pairs of places, so the search visits them all.
part proofs/boundaries

import ./matcher { Edge }
import ./pattern { Pattern }
import ./place { Place, finishes, piece_finishes, tokens_finish }
import ./tokens { Token, follows, joined }

// Two readings of one name, and the step where they first differ.
pub data Ambiguity { step: Size, first: List<Token>, second: List<Token> }

// No name can be cut into tokens in two ways.
pub spec fn is_unambiguous(pattern: Pattern) -> Bool {
  every first: List<Token> {
    every second: List<Token> {
      if follows(pattern, 0, first) and follows(pattern, 0, second) {
        first == second or joined(first) != joined(second)
      }
    }
  }
}

type Readers = together(Place) | apart(Place, Place)

data Move { before: Readers, char: Char? = none, after: Readers }

const start = Readers.together(Place { step: 0 })

// The search is breadth first, so that its example is short.
pub fn find_ambiguity(pattern: Pattern) -> Ambiguity? {
  claim if result is none { is_unambiguous(pattern) }

  var queue: List<Readers> = [start], done: Size = 0
  var arrivals = Map<Readers, Move>()
  while done < queue.size {
    // Every move from a pair that's done leads to a pair that's in the queue.
    invariant every at in 0..done { is_explored(pattern, queue[at], queue) }
    invariant every reached, _ in arrivals { queue.has(reached) }

    readers = queue[done]
    if readers.have_ended_apart(pattern) { return retrace(arrivals, readers) }
    moves = readers.moves(pattern)
    for index, move in moves {
      invariant every made in moves[..index] { queue.has(made.after) }

      if arrivals.has(move.after) { continue }
      arrivals[move.after] = move
      queue.push(move.after)
    }

    done += 1
  }

  proof search_is_enough(pattern, queue)
  none
}

fn Readers.have_ended_apart(self, pattern: Pattern) -> Bool {
  self is :apart(first, second) and first.is_end(pattern) and second.is_end(pattern)
}

fn Readers.moves(self, pattern: Pattern) -> List<Move> {
  claim has_every_move(pattern, self, result)

  match self {
    :together(both) => moves_together(pattern, both)
    :apart(first, second) => moves_apart(pattern, first, second)
  }
}

fn moves_together(pattern: Pattern, both: Place) -> List<Move> {
  claim has_every_move(pattern, :together(both), result)

  before = Readers.together(both)
  var moves = both.exits(pattern).map(next => Move { before, after: :together(next) })
  moves += both.edges(pattern)
    .map(edge => Move { before, char: edge.chars.low, after: :together(both.along(edge)) })
  if both.fork(pattern) is some((first, second)) {
    moves.push(Move { before, after: :apart(first, second) })
  }

  moves
}

// Either reader may leave a piece alone, but they take each character at the same time.
fn moves_apart(pattern: Pattern, first: Place, second: Place) -> List<Move> {
  claim has_every_move(pattern, :apart(first, second), result)

  before = Readers.apart(first, second)
  first.exits(pattern).map(next => Move { before, after: :apart(next, second) })
    + second.exits(pattern).map(next => Move { before, after: :apart(first, next) })
    + moves_in_step(pattern, first, second)
}

// One character stands for all those that lead to the same pair of places.
fn moves_in_step(pattern: Pattern, first: Place, second: Place) -> List<Move> {
  claim every one in first.edges(pattern) {
    every other in second.edges(pattern) { covers(result, first, one, second, other) }
  }

  var moves = List<Move>()
  for i, one in first.edges(pattern) {
    invariant every done in first.edges(pattern)[..i] {
      every other in second.edges(pattern) { covers(moves, first, done, second, other) }
    }

    for j, other in second.edges(pattern) {
      invariant every done in first.edges(pattern)[..i] {
        every each in second.edges(pattern) { covers(moves, first, done, second, each) }
      }

      invariant every done in second.edges(pattern)[..j] { covers(moves, first, one, second, done) }

      char = one.chars.first_shared(other.chars) else continue
      after = Readers.apart(first.along(one), second.along(other))
      moves.push(Move { before: :apart(first, second), char, after })
    }
  }

  moves
}

// Replays the moves that led to `end`, to find what each reader made of the name.
fn retrace(arrivals: Map<Readers, Move>, end: Readers) -> Ambiguity {
  var trail = List<Move>(), readers = end
  while readers != start {
    trail.push(arrivals[readers])
    readers = arrivals[readers].before
  }

  var found = Ambiguity { step: 0, first: [], second: [] }
  for move in reverse trail {
    (first, second) = match move.before {
      :together(both) => (both, both)
      :apart(one, other) => (one, other)
    }

    if move.before is :together(both) { found.step = both.step }
    char = move.char else continue
    add_char(edit found.first, first.step, char)
    add_char(edit found.second, second.step, char)
  }

  found
}

fn add_char(edit reading: List<Token>, step: Size, char: Char) {
  if reading.last()?.step != step { reading.push(Token { step, text: "" }) }
  reading[reading.size - 1].text.push_char(char)
}
