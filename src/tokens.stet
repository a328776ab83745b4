// A name that's been cut into its pieces. The writer joins tokens, and the reader finds them.
import ./field { Fields }
import ./pattern { Pattern, is_own_field, name_at }
import ./unseen { is_unseen }

pub data Token { step: Size, text: Text }

// Whether the tokens are one way through the pattern, from step `at` to its end.
pub spec fn follows(pattern: Pattern, at: Size, tokens: [Token]) -> Bool {
  decreases pattern.steps.size - at

  if at >= pattern.steps.size { return tokens.is_empty() }
  match pattern.steps[at] {
    :optional(end) => follows(pattern, at + 1, tokens) or follows(pattern, end, tokens)
    :piece(piece) => tokens.size > 0
      and tokens[0].step == at
      and piece.matcher().accepts(tokens[0].text)
      and follows(pattern, at + 1, tokens[1..])
  }
}

pub spec fn joined(tokens: [Token]) -> [Char] {
  tokens.flat_map(token => token.text.chars.remaining())
}

// Whether the token, if it's a field, has the value that `fields` gives it.
pub spec fn Token.agrees_with(self, pattern: Pattern, fields: Fields) -> Bool {
  opaque

  found = pattern.field_at(@step) else return true
  fields.get(found.name) is some(value) and found.value_of(@text) == value
}

pub spec fn agree_with(pattern: Pattern, tokens: [Token], fields: Fields) -> Bool {
  every token in tokens { token.agrees_with(pattern, fields) }
}

pub spec fn has_step(tokens: [Token], step: Int) -> Bool {
  any token in tokens { token.step == step }
}

// Whether the tokens have each of the fields that the pattern has a place for, from step `at` on.
pub spec fn include(pattern: Pattern, at: Size, tokens: [Token], fields: Fields) -> Bool {
  every step in at..pattern.steps.size {
    if name_at(pattern.steps, step) is some(name) and fields.has(name) { has_step(tokens, step) }
  }
}

pub spec fn are_in_order(tokens: [Token]) -> Bool {
  every later in 0..tokens.size {
    every at in 0..later { tokens[at].step < tokens[later].step }
  }
}

pub fn Token.before(take self, take rest: List<Token>) -> List<Token> {
  claim result.size > 0 and result[0] == old self and result[1..] == old rest
  claim joined(result) == (old @text).chars.remaining() + joined(old rest)

  rest.insert(0, self)
  rest
}

pub fn text_of(chars: [Char]) -> Text {
  claim result.chars.remaining() == chars

  Text.from_chars(chars)
}

pub fn name_of(tokens: [Token]) -> Text {
  claim result.chars.remaining() == joined(tokens)

  text_of(tokens.flat_map(token => token.text.char_list()))
}

pub fn fields_of(pattern: Pattern, tokens: [Token]) -> Fields {
  claim every given: Fields {
    if agree_with(pattern, tokens, given) { field.is_part_of(result, given) }
  }

  // No token's value is dropped or overwritten, and no field comes from anywhere else.
  claim if pattern.is_well_formed() and are_in_order(tokens) { agree_with(pattern, tokens, result) }
  claim every name, _ in result {
    any token in tokens { name_at(pattern.steps, token.step) == name }
  }

  var fields: Fields = Map()
  for at, token in tokens {
    invariant if pattern.is_well_formed() and are_in_order(tokens) {
      agree_with(pattern, tokens[..at], fields)
    }

    found = pattern.field_at(token.step) else continue
    fields[found.name] = found.value_of(token.text) else panic("a token matches its field")
  }

  fields
}

pub proof fn steps_rise(pattern: Pattern, at: Size, tokens: [Token]) {
  require follows(pattern, at, tokens)
  decreases pattern.steps.size - at
  claim are_in_order(tokens)
  claim every token in tokens { token.step >= at }

  if at < pattern.steps.size {
    match pattern.steps[at] {
      :optional(end) =>
        steps_rise(pattern, if follows(pattern, at + 1, tokens) { at + 1 } else { end }, tokens)
      :piece(_) => steps_rise(pattern, at + 1, tokens[1..])
    }
  }
}

pub proof fn own_field_is_there(pattern: Pattern, at: Size, tokens: [Token], own: Size) {
  require follows(pattern, at, tokens), at <= own, is_own_field(pattern.steps, at, own)
  decreases pattern.steps.size - at
  claim has_step(tokens, own)

  if at < own {
    match pattern.steps[at] {
      :optional(end) => {
        next = if follows(pattern, at + 1, tokens) { at + 1 } else { end }
        own_field_is_there(pattern, next, tokens, own)
      }
      :piece(_) => own_field_is_there(pattern, at + 1, tokens[1..], own)
    }
  }
}

pub proof fn unseen_is_in_text(
  pattern: Pattern,
  at: Size,
  tokens: [Token],
  fields: Fields,
  char: Char,
) {
  require follows(pattern, at, tokens), agree_with(pattern, tokens, fields)
  require is_unseen(char), joined(tokens).has(char)
  decreases pattern.steps.size - at
  claim pattern.is_in_text_value(char, fields)

  if at < pattern.steps.size {
    match pattern.steps[at] {
      :optional(end) => {
        next = if follows(pattern, at + 1, tokens) { at + 1 } else { end }
        unseen_is_in_text(pattern, next, tokens, fields, char)
      }
      :piece(_) => {
        prove joined(tokens) == tokens[0].text.chars.remaining() + joined(tokens[1..])
        prove tokens[0].agrees_with(pattern, fields)
        if joined(tokens[1..]).has(char) {
          unseen_is_in_text(pattern, at + 1, tokens[1..], fields, char)
        }
      }
    }
  }
}
