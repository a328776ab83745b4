// A name that's been cut into its pieces. The writer joins tokens, and the reader finds them.
import ./field { Fields }
import ./pattern { Pattern }

pub data Token { step: Size, text: Text }

// Whether the tokens are one way through the pattern, from step `at` to its end.
pub spec fn follows(pattern: Pattern, at: Size, tokens: [Token]) -> Bool {
  decreases pattern.steps.size - at

  if at >= pattern.steps.size { return tokens.is_empty() }
  match pattern.steps[at] {
    :optional(end) => follows(pattern, at + 1, tokens) or follows(pattern, end, tokens)
    :piece(piece) => tokens.size > 0
      and tokens[0].step == at
      and piece.matcher().accepts(tokens[0].text)
      and follows(pattern, at + 1, tokens[1..])
  }
}

pub spec fn joined(tokens: [Token]) -> [Char] {
  tokens.flat_map(token => token.text.chars.remaining())
}

// Whether the token, if it's a field, has the value that `fields` gives it.
pub spec fn Token.agrees_with(self, pattern: Pattern, fields: Fields) -> Bool {
  opaque

  found = pattern.field_at(@step) else return true
  fields.get(found.name) is some(value) and found.value_of(@text) == value
}

pub spec fn agree_with(pattern: Pattern, tokens: [Token], fields: Fields) -> Bool {
  every token in tokens { token.agrees_with(pattern, fields) }
}

pub fn Token.before(take self, take rest: List<Token>) -> List<Token> {
  claim result.size > 0 and result[0] == old self and result[1..] == old rest
  claim joined(result) == (old @text).chars.remaining() + joined(old rest)

  rest.insert(0, self)
  rest
}

pub fn text_of(chars: [Char]) -> Text {
  claim result.chars.remaining() == chars

  Text.from_chars(chars)
}

pub fn name_of(tokens: [Token]) -> Text {
  claim result.chars.remaining() == joined(tokens)

  text_of(tokens.flat_map(token => token.text.char_list()))
}

pub fn fields_of(pattern: Pattern, tokens: [Token]) -> Fields {
  claim every given: Fields {
    if agree_with(pattern, tokens, given) { field.is_part_of(result, given) }
  }

  var fields: Fields = Map()
  for token in tokens {
    found = pattern.field_at(token.step) else continue
    fields[found.name] = found.value_of(token.text) else panic("a token matches its field")
  }

  fields
}
