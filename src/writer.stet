// Follows a pattern to turn fields into tokens.
import ./field { Field, Fields }
import ./pattern { Pattern, Piece, required_fields }
import ./tokens { Token, agree_with, follows }

pub type Unwritable = missing(name: Text) | does_not_fit(name: Text, value: Text)

// An optional part is written if all of its own fields are given. Fields that have no place in the
// name are left out, and it's for the caller to report them.
pub fn write(pattern: Pattern, fields: Fields, at: Size = 0) -> List<Token> {
  claim if succeeds { follows(pattern, at, result) }
  claim if succeeds { agree_with(pattern, result, fields) }

  if at >= pattern.steps.size { return [] }
  match pattern.steps[at] {
    :optional(end) => {
      is_given = required_fields(pattern.steps, at + 1, end).all(name => fields.has(name))
      write(pattern, fields, if is_given { at + 1 } else { end })
    }
    :piece(piece) => {
      token = Token { step: at, text: spell(piece, fields) }
      token.before(write(pattern, fields, at + 1))
    }
  }
}

fn spell(piece: Piece, fields: Fields) -> Text {
  claim if succeeds and piece is :field(wanted) {
    fields.get(wanted.name) is some(value) and wanted.value_of(result) == value
  }

  match piece {
    :fixed(fixed) => fixed.text
    :field(wanted) => {
      value = fields.get(wanted.name) else fail Unwritable.missing(wanted.name)
      wanted.spell(value) else fail Unwritable.does_not_fit(wanted.name, value)
    }
  }
}
