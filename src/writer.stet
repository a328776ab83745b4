// Follows a pattern to turn fields into tokens.
part proofs/writer

import ./field { Field, Fields }
import ./pattern { Pattern, Piece, is_own_field, name_at, required_fields }
import ./tokens { Token, agree_with, follows, include }

pub type Unwritable = missing(name: Text) | does_not_fit(name: Text, value: Text)

// Whether the tokens are a way through the pattern, from step `at` on, that says just these fields.
pub spec fn spell_out(pattern: Pattern, at: Size, path: [Token], fields: Fields) -> Bool {
  pattern.is_well_formed()
    and follows(pattern, at, path)
    and agree_with(pattern, path, fields)
    and include(pattern, at, path, fields)
}

// An optional part is written if all of its own fields are given. Fields that have no place in the
// name are left out, and it's for the caller to report them.
pub fn write(pattern: Pattern, fields: Fields, at: Size = 0) -> List<Token> {
  claim if succeeds { follows(pattern, at, result) }
  claim if succeeds { agree_with(pattern, result, fields) }

  // If there's a way to write the fields, it's the one that's taken.
  claim every path: List<Token> {
    if spell_out(pattern, at, path, fields) { succeeds and result == path }
  }

  if at >= pattern.steps.size { return [] }
  match pattern.steps[at] {
    :optional(end) => {
      is_given = required_fields(pattern.steps, at + 1, end).all(name => fields.has(name))

      // The lemma below is in terms of `gives_part`, which is what the line above works out.
      prove is_given == gives_part(pattern, at + 1, end, fields) or not pattern.is_well_formed()
      prove every path: List<Token> {
        if spell_out(pattern, at, path, fields) {
          spell_out(pattern, if is_given { at + 1 } else { end }, path, fields)
        }
      } by {
        part_is_there_if_given(pattern, at, end, path, fields)
      }

      write(pattern, fields, if is_given { at + 1 } else { end })
    }
    :piece(piece) => {
      prove every path: List<Token> {
        if spell_out(pattern, at, path, fields) {
          path.size > 0
            and path[0].agrees_with(pattern, fields)
            and spell_out(pattern, at + 1, path[1..], fields)
        }
      }

      token = Token { step: at, text: spell(piece, fields) }
      token.before(write(pattern, fields, at + 1))
    }
  }
}

fn spell(piece: Piece, fields: Fields) -> Text {
  claim if succeeds and piece is :field(wanted) {
    fields.get(wanted.name) is some(value) and wanted.value_of(result) == value
  }

  claim every text: Text {
    if piece.matcher().accepts(text)
        and (if piece is :field(wanted) {
          fields.get(wanted.name) is some(value) and wanted.value_of(text) == value
        }) {
      succeeds and result == text
    }
  }

  match piece {
    :fixed(fixed) => fixed.text
    :field(wanted) => {
      value = fields.get(wanted.name) else fail Unwritable.missing(wanted.name)
      wanted.spell(value) else fail Unwritable.does_not_fit(wanted.name, value)
    }
  }
}
