// One field of a name, and how its values are spelled.
//
// A value is what a field says, whichever convention spells it: "7" for 007, and "close up" for CU.
// Numbers stay as text, so they can be any length.
part proofs/field

import json
import ./code_table { CodeTable }
import ./matcher { CharRange, Length, Matcher, is_number, is_text }

// The values of a clip's fields, by the fields' names.
pub type Fields = Map<Text, Text>

pub fn listed(fields: Fields) -> Text {
  claim result
    == fields.entry_list().map(each => "{each.key}={as_list_item(each.value)}".bytes).join(", ")

  fields.map((name, value) => "{name}={as_list_item(value)}").join(", ")
}

// Quotes a value if a list with commas wouldn't otherwise show where it ends.
pub fn as_list_item(value: Str) -> Text {
  if value.has(',') or value.has('"') { json.quote(value) } else { value }
}

// Whether each field of `part` is in `whole`, with the same value.
pub spec fn is_part_of(part: Fields, whole: Fields) -> Bool {
  every name, value in part { whole.get(name) == value }
}

// Whether no field has different values in the two.
pub spec fn are_compatible(one: Fields, other: Fields) -> Bool {
  every name, value in other {
    if one.has(name) { one.get(name) == value }
  }
}

// Whether `rest` is just those of the fields that `other` doesn't have.
pub spec fn is_difference(rest: Fields, fields: Fields, other: Fields) -> Bool {
  is_part_of(rest, fields) and every name, _ in fields { rest.has(name) != other.has(name) }
}

pub type Kind = text(allowed: List<CharRange>, length: Length) | number(Length) | codes(CodeTable)

pub spec fn Kind.has_spelling(self, text: Str) -> Bool {
  match self {
    :text(allowed, length) => is_text(text.chars.remaining(), allowed, length)
    :number(length) => is_number(text.chars.remaining(), length)
    :codes(rows) => rows.meaning_of(text) is not none
  }
}

pub type Field { pub readonly name: Text, pub readonly kind: Kind, pub readonly matcher: Matcher }
  // A field matches the spellings that its kind describes, and no others.
  claim every text: Text { @matcher.accepts(text) == @kind.has_spelling(text) }

pub fn Field.new(name: Str, take kind: Kind) -> Field {
  claim result.name == name and identical(result.kind, old kind)

  spellings = match kind {
    :text(allowed, length) => Matcher.of_text(allowed, length)
    :number(length) => Matcher.of_number(length)
    :codes(rows) => Matcher.of_words(rows.codes())
  }

  Field { name, kind, matcher: spellings }
}

// Returns none if the field can't hold the value.
pub fn Field.spell(self, value: Str) -> Text? {
  claim if result is some(spelling) { @matcher.accepts(spelling) }
  claim if result is some(spelling) { @value_of(spelling) == value }

  // A value has only one spelling, and is never refused if it has one.
  claim every spelling: Text {
    if @matcher.accepts(spelling) and @value_of(spelling) == value { result == spelling }
  }

  prove every spelling: Text {
    if @kind is :number(length) and @matcher.accepts(spelling) {
      unpad(spelling).bytes.pad_start(length.least, '0') == spelling
    }
  } by {
    if @kind is :number(length) { padding_comes_back(spelling, length) }
  }

  text: Text = match @kind {
    :text(_, _) => value
    :number(length) => try pad(value, length.least)
    :codes(rows) => try rows.code_for(value)
  }

  if @matcher.matches(text) { text } else { none }
}

pub fn Field.value_of(self, spelling: Str) -> Text? {
  claim if @matcher.accepts(spelling) { result is not none }

  // The value is what the spelling says, and is never made up.
  claim if @matcher.accepts(spelling) and result is some(value) {
    match @kind {
      :text(_, _) => value == spelling
      :number(_) => is_unpadded(value, spelling)
      :codes(rows) => rows.meaning_of(spelling) == value
    }
  }

  match @kind {
    :text(_, _) => spelling
    :number(_) => unpad(spelling)
    :codes(rows) => rows.meaning_of(spelling)
  }
}

// A log's cell holds a value and not a spelling, except that a number may be padded.
pub fn Field.value_in_cell(self, cell: Str) -> Text {
  require not cell.is_empty()
  claim result == cell or (@kind is :number(_) and is_unpadded(result, cell))

  if @kind is :number(_) and cell.bytes.all(byte => byte.is_digit()) { unpad(cell) } else { cell }
}

// Whether the number is the spelling without its padding, as 7 is for 007, and 0 is for 000.
spec fn is_unpadded(number: Str, spelling: Str) -> Bool {
  zeros = spelling.size - number.size
  zeros >= 0
    and spelling.bytes[zeros..] == number.bytes
    and (every at in 0..zeros { spelling[at] == '0' })
    and (number == "0" or (number.size > 0 and number[0] != '0'))
}

// Refuses a value such as "07", which would read back as "7".
fn pad(number: Str, width: Int) -> Text? {
  claim if result is some(padded) { unpad(padded) == number }

  padded = number.pad_start(width, '0')
  if unpad(padded) == number { padded } else { none }
}

fn unpad(padded: Str) -> Str {
  digits = padded.trim_start_chars("0")
  if digits.is_empty() { "0" } else { digits }
}
