// A compiled naming pattern: the one list of steps that both the writer and the reader follow.
import ./field { Field }
import ./matcher { Matcher }

// Text that's the same in every name.
pub type Fixed { pub readonly text: Text, pub readonly matcher: Matcher }
  claim every other: Text { @matcher.accepts(other) == (other == @text) }

pub fn Fixed.new(text: Str) -> Fixed { Fixed { text, matcher: Matcher.of_words([text]) } }

pub type Piece = fixed(Fixed) | field(Field)

pub fn Piece.matcher(self) -> read Matcher {
  match self {
    :fixed(each) => each.matcher
    :field(each) => each.matcher
  }
}

// An optional part is the steps from its `optional` up to, but not including, `end`.
pub type Step = piece(Piece) | optional(end: Size)

pub data Pattern { steps: List<Step> }
  where every at, step in steps {
    if step is :optional(end) { at < end <= steps.size }
  }

pub fn Pattern.field_at(self, at: Size) -> read Field? {
  if at < @steps.size and @steps[at] is :piece(:field(found)) { found } else { none }
}

pub fn Pattern.field_called(self, name: Str) -> read Field? {
  @field_at(try @steps.find_where(step => step is :piece(:field(found)) and found.name == name))
}

pub fn Pattern.field_names(self) -> List<Text> {
  @steps.filter_map(step => if step is :piece(:field(found)) { found.name } else { none })
}

// The names of the fields in a run of steps, apart from those in its optional parts.
pub fn required_fields(steps: [Step], start: Size, end: Size) -> List<Text> {
  var names = List<Text>(), at = start
  while at < end {
    if steps[at] is :piece(:field(found)) { names.push(found.name) }
    at = if steps[at] is :optional(after) { after } else { at + 1 }
  }

  names
}
