// A compiled naming pattern: the one list of steps that both the writer and the reader follow.
import ./field { Field, Fields }
import ./matcher { Matcher }
import ./unseen { has_no_unseen }

// Text that's the same in every name.
pub type Fixed { pub readonly text: Text, pub readonly matcher: Matcher }
  claim every other: Text { @matcher.accepts(other) == (other == @text) }
  claim has_no_unseen(@text)

pub fn Fixed.new(text: Str) -> Fixed {
  proved require has_no_unseen(text)
  claim result.text == text

  Fixed { text, matcher: Matcher.of_words([text]) }
}

pub type Piece = fixed(Fixed) | field(Field)

pub fn Piece.matcher(self) -> read Matcher {
  match self {
    :fixed(each) => each.matcher
    :field(each) => each.matcher
  }
}

// An optional part is the steps from its `optional` up to, but not including, `end`.
pub type Step = piece(Piece) | optional(end: Size)

pub data Pattern { steps: List<Step> }
  where every at, step in steps {
    if step is :optional(end) { at < end <= steps.size }
  }

// What a template must be like, if a set of fields is to have only one name.
pub spec fn Pattern.is_well_formed(self) -> Bool {
  has_distinct_fields(@steps) and is_nested(@steps) and every at, step in @steps {
    if step is :optional(end) { has_own_field(@steps, at + 1, end) }
  }
}

pub spec fn name_at(steps: [Step], at: Int) -> Text? {
  if steps.get(at) is some(:piece(:field(found))) { found.name } else { none }
}

pub spec fn has_distinct_fields(steps: [Step]) -> Bool {
  every later in 0..steps.size {
    every at in 0..later {
      name_at(steps, at) is none or name_at(steps, at) != name_at(steps, later)
    }
  }
}

// An optional part that begins inside another also ends inside it.
pub spec fn is_nested(steps: [Step]) -> Bool {
  every at, outer in steps {
    every later, inner in steps {
      if outer is :optional(end) and inner is :optional(inner_end) and at < later < end {
        inner_end <= end
      }
    }
  }
}

// Whether there's a field at `at`, which no optional part from `start` on can skip.
pub spec fn is_own_field(steps: [Step], start: Size, at: Int) -> Bool {
  name_at(steps, at) is not none and every before in start..at {
    if steps[before] is :optional(end) { end <= at }
  }
}

pub spec fn has_own_field(steps: [Step], start: Size, end: Size) -> Bool {
  any at in start..end { is_own_field(steps, start, at) }
}

// Whether the character is in the value that `fields` gives to one of the pattern's text fields.
pub spec fn Pattern.is_in_text_value(self, char: Char, fields: Fields) -> Bool {
  any step in @steps {
    step is :piece(:field(found))
      and found.kind is :text(_, _)
      and fields.get(found.name) is some(value)
      and value.chars.remaining().has(char)
  }
}

pub fn Pattern.field_at(self, at: Size) -> read Field? {
  if at < @steps.size and @steps[at] is :piece(:field(found)) { found } else { none }
}

pub fn Pattern.field_called(self, name: Str) -> read Field? {
  @field_at(try @steps.find_where(step => step is :piece(:field(found)) and found.name == name))
}

pub fn Pattern.field_names(self) -> List<Text> {
  @steps.filter_map(step => if step is :piece(:field(found)) { found.name } else { none })
}

// The fields that every name has.
pub fn Pattern.required_field_names(self) -> List<Text> { required_fields(@steps, 0, @steps.size) }

// The names of the fields in a run of steps, apart from those in its optional parts.
pub fn required_fields(steps: [Step], start: Size, end: Size) -> List<Text> {
  proved require end <= steps.size
  proved require every at in start..end {
    if steps[at] is :optional(after) { at < after }
  }

  claim every at in start..end {
    if is_own_field(steps, start, at) { name_at(steps, at) is some(name) and result.has(name) }
  }

  claim if is_nested(steps) {
    every name in result {
      any at in start..end {
        is_own_field(steps, start, at) and name_at(steps, at) == name
      }
    }
  }

  var names = List<Text>(), at = start
  while at < end {
    invariant start <= at

    invariant if is_nested(steps) {
      every done in start..min(at, end) {
        if steps[done] is :optional(after) { after <= at }
      }
    }

    if steps[at] is :piece(:field(found)) { names.push(found.name) }
    at = if steps[at] is :optional(after) { after } else { at + 1 }
  }

  names
}
