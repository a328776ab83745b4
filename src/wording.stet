// Says in a user's words why a name couldn't be read, looked up in a log or written.
import ./convention { NotAFileName }
import ./field { Field }
import ./matcher { CharRange, Length }
import ./pattern { Pattern }
import ./reader { Mismatch }
import ./shot_log { Discrepancy }
import ./writer { Unwritable }

pub fn mismatch(pattern: Pattern, problem: Mismatch) -> Text {
  expected = Set.of(problem.expected.map(step => expectation(pattern, step))).keys().join(" or ")
  place = if problem.rest.is_empty() { "the end" } else { "\"{problem.rest}\"" }
  "expected {expected} at {place}"
}

pub fn discrepancy(problem: Discrepancy) -> Text {
  match problem {
    :no_row => "it isn't in the log"
    :rows_differ(line, other_line) => "log lines {line} and {other_line} disagree"
    :contradicts(name, in_name, in_log) => "the name has {name}={field.as_list_item(in_name)}, "
      + "but the log has {name}={field.as_list_item(in_log)}"
  }
}

pub fn unwritable(pattern: Pattern, problem: Unwritable) -> Text {
  match problem {
    :missing(name) => "{name} is missing"
    :does_not_fit(name, value) => {
      wanted = pattern.field_called(name) else panic("the writer followed this pattern")
      "{name}={value} doesn't fit: it must be {allowed_values(wanted)}"
    }
  }
}

pub fn not_a_file_name(problem: NotAFileName) -> Text {
  "\"{problem.name}\" can't be a file's name"
}

pub fn no_place(pattern: Pattern, names: [Text]) -> Text {
  if names.first_where(name => pattern.field_called(name) is none) is some(unknown) {
    return "no field is called \"{unknown}\""
  }

  "{names.join(", ")} can't be written without the rest of an optional part"
}

fn expectation(pattern: Pattern, step: Size) -> Text {
  match pattern.steps.get(step) {
    none => "nothing more"
    some(:piece(:fixed(fixed))) => "\"{fixed.text}\""
    some(:piece(:field(wanted))) => "{wanted.name} ({allowed_spellings(wanted)})"
    some(:optional(_)) => panic("a mismatch lists the pieces of a part, and not the part")
  }
}

fn allowed_spellings(wanted: Field) -> Text {
  match wanted.kind {
    :text(allowed, length) => "{count(length, "character")} of {allowed.map(range).join(" ")}"
    :number(length) => count(length, "digit")
    :codes(rows) => one_of(rows.row_count(), at => rows.code_at(at))
  }
}

fn allowed_values(wanted: Field) -> Text {
  match wanted.kind {
    :text(_, _) => allowed_spellings(wanted)
    :number(length) => {
      limit = if length.most is some(most) { " up to {"9".repeat(most)}" } else { "" }
      "an unpadded number{limit}"
    }
    :codes(rows) => one_of(rows.row_count(), at => rows.meaning_at(at))
  }
}

const max_shown_choices = 10

// A plan may say this of every line, so it only looks at the choices that it shows.
fn one_of(total: Size, choice_at: fn(Size) -> Text) -> Text {
  shown = List.filled_by(min(total, max_shown_choices), at => field.as_list_item(choice_at(at)))
  rest = if total > shown.size { " and {total - shown.size} more" } else { "" }
  "one of {shown.join(", ")}{rest}"
}

fn count(length: Length, noun: Str) -> Text {
  most = length.most else return "{length.least} or more {noun}s"
  if most == length.least {
    most.with_noun(noun, "{noun}s")
  } else {
    "{length.least} to {most} {noun}s"
  }
}

fn range(chars: CharRange) -> Text {
  if chars.low != chars.high { return "{chars.low}-{chars.high}" }
  if chars.low == ' ' { "space" } else { "{chars.low}" }
}
