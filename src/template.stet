// Compiles a template, such as `{reel}_T{take}[_v{version}].mov`, into a pattern's steps.
part proofs/template

import scan
import ./field { Field }
import ./pattern {
  Fixed, Pattern, Step, has_distinct_fields, has_own_field, is_nested, name_at, required_fields,
}
import ./unseen { first_unseen, has_no_unseen }

pub data BadTemplate { message: Text }

const markup = ascii_set(`{}[]#\`)

pub fn compile(template: Str, declared: Map<Text, Field>) -> Pattern {
  proved require every name, each in declared { each.name == name }
  claim if succeeds { result.is_well_formed() }

  var input = scan.new(template), steps = List<Step>()
  var open_parts = List<Size>(), used = Set<Text>()
  while not input.is_at_end() {
    invariant has_distinct_fields(steps)
    invariant every at in 0..steps.size {
      if name_at(steps, at) is some(seen) { used.has(seen) }
    }

    invariant is_partly_closed(steps, open_parts)

    if input.eat(`{`) {
      name = input.eat_until('}')
      if not input.eat("}") { fail BadTemplate { message: `a { has no }` } }
      found = declared.get(name) else fail BadTemplate { message: "no field is called \"{name}\"" }
      if not used.add(name) { fail BadTemplate { message: "the name has {name} twice" } }
      steps.push(:piece(:field(found)))
    } else if input.eat("[") {
      open_parts.push(steps.size)
      steps.push(:optional(end: 0))  // `close_part` sets the end.
    } else if input.eat("]") {
      close_part(edit steps, edit open_parts)
    } else {
      steps.push(:piece(:fixed(Fixed(read_fixed_text(edit input)))))
    }
  }

  if not open_parts.is_empty() { fail BadTemplate { message: "a [ has no ]" } }
  compiled = Pattern { steps }
  if compiled.required_field_names().is_empty() {
    fail BadTemplate { message: "a name needs a field that isn't optional" }
  }

  compiled
}

fn close_part(edit steps: List<Step>, edit open_parts: List<Size>) {
  proved require is_partly_closed(steps, open_parts)
  claim if succeeds { is_partly_closed(steps, open_parts) }
  claim steps.size == old steps.size
  claim every at in 0..steps.size { name_at(steps, at) == name_at(old steps, at) }

  start = open_parts.pop() else fail BadTemplate { message: "a ] has no [" }

  // With no field, nothing would tell the writer whether to write the part.
  if required_fields(steps, start + 1, steps.size).is_empty() {
    fail BadTemplate { message: "an optional part needs a field of its own" }
  }

  steps[start] = :optional(end: steps.size)
}

fn read_fixed_text(edit input: scan.Scanner) -> Text {
  claim if succeeds { has_no_unseen(result) }

  var text: Text = input.eat_until_one_of(markup)
  while input.eat(`\`) {
    if not (input.peek_byte() is some(byte) and markup.has(byte)) {
      fail BadTemplate { message: `a \ goes before one of { } [ ] # \` }
    }

    text.push_char(input.next() else panic("a byte was just seen"))
    text.add(input.eat_until_one_of(markup))
  }

  if input.eat("}") { fail BadTemplate { message: `a } has no {` } }
  if input.eat("#") {
    fail BadTemplate { message: `a comment needs its own line, and a # in a name is written \#` }
  }

  if text.has('/') {
    fail BadTemplate { message: "a file's name can't contain /" }
  }

  if first_unseen(text) is some(char) {
    fail BadTemplate { message: "fixed text can't contain {unseen.described(char)}" }
  }

  text
}
