import json
import scan

// Text that could be taken for a note's own punctuation, or else any character.
type Fragment = comma | separator | next_field | quote | backslash | other(Char)

table spelled(fragment: Fragment) -> Text {
  :comma       => ","
  :separator   => ", "
  :next_field  => ", f1="
  :quote       => `"`
  :backslash   => `\`
  :other(char) => "{char}"
}

// Reads a note as a script would.
fn read_losses(note: Str) -> Fields {
  var input = scan.new(note), lost: Fields = Map()
  while input.eat(if lost.is_empty() { "loses " } else { ", " }) {
    name = input.eat_until('=')
    expect input.eat("=") and not lost.has(name)
    lost[name] = read_value(edit input)
  }

  expect input.is_at_end()
  lost
}

fn read_value(edit input: scan.Scanner) -> Text {
  start = input.offset()
  if not input.eat(`"`) { return input.eat_until(',') }
  while input.next() is some(char) and char != '"' {
    if char == '\\' { _ = input.next() }
  }

  json.decode<Text>(input.text_since(start))
}

test "a note reads back as just the fields that were lost" (values: List<List<Fragment>>) {
  var lost: Fields = Map()
  for at, fragments in values { lost["f{at}"] = fragments.map(spelled).join("") }
  expect read_losses(loss_note(lost)) == lost
}

test "an extension is what follows the last dot, and only the case of A to Z is ignored" {
  (old_name, new_name, is_changed) = each(
    ("a.mov", "a", true),
    ("a.mov", "a.mov.", true),
    ("a.mov", "a.mov ", true),
    (".mov", "mov", true),
    ("a.é", "a.É", true),
    ("a.mov", ".MOV", false),
    ("a.x.mov", "a.y.mov", false),
    ("a", "b.", false),
  )

  expect Row { action: :rename, old_name, new_name, note: "" }.changes_extension() == is_changed
}
