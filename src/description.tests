import tasks
import ./helpers { chars_with }

const everything = """
  # Every part of the syntax.
  name \{title\}_\{reel\}[_\{shot\}].mov

  field title text 2+ A-Z a-z é space -
  field reel\tnumber 2-3
  field shot codes
    W  = wide
    # This one has a space.
    CU = close up
  """

fn refusal(source: Str) -> Text {
  _ = compile(source) catch e { return "{e.line else 0}: {e.message}" }
  "accepted"
}

test "a description compiles, whichever editor saved it" {
  source = each(everything, "\u{feff}" + everything.replace("\n", "\r\n"))
  expect field.listed(compile(source).read("Café X-ray_07_CU.mov"))
    == "title=Café X-ray, reel=7, shot=close up"
}

test "an ambiguous description is refused, with a name that shows why" {
  fields = "field scene number 1+\nfield take number 1-2\n"
  expect refusal(fields + `name S{scene}{take}`)
    == `3: the end of scene can't be determined: `
      + `"S111" could be (scene=1, take=11) or (scene=11, take=1)`
  expect refusal(fields + "field unit text 1 A-Z\n" + `name {unit}[_{scene}][_{take}]`)
    == `4: it can't be determined whether the part with scene is there: `
      + `"A_1" could be (unit=A, scene=1) or (unit=A, take=1)`
}

test "a misplaced or repeated line is refused" {
  expect refusal("") == "0: there's no name line"
  expect refusal("name a\nname b") == "2: there's already a name line"
  expect refusal(each("reel", "name", "field"))
    == `1: expected "name TEMPLATE" or "field NAME KIND"`
  expect refusal(each("\n A = a", "name a\n A = a")) == "2: {misplaced_row}"
  expect refusal("field a number 1\nfield a number 2") == "2: there's already a field called a"
  expect refusal("field a number 1\nfield b number 1\nname \{a\}") == "2: b isn't in the name"
  expect refusal("\nname \{a\}") == `2: no field is called "a"`
  expect refusal("name \u{1b}") == "1: the line has a control character"
}

test "a malformed field is refused" {
  expect refusal("field a=b number 1").starts_with("1: a field's name is made of")
  for kind in ["", "date", "number", "number 1 2", "text 1", "codes A"] {
    expect refusal("field a {kind}").starts_with("1: a field's kind is")
  }

  for length in ["0", "256", "3-2", "-1", "1-", "+", "1-2+", "99999999999999999999"] {
    expect refusal("field a number {length}").starts_with("1: \"{length}\" isn't a length")
  }

  for chars in ["z-a", "abc", "a-"] {
    expect refusal("field a text 1 {chars}").starts_with("1: \"{chars}\" isn't one character")
  }

  for chars in ["/", "!-~", "a-é"] {
    expect refusal("field a text 1 {chars}").starts_with("1: \"{chars}\" would let a name contain")
  }
}

test "a malformed code table is refused" {
  head = "field a codes\n  W = wide\n  "
  expect refusal("field a codes") == "1: a code table needs indented rows below it"
  expect refusal(head + each("CU", "CU =", "= close")) == `3: expected "CODE = MEANING"`
  expect refusal(head + "W = whip") == "3: the table already has this code"
  expect refusal(head + "WS = wide") == "3: the table already has this meaning"
  expect refusal(head + "C/U = close") == "3: a file's name can't contain /"
  expect refusal(head + "CU = close # up") == "3: a comment needs its own line"
}

test "a field has the lengths that it states" (least: Width, other: Width?, is_number: Bool) {
  most = other.map(width => max(width, least))
  length = if most is some(width) { "{least}-{width}" } else { "{least}+" }
  kind = if is_number { "number {length}" } else { "text {length} 7" }
  naming = compile("name \{a\}\nfield a {kind}")
  for size in [least - 1, least, most else 999, (most else 999) + 1] {
    name = "7".repeat(size)
    if least <= size <= (most else size) {
      expect naming.read(name).get("a") == name
    } else {
      expect naming.read(name) fails _
    }
  }
}

// A plan would print a control character as U+FFFD, and so show a name that isn't the clip's.
test "no part of a description lets a name contain / or a control character" {
  char = each('/', '\0', '\r', '\u{1b}', '\u{7f}', '\u{85}', '\u{2028}', '\u{202e}')
  source = each(
    "name x{char}x\{a\}\nfield a number 1",
    "name \{a\}\nfield a codes\n  x{char}x = y",
    "name \{a\}\nfield a text 1 {char}-{char}",
    "name \{a\}\nfield a text 1 !-\u{3000}",
  )

  expect refusal(source).contains("contain /") or refusal(source).contains("control character")
}

fn unseen_chars() -> List<Char> { chars_with("Default_Ignorable_Code_Point") + ['\u{a0}'] }

test "fixed text or a code with an unseen character is refused, with its line and number" {
  (source, line) = each(
    ("name ?\{a\}\nfield a number 1", 1),
    ("field a number 1\nname \{a\}.mov?", 2),
    ("name \{a\}[\\#?_\{b\}]\nfield a number 1\nfield b number 1", 1),
    ("name \{a\}\nfield a codes\n  ?W = wide", 3),
    ("name \{a\}\nfield a codes\n  W = wide\n  CU ?= close", 4),
  )

  for char in unseen_chars() {
    refused = refusal(source.replace("?", "{char}"))
    expect refused.starts_with("{line}: ")
    expect refused.ends_with("(U+{Int(char).hex(4).upper_ascii()})")
  }
}

test "a comment, a meaning or a text field may have an unseen character" {
  for char in unseen_chars().filter(each => not each.is_unsafe_to_print()) {
    naming = compile("#{char}\nname \{a\}\{b\}\nfield a text 1 {char}\nfield b codes\n  W = {char}")
    expect field.listed(naming.read("{char}W")) == "a={char}, b={char}"
  }
}

test "a damaged description never causes a panic or a hang" (position: u16, replacement: Char?) {
  var chars = everything.char_list()
  at = Int(position) % chars.size
  if replacement is some(char) { chars[at] = char } else { chars.truncate(at) }
  source = Text.from_chars(chars)
  _ = tasks.isolated(limits: tasks.Limits { cpu: :total(5s) }, () => refusal(source))
}
