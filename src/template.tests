import ./matcher { Length }

// Compiles a template whose fields are a, b and c, and lists its steps.
fn listing(template: Str) -> Text {
  digit = Length { least: 1, most: 1 }
  names: List<Text> = ["a", "b", "c"]
  declared = Map.of(names, name => (copy name, Field(name, :number(digit))))
  steps = compile(template, declared).steps.map(step => match step {
    :piece(:fixed(fixed)) => "'{fixed.text}'"
    :piece(:field(found)) => found.name
    :optional(end) => "skip:{end}"
  })

  steps.join(" ")
}

fn refusal(template: Str) -> Text {
  listing(template) catch e { e.message }
}

test "each optional part knows where it ends" {
  expect listing(`{a}[_{b}][-{c}].mov`) == "a skip:4 '_' b skip:7 '-' c '.mov'"
  expect listing(`{a}[_{b}[.{c}]]`) == "a skip:7 '_' b skip:7 '.' c"
}

test "markup can be escaped" { expect listing(`\[é\] \#{a}\\\{\}`) == `'[é] #' a '\{}'` }

test "a malformed template is refused" {
  expect refusal(`{a`) == `a { has no }`
  expect refusal(`{a}}`) == `a } has no {`
  expect refusal(`{a}[{b}`) == "a [ has no ]"
  expect refusal(`{a}]`) == "a ] has no ["
  expect refusal(`{d}`) == `no field is called "d"`
  expect refusal(`{a}_{a}`) == "the name has a twice"
  expect refusal(`{a}/{b}`) == "a file's name can't contain /"
  expect refusal(each(`{a}\`, `{a}\n`)) == `a \ goes before one of { } [ ] # \`
  expect refusal(`{a} # reel`).starts_with("a comment needs its own line")
}

test "every part needs a field that says whether it's there" {
  expect refusal(each(`{a}[]`, `{a}[_x]`, `{a}[_[{b}]]`))
    == "an optional part needs a field of its own"
  expect refusal(each("", "clip", `[{a}]`)) == "a name needs a field that isn't optional"
}
