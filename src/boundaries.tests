import ./helpers { sample_pattern }

fn two_readings(template: Str) -> Text? {
  found = try find_ambiguity(sample_pattern(template))
  "step {found.step}: {pieces(found.first)} or {pieces(found.second)}"
}

fn pieces(reading: [Token]) -> Text { reading.map(token => token.text).join("|") }

test "a field that could end in two places is found" {
  expect two_readings(`S{scene}{take}`) == "step 1: S|1|110 or S|11|10"
  expect two_readings(`{title}_{note}`) == "step 0: a|_|_a or a_|_|a"
  expect two_readings(`{shot}[{camera}]`) == "step 0: C|U or CU"
}

test "optional parts that could pass for each other are found" {
  expect two_readings(`{camera}[_{scene}][_{take}]`) == "step 1: A|_|10 or A|_|10"
}

test "a pattern is accepted if anything in the name settles each end" {
  template = each(
    `{camera}{reel}{take}`,
    `{scene}{reel}`,
    `{title}_{reel}`,
    `{title}-{note}`,
    `{shot}{camera}`,
    `{camera}[_{scene}]_{take}`,
    `{camera}[_{scene}[_{take}]]`,
    `{reel}[_T{take}][_{shot}]_{camera}`,
  )

  expect two_readings(template) is none
}
