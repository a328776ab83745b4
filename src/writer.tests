import ./helpers { sample_fields, sample_pattern }

fn name_from(template: Str, fields: Str) -> Text {
  tokens.name_of(write(sample_pattern(template), sample_fields(fields)))
}

test "fields are spelled in the pattern's order" {
  expect name_from(`{camera}{reel}_{shot}.mov`, "shot=close reel=7 camera=A") == "A007_CU.mov"
}

test "an optional part needs all of its own fields, and the part around it" {
  template = `{reel}[_S{scene}T{take}[_{shot}]].mov`
  expect name_from(template, "reel=1") == "001.mov"
  expect name_from(template, "reel=1 scene=4 shot=close") == "001.mov"
  expect name_from(template, "reel=1 scene=4 take=2") == "001_S4T02.mov"
  expect name_from(template, "reel=1 scene=4 take=2 shot=close") == "001_S4T02_CU.mov"
}

test "a required field is never made up" {
  expect name_from(`{camera}{reel}`, "camera=A") fails Unwritable.missing("reel")
}

test "a value that doesn't fit is refused, even in an optional part" {
  expect name_from(
    each(`{camera}{reel}`, `{camera}[{reel}]`),
    "camera=A reel=1000",
  ) fails Unwritable.does_not_fit("reel", "1000")
}
