import ./helpers { sample_fields, sample_pattern }

test "a written name reads back" {
  dailies = Convention(sample_pattern(`{title}_{reel}[_T{take}][_{shot}].mov`))
  fields = sample_fields("title=at_sea reel=7 shot=close")
  expect dailies.write(fields) == "at_sea_007_CU.mov"
  expect dailies.read("at_sea_007_CU.mov") == fields
}

test "a field that wouldn't read back is refused" {
  slate = Convention(sample_pattern(`{reel}[_S{scene}T{take}]`))
  expect slate.write(sample_fields("reel=7 camera=A")) fails NoPlaceFor { names: ["camera"] }
  expect slate.write(sample_fields("reel=7 take=2")) fails NoPlaceFor { names: ["take"] }
}

test "an ambiguous pattern can't be a convention" {
  expect Convention(sample_pattern(`{scene}{take}`)) fails boundaries.Ambiguity { step: 0, .. }
}
