test "a number is padded, and reads back without its padding" {
  reel = Field("reel", :number(Length { least: 3, most: 3 }))
  for (value, spelling) in [("0", "000"), ("7", "007"), ("70", "070"), ("999", "999")] {
    expect reel.spell(value) == spelling
    expect reel.value_of(spelling) == value
  }

  expect reel.spell(each("", "1000", "07", "00", "-7", "+7", "7a", " 7")) is none
}

test "a number with no greatest length may be too large for an Int" {
  frame = Field("frame", :number(Length { least: 2, most: none }))
  expect frame.spell("9".repeat(40)) == "9".repeat(40)
}

test "text is spelled as it is, and is never cut or padded" {
  letters = [CharRange { low: 'A', high: 'Z' }]
  show = Field("show", :text(letters, Length { least: 2, most: 3 }))
  expect show.spell("HL") == "HL"
  expect show.spell(each("", "H", "HARB", "hl")) is none
}

test "a code stands for its meaning" {
  var shots = CodeTable.new()
  shots.add("CU", "close up")
  shot = Field("shot", :codes(shots))
  expect shot.spell("close up") == "CU"
  expect shot.value_of("CU") == "close up"
  expect shot.spell(each("CU", "wide", "")) is none
}
