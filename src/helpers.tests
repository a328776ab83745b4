// Short ways to write patterns and fields in tests.
import unicode
import ./code_table { CodeTable }
import ./field { Field, Fields }
import ./matcher { CharRange, Length }
import ./pattern { Pattern }
import ./template

// Compiles a template, which may use any of the fields below.
pub fn sample_pattern(text: Str) -> Pattern {
  var shots = CodeTable.new()
  shots.add("C", "crane")
  shots.add("CU", "close")
  capitals = [CharRange { low: 'A', high: 'Z' }]
  words = [CharRange { low: 'a', high: 'z' }, CharRange { low: '_', high: '_' }]
  declared = [
    Field("camera", :text(capitals, Length { least: 1, most: 1 })),
    Field("title", :text(words, Length { least: 1, most: none })),
    Field("note", :text(words, Length { least: 1, most: none })),
    Field("reel", :number(Length { least: 3, most: 3 })),
    Field("scene", :number(Length { least: 1, most: none })),
    Field("take", :number(Length { least: 2, most: none })),
    Field("shot", :codes(shots)),
  ]

  template.compile(text, Map.of(declared, each => (copy each.name, copy each)))
}

// Takes words such as "reel=7 take=2".
pub fn sample_fields(text: Str) -> Fields {
  var fields: Fields = Map()
  for word in text.words() {
    (name, some(value)) = word.cut('=') else panic("expected name=value")
    fields[name] = value
  }

  fields
}

// Each character that has a Unicode property, such as "White_Space".
pub fn chars_with(property: Str) -> List<Char> {
  ranges = unicode.property_ranges(property) else panic("no property is called {property}")
  var chars = List<Char>()
  for range in ranges.chunks(2) {
    for code in range[0]..=range[1] { chars.push(Char.of(u32(code)) else panic("not a character")) }
  }

  chars
}
