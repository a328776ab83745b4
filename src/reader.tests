import tasks
import ./field { Field }
import ./helpers { sample_pattern }
import ./matcher { CharRange, Length }

fn pieces(template: Str, name: Str) -> Text {
  split(sample_pattern(template), name).map(token => token.text).join("|")
}

test "fields of a fixed width need nothing between them" {
  expect pieces(`{camera}{reel}{take}é`, "A007123é") == "A|007|123|é"
}

test "a field's end may depend on what comes much later" {
  expect pieces(`{scene}{reel}`, "12345") == "12|345"
  expect pieces(`{title}_{reel}`, "harbour_at_night_001") == "harbour_at_night|_|001"
  expect pieces(`{shot}{camera}`, "CU") == "C|U"
  expect pieces(`{shot}{camera}`, "CUU") == "CU|U"
}

test "optional parts may begin alike" {
  template = `{reel}[_T{take}][_{shot}]_{camera}`
  expect pieces(template, "001_T") == "001|_|T"
  expect pieces(template, "001_C_T") == "001|_|C|_|T"
  expect pieces(template, "001_T02_C") == "001|_T|02|_|C"
}

test "a mismatch says how far the name fitted" {
  template = `{reel}[_T{take}].mov`
  expect pieces(template, "") fails Mismatch { rest: "", expected: [0] }
  expect pieces(template, "001.mxf") fails Mismatch { rest: ".mxf", expected: [2, 4] }
  expect pieces(template, "001_T002.mov") fails Mismatch { rest: "2.mov", expected: [4] }
  expect pieces(template, "001.move") fails Mismatch { rest: "e", expected: [5] }
}

test "a name that could be begun in very many ways is refused quickly" {
  kind: field.Kind = :text([CharRange { low: 'x', high: 'x' }], Length { least: 1, most: none })
  many = Pattern { steps: List.filled_by(30, at => :piece(:field(Field("f{at}", kind)))) }
  rest = tasks.isolated(limits: tasks.Limits { cpu: :total(5s) }, () => {
    _ = split(many, "x".repeat(60) + "?") catch mismatch { return mismatch.rest }
    ""
  })

  expect rest == "?"
}
