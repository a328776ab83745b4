// The short codes that names use, such as CU, and what they mean, such as "close up".
import ./unseen { has_no_unseen }

pub type CodeTable {
  meaning_by_code: Map<Text, Text> = Map(),
  code_by_meaning: Map<Text, Text> = Map(),
}
  // A meaning's code stands for that meaning.
  claim every meaning, code in @code_by_meaning { @meaning_by_code.get(code) == meaning }
  // No meaning has a second code.
  claim every code, meaning in @meaning_by_code { @code_by_meaning.get(meaning) == code }
  claim every code, _ in @meaning_by_code { has_no_unseen(code) }

// What a new row has in common with an earlier one.
pub type Repeated = code | meaning

pub fn CodeTable.new() -> CodeTable { CodeTable {} }

pub fn CodeTable.add(edit self, code: Str, meaning: Str) {
  proved require has_no_unseen(code)
  claim if succeeds { @meaning_of(code) == meaning }
  claim every other: Text {
    other == code or @meaning_of(other) == (old self).meaning_of(other)
  }

  if @meaning_by_code.has(code) { fail Repeated.code }
  if @code_by_meaning.has(meaning) { fail Repeated.meaning }
  @meaning_by_code[code] = meaning
  @code_by_meaning[meaning] = code
}

pub fn CodeTable.codes(self) -> List<Text> { @meaning_by_code.keys() }

pub fn CodeTable.row_count(self) -> Size { @meaning_by_code.size }

pub fn CodeTable.code_at(self, row: Size) -> Text { @meaning_by_code.key_at(row) }

pub fn CodeTable.meaning_at(self, row: Size) -> Text { @meaning_by_code.value_at(row) }

pub fn CodeTable.meaning_of(self, code: Str) -> Text? { @meaning_by_code.get(code) }

pub fn CodeTable.code_for(self, meaning: Str) -> Text? {
  claim if result is some(code) { @meaning_of(code) == meaning }

  @code_by_meaning.get(meaning)
}

test "each code has one meaning, and each meaning one code" {
  var shots = CodeTable.new()
  shots.add("W", "wide")
  expect shots.add("W", "whip pan") fails :code
  expect shots.add("WS", "wide") fails :meaning
  expect shots.codes() == ["W"]
}
