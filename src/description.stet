// Compiles the text of a description into a convention. README.md gives the syntax.
import ./boundaries { Ambiguity }
import ./code_table { CodeTable }
import ./convention { Convention }
import ./field { Field, Kind }
import ./matcher { CharRange, Length, Width, max_width }
import ./pattern { Pattern, required_fields }
import ./template
import ./tokens { fields_of, name_of }
import ./unseen { first_unseen, is_unseen }

pub data Refusal { line: Int?, message: Text }

data Line { number: Int, text: Text }

// A line that begins with a keyword, and the indented rows below it.
data Entry { head: Line, rows: List<Line> = [] }

fn Line.refusal(self, message: Str) -> Refusal { Refusal { line: @number, message } }

pub fn compile(source: Str) -> Convention {
  var declared = Map<Text, Field>(), declarations = Map<Text, Line>()
  var name_line: Line? = none
  for entry in split_entries(source) {
    head = entry.head
    words = head.text.words().list()
    if entry.rows.first() is some(row) and words is not ["field", _, "codes"] {
      fail row.refusal(misplaced_row)
    }

    match words {
      ["name", _, ..] => {
        if name_line is not none { fail head.refusal("there's already a name line") }
        name_line = head
      }
      ["field", name, ..] => {
        if not is_field_name(name) {
          fail head.refusal("a field's name is made of lower-case letters, digits and _")
        }

        if declared.has(name) { fail head.refusal("there's already a field called {name}") }
        declared[name] = Field(name, parse_kind(entry, words[2..]))
        declarations[name] = head
      }
      else => fail head.refusal(`expected "name TEMPLATE" or "field NAME KIND"`)
    }
  }

  line = name_line else fail Refusal { line: none, message: "there's no name line" }
  compiled = template.compile(line.text.trim_prefix("name").trim(), declared) catch e {
    fail line.refusal(e.message)
  }

  used = Set.of(compiled.field_names())
  for name, declaration in declarations {
    if not used.has(name) { fail declaration.refusal("{name} isn't in the name") }
  }

  Convention(compiled) catch ambiguity { fail line.refusal(explain(compiled, ambiguity)) }
}

const misplaced_row = "only the rows of a code table are indented"

fn split_entries(source: Str) -> List<Entry> {
  var entries = List<Entry>()
  for index, text in source.lines() {
    line = Line { number: index + 1, text: text.trim().replace("\t", " ") }
    if line.text.is_empty() or line.text.starts_with("#") { continue }
    if line.text.chars.first_where(char => char.is_unsafe_to_print()) is some(control) {
      // A direction mark is invisible too.
      number = if is_unseen(control) { " ({unseen.code_point(control)})" } else { "" }
      fail line.refusal("the line has a control character{number}")
    }

    if text[0].is_space() {
      edit above = entries.last() else fail line.refusal(misplaced_row)
      above.rows.push(line)
    } else {
      entries.push(Entry { head: line })
    }
  }

  entries
}

fn is_field_name(name: Str) -> Bool { name.chars.all(char => char is 'a'..='z' | '0'..='9' | '_') }

fn parse_kind(entry: Entry, words: [Str]) -> Kind {
  head = entry.head
  match words {
    ["number", length] => :number(parse_length(head, length))
    ["text", length, _, ..] =>
      :text(words[2..].map(word => parse_range(head, word)), parse_length(head, length))
    ["codes"] => :codes(parse_codes(entry))
    else =>
      fail head.refusal(`a field's kind is "number LENGTH", "text LENGTH CHARACTERS" or "codes"`)
  }
}

fn parse_length(line: Line, word: Str) -> Length {
  length_of(word)
    else fail line.refusal("\"{word}\" isn't a length from 1 to {max_width}, such as 3, 2-4 or 2+")
}

fn length_of(word: Str) -> Length? {
  if word.strip_suffix("+") is some(digits) {
    return Length { least: try width_of(digits), most: none }
  }

  (low, high) = word.cut('-')
  least = try width_of(low)
  most = try width_of(high else low)
  if least <= most { Length { least, most } } else { none }
}

fn width_of(digits: Str) -> Width? { Width.of(try digits.parse_digits(10)) }

fn parse_range(line: Line, word: Str) -> CharRange {
  if word == "space" { return CharRange { low: ' ', high: ' ' } }
  range = match word.char_list() {
    [only] => CharRange { low: only, high: only }
    [low, '-', high] if low <= high => CharRange { low, high }
    else => fail line.refusal("\"{word}\" isn't one character, a range such as A-Z, or \"space\"")
  }

  for code in u32(range.low)..=u32(range.high) {
    if Char.of(code) is some(char) and (char == '/' or char.is_unsafe_to_print()) {
      fail line.refusal("\"{word}\" would let a name contain / or a control character")
    }
  }

  range
}

fn parse_codes(entry: Entry) -> CodeTable {
  if entry.rows.is_empty() {
    fail entry.head.refusal("a code table needs indented rows below it")
  }

  var codes = CodeTable.new()
  for row in entry.rows {
    if row.text.has('#') { fail row.refusal("a comment needs its own line") }
    (before, after) = row.text.cut('=')
    code = before.trim()
    meaning = (after else "").trim()
    if code.is_empty() or meaning.is_empty() { fail row.refusal(`expected "CODE = MEANING"`) }
    if code.has('/') { fail row.refusal("a file's name can't contain /") }
    if first_unseen(code) is some(char) {
      fail row.refusal("a code can't contain {unseen.described(char)}")
    }

    codes.add(code, meaning) catch repeated {
      fail row.refusal("the table already has this {repeated.name}")
    }
  }

  codes
}

fn explain(compiled: Pattern, ambiguity: Ambiguity) -> Text {
  doubt = match compiled.steps[ambiguity.step] {
    :piece(:field(found)) => "the end of {found.name} can't be determined"
    :piece(:fixed(_)) => panic("fixed text has only one end")
    :optional(end) => {
      names = required_fields(compiled.steps, ambiguity.step + 1, end)
      "it can't be determined whether the part with {names.join(", ")} is there"
    }
  }

  first = field.listed(fields_of(compiled, ambiguity.first))
  second = field.listed(fields_of(compiled, ambiguity.second))
  "{doubt}: \"{name_of(ambiguity.first)}\" could be ({first}) or ({second})"
}
