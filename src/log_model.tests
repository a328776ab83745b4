// A model of planning with a log, for one pair of conventions. It has few values, so that clips and
// rows often meet, and it looks through every row for every clip.
import ./model { Outcome }

pub const source = """
  name \{camera\}\{clip\}[T\{take\}][_\{unit\}]
  field camera text 1 A B
  field clip number 2
  field take number 1
  field unit text 1-2 0-9
  """

pub const target = """
  name S\{scene\}[T\{take\}][_\{shot\}\{camera\}]
  field scene number 1
  field take text 1+ 0-9 x
  field shot codes
    W = wide
    H = wide, held
  field camera text 1 A B
  """

type Choice = Int where 0 <= it < 5

// Each column's choice of cells as they're saved, and the values that those stand for.
table Column  | heading: Str | cells: Str                  | values: Str {
  camera      | "Camera"     | `A|" A"|A |B|`              | "A|A|A|B|"
  clip        | "clip"       | "1|001|2|02|"               | "1|1|2|2|"
  take_number | "TAKE"       | "|1|01|2|0x"                | "|1|1|2|0x"
  unit        | "unit"       | `| |""|1|01`                | "|||1|01"
  scene       | "scene"      | "1|02|00|010|"              | "1|2|0|10|"
  shot        | "Shot"       | `||wide|"wide, held"|W`     | "||wide|wide, held|W"
  notes       | ""           | "|ok|\"a\nb\"|\"a,\"\"\"|1" | "|ok|a\nb|a,\"|1"
}

fn Column.field(self) -> Str {
  if self == :take_number { "take" } else { @name }
}

fn Column.is_key(self) -> Bool { self is :camera | :clip }

// A heading that names no field, and how a warning shows it.
table mistaken_heading(column: Column) -> (Str, Str) {
  :camera      => ("Cam", "Cam")
  :clip        => ("cl\u{200b}ip", "cl\u{200b}ip")
  :take_number => ("Take, circled", `"Take, circled"`)
  :unit        => (`"unit"`, `"\"unit\""`)
  :scene       => ("scenes", "scenes")
  :shot        => ("Shot\tsize", "Shot\u{fffd}size")
  :notes       => ("Sound notes", "Sound notes")
}

// What may be at a heading's ends, and make no difference.
table Margin     | text: Str {
  nothing        | ""
  space          | " "
  no_break_space | "\u{a0}"
  invisible      | "\u{feff}"
  mixed          | "\u{200b} \t\u{200f}\u{3000}"
}

fn as_cell(text: Str) -> Text {
  if text.has(',') or text.has('"') or text.has('\t') {
    `"` + text.replace(`"`, `""`) + `"`
  } else {
    text
  }
}

fn chosen(choices: Str, choice: Choice) -> Text { choices.split('|').list()[choice] }

pub data Entry { choices: [Choice; 7], follows_gap: Bool }

fn Entry.value(self, column: Column) -> Text { chosen(column.values, @choices[Int(column)]) }

pub data Sheet {
  ranks: [u8; 7],
  dropped: List<Column>,
  mistaken: List<Column>,
  margins: [Margin; 2],
  entries: List<Entry>,
  is_crlf: Bool,
} where dropped.size <= 2, mistaken.size <= 2, entries.size <= 6

fn Sheet.columns(self) -> List<Column> {
  Column.all.filter(column => not @dropped.has(column)).sorted_by(column => @ranks[Int(column)])
}

// The columns whose headings name fields.
fn Sheet.named_columns(self) -> List<Column> {
  @columns().filter(column => column != :notes and not @mistaken.has(column))
}

fn Sheet.heading(self, column: Column) -> Text {
  words = if @mistaken.has(column) { mistaken_heading(column).0 } else { column.heading }
  as_cell("{@margins[0].text}{words}{@margins[1].text}")
}

// The headings, the first `count` rows, and any gap that's before the next.
fn Sheet.saved_up_to(self, count: Size) -> Text {
  var text = @columns().map(column => @heading(column)).join(",") + "\n"
  for at, entry in @entries {
    if entry.follows_gap { text += "\n, ,\n" }
    if at == count { break }
    text += @columns().map(column => chosen(column.cells, entry.choices[Int(column)])).join(",")
    text += "\n"
  }

  if @is_crlf { text.replace("\n", "\r\n") } else { text }
}

pub fn Sheet.saved(self) -> Text { @saved_up_to(@entries.size) }

fn Sheet.line_of(self, row: Size) -> Int { @saved_up_to(row).count("\n") + 1 }

// The exit code, if there's to be no plan.
pub fn Sheet.refusal(self) -> u8? {
  if not @named_columns().any(column => column.is_key()) { return 2 }
  if @named_columns().has(:scene) { none } else { 1 }
}

// What standard error has before the totals.
pub fn Sheet.warning(self) -> Text {
  missing = Column.all.filter(column => column.is_key() and not @named_columns().has(column))
  ignored = @columns().filter(column => @mistaken.has(column))
  if missing.is_empty() or ignored.is_empty() { return "" }
  "the log has no column for {missing.map(column => column.name).join(", ")}; "
    + "ignoring {ignored.map(column => mistaken_heading(column).1).join(", ")}\n"
}

pub data Footage { choices: [Choice; 4] }

// Empty if the name doesn't have that field.
fn Footage.value(self, column: Column) -> Text {
  match column {
    :camera => chosen("A|A|A|B|?", @choices[0])
    :clip => chosen("1|2|1|2|3", @choices[1])
    :take_number => chosen("|1||2|", @choices[2])
    :unit => chosen("|1||01|", @choices[3])
    :scene | :shot | :notes => ""
  }
}

fn Footage.is_readable(self) -> Bool { @value(:camera) != "?" }

pub fn Footage.name(self) -> Text {
  "{@value(:camera)}0{@value(:clip)}{marked("T", @value(:take_number))}{marked("_", @value(:unit))}"
}

fn marked(mark: Str, value: Str) -> Text {
  if value == "" { "" } else { mark + value }
}

fn Sheet.is_for(self, entry: Entry, clip: Footage) -> Bool {
  clip.is_readable()
    and @named_columns()
      .all(column => not column.is_key() or entry.value(column) == clip.value(column))
}

pub fn Sheet.unmatched(self, clips: [Footage]) -> Int {
  @entries.count(entry => {
    @columns().any(column => entry.value(column) != "")
      and not clips.any(clip => @is_for(entry, clip))
  })
}

pub fn Sheet.outcome_alone(self, clip: Footage) -> Outcome {
  if not clip.is_readable() { return :unreadable }
  first = @entries.find_where(entry => @is_for(entry, clip))
    else return :discrepancy("it isn't in the log")
  row = @entries[first]
  for at, entry in @entries {
    if @is_for(entry, clip)
        and @named_columns().any(column => entry.value(column) != row.value(column)) {
      return :discrepancy("log lines {@line_of(first)} and {@line_of(at)} disagree")
    }
  }

  var values = Map.of(Column.all, column => (column, clip.value(column)))
  for column in @named_columns().filter(each => row.value(each) != "") {
    if values[column] != "" and values[column] != row.value(column) {
      name = column.field()
      return :discrepancy(
        "the name has {name}={values[column]}, but the log has {name}={row.value(column)}"
      )
    }

    values[column] = row.value(column)
  }

  renamed(clip, values)
}

fn renamed(clip: Footage, values: Map<Column, Text>) -> Outcome {
  if values[:scene] == "" { return :unwritable(:missing("scene")) }
  if values[:scene] == "10" { return :unwritable(:does_not_fit("scene", "10")) }
  if values[:shot] == "W" { return :unwritable(:does_not_fit("shot", "W")) }

  var name = "S{values[:scene]}{marked("T", values[:take_number])}"
  var used: List<Column> = [:scene, :take_number]
  if values[:shot] != "" {
    name += "_{if values[:shot] == "wide" { "W" } else { "H" }}{values[:camera]}"
    used.extend([:shot, :camera])
  }

  lost = Column.all.filter(column => clip.value(column) != "" and not used.has(column))
  gained = used.filter(column => clip.value(column) != values[column])
  :named(
    name,
    Map.of(lost, column => (copy column.field(), clip.value(column))),
    gained.map(column => "{column.field()}={values[column].replace("wide, held", `"wide, held"`)}"),
  )
}
