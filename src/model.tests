// Compares the program with a model, on small generated conventions. The model writes a name by
// spelling each field in turn, and reads one by trying every way to cut it.
import ./convention { Convention }
import ./converter { Converted, Converter }
import ./description
import ./plan
import ./writer { Unwritable }

// These share their characters, so that many conventions are ambiguous and many names clash.
pub table FixedText | text: Str {
  nothing           | ""
  dash              | "-"
  dot               | "."
  one               | "1"
  accent            | "é"
}

pub table Kind | declaration: Str {
  digit        | "number 1"
  padded       | "number 2"
  growing      | "number 1-2"
  wide         | "number 2-4"
  open_number  | "number 1+"
  open_padded  | "number 2+"
  letter       | "text 1 a A"
  word         | "text 1-2 a 1 -"
  open_word    | "text 2+ a 1 -"
  accented     | "text 1+ e è-é É \u{301} 🎬 space"
  coded        | "codes\n  a = 1\n  a1 = a\n  B = 11"
  foreign      | "codes\n  é = 1\n  é1 = é\n  夜 = a"
}

// Returns none if a field of this kind can't hold the value.
fn Kind.spell(self, value: Str) -> Text? {
  match self {
    :digit => as_number(value, 1, 1)
    :padded => as_number(value, 2, 2)
    :growing => as_number(value, 1, 2)
    :wide => as_number(value, 2, 4)
    :open_number => as_number(value, 1, none)
    :open_padded => as_number(value, 2, none)
    :letter => as_text(value, "aA", 1, 1)
    :word => as_text(value, "a1-", 1, 2)
    :open_word => as_text(value, "a1-", 2, none)
    :accented => as_text(value, "eèéÉ\u{301}🎬 ", 1, none)
    :coded => Map.of_pairs([("1", "a"), ("a", "a1"), ("11", "B")]).get(value)
    :foreign => Map.of_pairs([("1", "é"), ("é", "é1"), ("a", "夜")]).get(value)
  }
}

fn as_number(value: Str, least: Int, most: Int?) -> Text? {
  if value.is_empty() or (value != "0" and value.starts_with("0")) { return none }
  as_text("0".repeat(least - value.size) + value, "0123456789", least, most)
}

fn as_text(value: Str, allowed: Str, least: Int, most: Int?) -> Text? {
  count = value.char_count()
  is_allowed = value.chars.all(char => allowed.contains("{char}"))
  if is_allowed and least <= count <= (most else count) { value } else { none }
}

// The values to try. That's all of them, if there are no more than a hundred.
fn Kind.values(self) -> List<Text> {
  match self {
    :digit => List.filled_by(10, n => "{n}")
    :padded | :growing => List.filled_by(100, n => "{n}")
    :wide => split_list("0,1,10,11,100,101,111,1000,1111,9999")
    :open_number | :open_padded => split_list("0,1,10,11,101,111,1111,11111,12345678901234567890")
    :letter => split_list("a,A")
    :word => split_list("a,1,-,aa,a1,a-,1a,11,1-,-a,-1,--")
    :open_word => split_list("aa,a1,1a,11,--,aaa,111,1-1,-11,a-a-a")
    :accented => split_list("é,É,e\u{301},é , é,e,è,éé,é é,🎬")
    :coded => split_list("1,a,11")
    :foreign => split_list("1,é,a")
  }
}

fn split_list(list: Str) -> List<Text> { list.split(',').map(item => copy item) }

// Each value that's spelled this way.
fn Kind.values_spelled(self, spelling: Str) -> List<Text> {
  candidates: List<Text> = match self {
    :coded | :foreign => @values()
    else => List.filled_by(spelling.size, zeros => spelling.trim_prefix("0".repeat(zeros)))
  }

  Set.of(candidates.filter(value => @spell(value) == spelling)).keys()
}

// `optional_with_rest` puts all the later parts inside this one's brackets.
pub type Presence = required | optional | optional_with_rest

pub data Part { before: FixedText, kind: Kind, after: FixedText, presence: Presence }

fn Part.spell(self, value: Str) -> Text? { "{@before.text}{try @kind.spell(value)}{@after.text}" }

// The fields are called f0, f1 and f2. The ending is outside all the brackets.
pub data Design { parts: List<Part>, ending: FixedText }
  where 1 <= parts.size <= 3, parts.count(each => each.kind is :padded | :growing) <= 1

fn Design.has_required_field(self) -> Bool {
  @parts.first_where(each => each.presence != :optional)?.presence == :required
}

pub fn Design.source(self) -> Text {
  var template = "", closing = "", declarations = ""
  for at, each in @parts {
    text = "{each.before.text}\{f{at}\}{each.after.text}"
    template += match each.presence {
      :required => text
      :optional => "[{text}]"
      :optional_with_rest => "[{text}"
    }

    if each.presence == :optional_with_rest { closing += "]" }
    declarations += "\nfield f{at} {each.kind.declaration}"
  }

  "name {template}{closing}{@ending.text}{declarations}"
}

pub fn Design.compile(self) -> Convention? {
  description.compile(@source()) catch _ { return none }
}

pub data Clip { name: Text, fields: Map<Text, Text> = Map() }

// Each name that the kinds' values make, from part `at` on.
fn Design.clips(self, at: Size = 0) -> List<Clip> {
  current = @parts.get(at) else return [Clip { name: @ending.text }]
  endings = @clips(at + 1)
  var clips: List<Clip> = match current.presence {
    :required => []
    :optional => copy endings
    :optional_with_rest => [Clip { name: @ending.text }]
  }

  for value in current.kind.values() {
    spelling = current.spell(value) else panic("a kind holds its own values")
    for ending in endings {
      var clip = Clip { ..ending, name: "{spelling}{ending.name}" }
      clip.fields["f{at}"] = value
      clips.push(clip)
    }
  }

  clips
}

// Each set of fields that the text could stand for, from part `at` on.
fn Design.readings(self, text: Str, at: Size = 0) -> List<Map<Text, Text>> {
  if_ended: List<Map<Text, Text>> = if text == @ending.text { [Map()] } else { [] }
  current = @parts.get(at) else return if_ended
  var readings: List<Map<Text, Text>> = match current.presence {
    :required => []
    :optional => @readings(text, at + 1)
    :optional_with_rest => if_ended
  }

  for (first, rest) in cuts(text) {
    spelling =
      first.strip_prefix(current.before.text)?.strip_suffix(current.after.text) else continue
    for value in current.kind.values_spelled(spelling) {
      for later in @readings(rest, at + 1) {
        var fields = later
        fields["f{at}"] = value
        readings.push(fields)
      }
    }
  }

  readings
}

// Each way to cut the text in two.
fn cuts(text: Str) -> List<(Text, Text)> {
  chars = text.char_list()
  List.filled_by(chars.size + 1, at => (Text.from_chars(chars[..at]), Text.from_chars(chars[at..])))
}

// An open length has too many names to list, so a refusal is judged by the name that it shows.
test "a convention is refused just when two sets of fields share a name" (design: Design) {
  _ = description.compile(design.source()) catch refusal {
    if design.has_required_field() {
      shown = refusal.message.split('"').get(1) else panic("no name is shown: {refusal.message}")
      expect design.readings(shown).size > 1
    }

    return
  }

  clips = design.clips()
  expect design.has_required_field()
  expect Set.of(clips.map(clip => copy clip.name)).size == clips.size
}

test "a convention writes and reads all of its names, and no others" (
  design: Design,
  picks: [u16; 8],
) {
  naming = design.compile() else return
  clips = design.clips()
  for clip in clips {
    expect naming.write(clip.fields) == clip.name
    expect naming.read(clip.name) == clip.fields
  }

  for pick in picks {
    for name in near_misses(clips[pick % clips.size].name) {
      readings = design.readings(name)
      if readings.is_empty() {
        expect naming.read(name) fails _
      } else {
        expect readings == [naming.read(name)]
        expect naming.write(readings[0]) == name
      }
    }
  }
}

// The name with one character added, changed or removed.
fn near_misses(name: Str) -> List<Text> {
  var names = List<Text>()
  for (first, rest) in cuts(name) {
    for text in ["", "0", "1", "a", "-", "é"] {
      names.push("{first}{text}{rest}")
      if rest.chars.first() is some(char) { names.push("{first}{text}{rest[char.utf8_size()..]}") }
    }
  }

  names
}

// Whether the clip has each field that's directly inside the brackets that open at `start`.
fn Design.fills_brackets(self, clip: Clip, start: Size) -> Bool {
  for at in start + 1..@parts.size {
    if @parts[at].presence == :optional_with_rest { break }
    if @parts[at].presence == :required and not clip.fields.has("f{at}") { return false }
  }

  clip.fields.has("f{start}")
}

// The clip under this design. Fails if a field that it has a place for is missing or doesn't fit.
fn Design.adopt(self, clip: Clip) -> Clip {
  var adopted = Clip { name: "" }
  for at, each in @parts {
    if each.presence == :optional_with_rest and not @fills_brackets(clip, at) { break }
    if each.presence == :optional and not clip.fields.has("f{at}") { continue }
    value = clip.fields.get("f{at}") else fail Unwritable.missing("f{at}")
    adopted.name += each.spell(value) else fail Unwritable.does_not_fit("f{at}", value)
    adopted.fields["f{at}"] = value
  }

  adopted.name += @ending.text
  adopted
}

// What a drive makes of a name, for the characters that the tests draw.
fn on_drive(name: Str) -> Text {
  var chars = name.replace("\u{200b}", "").char_list()
  while chars.last() is some('.' | ' ' | '\u{a0}') { _ = chars.pop() }
  while chars.first() is some(' ' | '\u{a0}') { _ = chars.remove(0) }
  Text.from_chars(chars).lower_ascii().replace("É", "é").replace("e\u{301}", "é")
}

// Two of these are equal if the names' extensions differ only in the case of A to Z.
pub fn extension(name: Str) -> Text {
  parts = name.split('.').list()
  if parts.size == 1 { "" } else { parts[parts.size - 1].lower_ascii() }
}

pub type Outcome =
  | named(new_name: Text, lost: Map<Text, Text>, gains: List<Text>)
  | unreadable
  | discrepancy(note: Text)
  | unwritable(Unwritable)
  | not_a_file_name(Text)
  | clash(new_name: Text, rivals: List<Size>)
  | too_long(byte_count: Size)
  | unprintable_folder
  | onto_folder(new_name: Text)
  | folder

fn outcome_alone(from: Design, to: Design, name: Str) -> Outcome {
  [fields] = from.readings(name) else return :unreadable
  adopted = to.adopt(Clip { name, fields }) catch problem { return :unwritable(problem) }
  :named(adopted.name, fields.filter((key, _) => not adopted.fields.has(key)), [])
}

pub fn outcomes(from: Design, to: Design, names: [Text]) -> List<Outcome> {
  judge_names(names, names.map(name => outcome_alone(from, to, name)))
}

// Given what the two conventions make of each name, holds those whose new name clashes with another
// clip's or is too long. It takes bare names, since their folders make no difference to that.
pub fn judge_names(names: [Text], alone: [Outcome]) -> List<Outcome> {
  List.filled_by(names.size, at => {
    :named(wanted, _, _) = alone[at] else return alone[at]
    var rivals = List<Size>()
    for other, name in names {
      has_it = on_drive(name) == on_drive(wanted)
      wants_it = alone[other] is :named(also, _, _) and on_drive(also) == on_drive(wanted)
      if other != at and (has_it or wants_it) { rivals.push(other) }
    }

    if not rivals.is_empty() { return :clash(wanted, rivals) }
    if wanted == names[at] or wanted.size <= 255 { alone[at] } else { :too_long(wanted.size) }
  })
}

pub fn folder_and_name(line: Str) -> (Text, Text) {
  parts = line.split('/').list()
  (parts[..parts.size - 1].map(part => "{part}/").join(""), copy parts[parts.size - 1])
}

// Where following the folder leads, from a working folder that's too deep for a test to climb out
// of. A drive's top is that deep too.
fn destination(folder: Str) -> List<Text> {
  var place = List<Text>.filled(9, if folder.starts_with("/") { "top" } else { "working" })
  for part in folder.split('/') {
    if part == ".." {
      _ = place.pop()
    } else if part is not ("" | ".") {
      place.push(on_drive(part))
    }
  }

  place
}

// Whether following some line leads to this path, at any point before the line's last part.
pub fn is_passed_through(lines: [Text], path: Str) -> Bool {
  lines.any(line => {
    parts = line.split('/').list()
    stops = List.filled_by(parts.size - 1, at => destination(parts[..=at].join("/") + "/"))
    stops.has(destination(path))
  })
}

// Judges the lines' names, and then holds the clips that a folder gets in the way of.
pub fn judge_lines(lines: [Text], alone: [Outcome]) -> List<Outcome> {
  clips = lines.map(line => folder_and_name(line))
  by_name = judge_names(clips.map(clip => copy clip.1), alone)
  List.filled_by(lines.size, at => {
    :named(wanted, _, _) = by_name[at] else return by_name[at]
    (own_folder, name) = clips[at]
    if own_folder.has('\t') { return :unprintable_folder }
    if wanted == name { return by_name[at] }
    if is_passed_through(lines, "{own_folder}{wanted}") { return :onto_folder(wanted) }
    if is_passed_through(lines, lines[at]) { :folder } else { by_name[at] }
  })
}

// What a list may have: clips under either design, and ones whose names were mistyped.
pub type Pick = old_clip(u16) | new_clip(u16) | mistyped(clip: u16, slip: u16)

pub fn picked_names(from: Design, to: Design, picks: [Pick]) -> List<Text> {
  old_clips = from.clips()
  new_clips = to.clips()
  names = picks.map(pick => match pick {
    :old_clip(at) => copy old_clips[at % old_clips.size].name
    :new_clip(at) => copy new_clips[at % new_clips.size].name
    :mistyped(at, slip) => {
      slips = near_misses(old_clips[at % old_clips.size].name)
      copy slips[slip % slips.size]
    }
  })

  names.filter(name => not name.is_empty())
}

test "a plan renames every clip that can be, and no other" (
  from: Design,
  to: Design,
  picks: List<Pick>,
) {
  source = from.compile() else return
  target = to.compile() else return
  names = picked_names(from, to, picks)
  expected = outcomes(from, to, names)
  connection = Converter(source, target) catch _ {
    expect expected.all(outcome => outcome is :unreadable | :unwritable(_))
    return
  }

  for at, decision in plan.decide(connection, names) {
    match expected[at] {
      :named(name, lost, _) => {
        new = Converted { name, lost, gained: Map() }
        expect decision == if name == names[at] { :keep(new) } else { :rename(new) }
      }
      :unreadable => expect decision is :hold(:unreadable(_))
      :unwritable(problem) => expect decision == :hold(:unwritable(problem))
      :discrepancy(_) => panic("there's no log")
      :unprintable_folder | :onto_folder(_) | :folder => panic("there are no folders")
      :not_a_file_name(_) | :too_long(_) => panic("no design's name is all dots, or long")
      :clash(new_name, rivals) =>
        expect rivals.any(rival => decision == :hold(:clash(new_name, rival)))
    }
  }
}
