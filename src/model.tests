// Compares the program with a model, on generated conventions that are small enough to list every
// name of. The model reads and writes names by looking them up in that list.
import ./convention { Convention }
import ./converter { Converter }
import ./description
import ./plan

// These share their characters, so that many conventions are ambiguous and many names clash.
table Separator | text: Str {
  nothing       | ""
  dash          | "-"
  one           | "1"
}

table Kind | declaration: Str {
  digit    | "number 1"
  padded   | "number 2"
  growing  | "number 1-2"
  letter   | "text 1 a A"
  word     | "text 1-2 a 1 -"
  coded    | "codes\n  a = 1\n  a1 = a\n  B = 11"
}

// Each value, and its spelling.
fn Kind.spellings(self) -> List<(Text, Text)> {
  match self {
    :digit => List.filled_by(10, n => ("{n}", "{n}"))
    :padded => List.filled_by(100, n => ("{n}", n.zero_pad(2)))
    :growing => List.filled_by(100, n => ("{n}", "{n}"))
    :letter => [("a", "a"), ("A", "A")]
    :word => "a 1 - aa a1 a- 1a 11 1- -a -1 --".words().map(word => ("{word}", "{word}"))
    :coded => [("1", "a"), ("a", "a1"), ("11", "B")]
  }
}

// `optional_with_rest` puts all the later parts inside this one's brackets.
type Presence = required | optional | optional_with_rest

data Part { separator: Separator, kind: Kind, presence: Presence }

// The fields are called f0, f1 and f2.
data Design { parts: List<Part> }
  where 1 <= parts.size <= 3, parts.count(each => each.kind is :padded | :growing) <= 1

fn Design.has_required_field(self) -> Bool {
  @parts.first_where(each => each.presence != :optional)?.presence == :required
}

fn Design.compile(self) -> Convention? {
  var template = "", closing = "", declarations = ""
  for at, each in @parts {
    text = "{each.separator.text}\{f{at}\}"
    template += match each.presence {
      :required => text
      :optional => "[{text}]"
      :optional_with_rest => "[{text}"
    }

    if each.presence == :optional_with_rest { closing += "]" }
    declarations += "\nfield f{at} {each.kind.declaration}"
  }

  description.compile("name {template}{closing}{declarations}") catch _ { return none }
}

data Clip { name: Text = "", fields: Map<Text, Text> = Map() }

fn Design.clips(self, at: Size = 0) -> List<Clip> {
  current = @parts.get(at) else return [Clip {}]
  endings = @clips(at + 1)
  var clips: List<Clip> = match current.presence {
    :required => []
    :optional => copy endings
    :optional_with_rest => [Clip {}]
  }

  for (value, spelling) in current.kind.spellings() {
    for ending in endings {
      var clip = Clip { ..ending, name: "{current.separator.text}{spelling}{ending.name}" }
      clip.fields["f{at}"] = value
      clips.push(clip)
    }
  }

  clips
}

test "a convention is refused just when two sets of fields share a name" (design: Design) {
  clips = design.clips()
  are_distinct = Set.of(clips.map(clip => copy clip.name)).size == clips.size
  expect (design.compile() is not none) == (are_distinct and design.has_required_field())
}

test "a convention writes and reads all of its names, and no others" (
  design: Design,
  picks: [u16; 8],
) {
  naming = design.compile() else return
  clips = design.clips()
  for clip in clips {
    expect naming.write(clip.fields) == clip.name
    expect naming.read(clip.name) == clip.fields
  }

  valid = Set.of(clips.map(clip => copy clip.name))
  for pick in picks {
    for name in near_misses(clips[pick % clips.size].name) {
      if not valid.has(name) { expect naming.read(name) fails _ }
    }
  }
}

// The name with one character added, changed or removed.
fn near_misses(name: Str) -> List<Text> {
  var names = List<Text>()
  for at in 0..=name.size {
    for text in ["", "0", "1", "a", "-"] {
      names.push("{name[..at]}{text}{name[at..]}")
      if at < name.size { names.push("{name[..at]}{text}{name[at + 1..]}") }
    }
  }

  names
}

// Whether the clip has each field that's directly inside the brackets that open at `start`.
fn Design.fills_brackets(self, clip: Clip, start: Size) -> Bool {
  for at in start + 1..@parts.size {
    if @parts[at].presence == :optional_with_rest { break }
    if @parts[at].presence == :required and not clip.fields.has("f{at}") { return false }
  }

  clip.fields.has("f{start}")
}

// The clip under this design, if each field that it has a place for fits and none is missing.
fn Design.adopt(self, clip: Clip) -> Clip? {
  var adopted = Clip {}
  for at, each in @parts {
    if each.presence == :optional_with_rest and not @fills_brackets(clip, at) { break }
    if each.presence == :optional and not clip.fields.has("f{at}") { continue }
    value = try clip.fields.get("f{at}")
    (_, spelling) = try each.kind.spellings().first_where(((known, _)) => known == value)
    adopted.name += "{each.separator.text}{spelling}"
    adopted.fields["f{at}"] = value
  }

  adopted
}

test "a plan renames every clip that can be, and no other" (
  from: Design,
  to: Design,
  picks: List<u16>,
) {
  source = from.compile() else return
  target = to.compile() else return
  known = from.clips()
  clips = picks.map(pick => known[pick % known.size])
  adopted = clips.map(clip => to.adopt(clip))
  connection = Converter(source, target) catch _ {
    expect adopted.all(clip => clip is none)
    return
  }

  for at, decision in plan.decide(connection, clips.map(clip => copy clip.name)) {
    wanted = adopted[at] else {
      expect decision is :hold(:unwritable(_))
      continue
    }

    var has_rival = false
    for other, clip in clips {
      names = [clip.name, adopted[other]?.name else clip.name]
      if other != at and names.any(name => name.equals_no_case_ascii(wanted.name)) {
        has_rival = true
      }
    }

    if has_rival {
      expect decision is :hold(:clash(_, _))
    } else {
      left_out = clips[at].fields.filter((name, _) => not wanted.fields.has(name))
      expect decision == :rename(convention.Written { name: wanted.name, left_out })
    }
  }
}
