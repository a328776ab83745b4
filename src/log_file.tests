import ./description
import ./helpers { chars_with, sample_pattern }

fn sample_log(contents: [u8]) -> ShotLog {
  parse(contents, sample_pattern(`{camera}{reel}[T{take}]`), sample_pattern(`{scene}{shot}{title}`))
}

fn listed_rows(log: ShotLog) -> List<Text> {
  log.rows.map(row => "{row.line}: {field.listed(row.fields)}")
}

test "a column is a key, holds values or is ignored" {
  log = sample_log("\u{feff}\"TAKE\",Notes, Reel ,,scene,notes,\r\n1,a,2,b,3,c,d\r\n")
  expect log.key_names == ["reel"]
  expect log.value_names == ["take", "scene"]
  expect log.missing_keys == ["camera"] and log.ignored_headings == ["Notes", "notes"]
  expect listed_rows(log) == ["2: take=1, reel=2, scene=3"]
}

test "a heading loses every space and invisible character at its ends, and none inside" {
  for char in chars_with("White_Space") + chars_with("Default_Ignorable_Code_Point") {
    log = sample_log("reel,\"{char} {char}Camera{char}\",\"ta{char}ke\"")
    expect log.key_names == ["reel", "camera"] and log.value_names.is_empty()
  }
}

test "empty rows are skipped, and the others have the line on which they begin" {
  log = sample_log("\n,\nreel,scene,notes\n1,,\"a\r\nb\"\n , \n\"\",,,,\n,2,\n,,c")
  expect listed_rows(log) == ["4: reel=1", "8: scene=2", "9: "]
}

test "a cell loses just the plain spaces at its ends" {
  log = sample_log("reel,title\n 1 ,\" a, \"\"b\"\" \"\n2,\ta b\u{a0}")
  expect log.rows.map(row => copy row.fields["title"]) == [`a, "b"`, "\ta b\u{a0}"]
}

test "only a number's digits lose their padding" {
  log = sample_log("reel,scene,title,shot\n0070,000,01,02\n012A,0-1,,")
  expect listed_rows(log) == ["2: reel=70, scene=0, title=01, shot=02", "3: reel=012A, scene=0-1"]
}

test "if both conventions have a field, the old one says whether it's a number" {
  source = description.compile(`name {a}[_{b}]` + "\nfield a number 2\nfield b text 2 0-9")
  target = description.compile(`name {a}_{b}` + "\nfield a text 1+ 0-9\nfield b number 2")
  expect listed_rows(parse("a,b\n01,02", source.pattern, target.pattern)) == ["2: a=1, b=02"]
}

test "a log that can't be used is refused, with the bad row's line" {
  (contents, line, message) = each(
    ("take,scene\n1,2", 1, "there's no key: expected a column for camera or reel"),
    ("\nreel,Scene,scene ", 2, "there are two columns for scene"),
    ("reel,scene,\n1,2,\n\n3,4", 4, "expected 3 cells, but got 2"),
    ("reel,scene,notes\nreel,scene", 2, "expected 3 cells, but got 2"),
    ("\nreel,scene\n\nscene,reel", 4, "these headings differ from those on line 2"),
    ("reel\n\"1\n\",", 2, "expected 1 cell, but got 2"),
    ("reel,notes\n\"1\n\",\"a\n2,b", 2, "a quote isn't closed"),
    ("reel,notes\n1, \"a\"", 2, "an unquoted cell contains a quote"),
    ("reel\r1", 1, "a CR isn't followed by an LF"),
  )

  expect sample_log(contents) fails BadLog { line, message }
}

test "a log that's empty or isn't UTF-8 is refused" {
  expect sample_log(each("", "\u{feff},\r\n")) fails BadLog {
    line: none,
    message: "there are no headings",
  }

  expect sample_log(concat(["reel,notes\n1,é\n2,", [0xe9]])) fails BadLog {
    line: 3,
    message: "the line isn't UTF-8",
  }
}

// A key, a field of each convention that holds values, and two headings that name no field.
table Heading | text: Str             | field: Str {
  reel        | "Reel"                | "reel"
  take_number | "TAKE"                | "take"
  scene       | "scene"               | "scene"
  padded      | "\u{feff}Scene\u{a0}" | "scene"
  notes       | "Notes"               | ""
  blank       | ""                    | ""
}

// A log of one row, whose cells say which field they were typed under.
fn labeled_log(headings: [Heading]) -> Text {
  headings.map(heading => heading.text).join(",")
    + "\n"
    + headings.map(heading => "a {heading.field}").join(",")
    + "\n"
}

test "each value of joined logs is read under its own heading, or else they're refused" {
  first: List<Heading> =
    each([:reel, :scene, :take_number], [:notes, :reel, :scene], [:reel, :notes, :blank])
  second = [each(Heading.all), each(Heading.all), each(Heading.all)]
  joined = labeled_log(first) + labeled_log(first) + labeled_log(second)
  fields = second.map(heading => heading.field)
  if Set.of(fields.filter(name => name != "").map(name => copy name)).size < 2 {
    lines: List<Size> = if second.all(heading => heading == :blank) { [4, 6] } else { [5, 6] }
    expect sample_log(joined).rows.last_items(2).map(row => row.line) == lines
  } else if fields == first.map(heading => heading.field) {
    rows = sample_log(joined).rows
    expect rows.map(row => row.line) == [2, 4, 6]
    expect rows.all(row => row.fields.all((name, value) => value == "a {name}"))
  } else {
    expect sample_log(joined) fails BadLog { line: 5, .. }
  }
}
