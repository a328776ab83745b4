// Checking a convention, and writing and reading one name by it.
import server/scenarios { CommandResult, run_command }
import ../main { failure, run_plan, with_tool }
import ./samples { bare_title, like_12_03_mxf, like_s12t03_mxf, nested }

test "a convention is checked, and writes and reads a name" with scenarios {
  with_tool(() => {
    expect run_command("check editorial")
      == CommandResult { stdout: "ok: every name has one reading of scene, take, camera, shot\n" }
    expect run_command("write camera scene=12 camera=A reel=7 'shot=close up'")
      == CommandResult { stdout: "A007_S12_CU.mov\n" }
    expect run_command("read camera A007_S12_CU.mov")
      == CommandResult { stdout: "camera=A\nreel=7\nscene=12\nshot=close up\n" }
  })
}

test "nested optional parts are written from fields in any order, and read" with scenarios {
  with_tool(() => {
    scenarios.write_file("show", nested)
    expect run_command("write show 'shot=close up' take=3 scene=120 reel=7")
      == CommandResult { stdout: "#007_S120T03_CU.mov\n" }
    expect run_command("read show '#000_S120T03_CU.mov'")
      == CommandResult { stdout: "reel=0\nscene=120\ntake=3\nshot=close up\n" }
  })
}

test "no command accepts an ambiguous convention" with scenarios {
  command = each(
    "check vague",
    "write vague a=x b=x",
    "read vague xx",
    "plan vague camera",
    "plan camera vague",
  )
  reason = `the end of a can't be determined: "xxx" could be (a=x, b=xx) or (a=xx, b=x)`
  with_tool(() => {
    expect run_command(command) == failure(1, "vague:1: {reason}")
  })
}

test "optional parts that look alike are refused, on the name's line" with scenarios {
  alike = """
    field unit text 1 A-Z
    field scene number 1
    field take number 1
    name \{unit\}[_\{scene\}][_\{take\}].mov
    """
  reason = "it can't be determined whether the part with scene is there: "
    + `"A_1.mov" could be (unit=A, scene=1) or (unit=A, take=1)`
  with_tool(() => {
    scenarios.write_file("show", alike)
    expect run_command("check show") == failure(1, "show:4: {reason}")
  })
}

test "a zero-width space in a name line doesn't go into every new name" with scenarios {
  with_tool(() => {
    expect run_plan(like_12_03_mxf, like_s12t03_mxf.replace("T", "\u{200b}T"), "12_03.mxf\n")
      == failure(1, "to:1: fixed text can't contain an invisible character (U+200B)")
  })
}

test "a no-break space is refused in a code, but not in a comment or a meaning" with scenarios {
  pasted = """
    \u{feff}# Pasted\u{a0}from the\u{200b} delivery sheet.
    name \{title\}_\{shot\}.mov
    field title text 1+ a-z \u{200c}
    field shot codes
      CU = close\u{a0}up
      W\u{a0}= wide
    """
  with_tool(() => {
    scenarios.write_file("to", pasted)
    expect run_command("check to")
      == failure(1, "to:6: a code can't contain a no-break space (U+00A0)")
  })
}

test "fields that can't be written are explained" with scenarios {
  (fields, message) = each(
    ("scene=1 camera=A", "take is missing"),
    ("scene=1000", "scene=1000 doesn't fit: it must be an unpadded number up to 999"),
    ("scene=1 take=02", "take=02 doesn't fit: it must be an unpadded number"),
    ("scene=1 take=2 camera=a", "camera=a doesn't fit: it must be 1 character of A-Z"),
    ("scene=1 take=2 camera=A shot=CU", "shot=CU doesn't fit: it must be one of wide, close up"),
    ("scene=1 take=2 camera=A reel=1", `no field is called "reel"`),
  )

  with_tool(() => {
    expect run_command("write editorial {fields}") == failure(1, message)
  })
}

test "half of an optional part isn't written" with scenarios {
  with_tool(() => {
    expect run_command("write slate reel=1 day=2")
      == failure(1, "day can't be written without the rest of an optional part")
  })
}

test "a refusal states a range of lengths, and names a space" with scenarios {
  with_tool(() => {
    scenarios.write_file("titled", "name \{title\}\nfield title text 2-4 a-z - space")
    expect run_command("write titled title=x")
      == failure(1, "title=x doesn't fit: it must be 2 to 4 characters of a-z - space")
  })
}

test "a name that can't be read is explained" with scenarios {
  (name, message) = each(
    ("A07_S1.mov", `expected reel (3 digits) at "07_S1.mov"`),
    ("A007_S", `expected scene (1 or more digits) at the end`),
    ("A007_S1.mxf", `expected "T" or "_" or ".mov" at ".mxf"`),
    ("A007_S1_MS.mov", `expected shot (one of W, CU) at "MS.mov"`),
    ("A007_S1.mov.bak", `expected nothing more at ".bak"`),
  )

  with_tool(() => {
    expect run_command("read camera {name}") == failure(1, message)
  })
}

test "read still takes a name with no folder" with scenarios {
  with_tool(() => {
    scenarios.write_file("from", like_12_03_mxf)
    expect run_command("read from card1/12_03.mxf")
      == failure(1, `expected scene (2 digits) at "card1/12_03.mxf"`)
  })
}

test "neither . nor .. is written or read" with scenarios {
  name = each(".", "..")
  with_tool(() => {
    scenarios.write_file("bare", bare_title)
    refusal = failure(1, "\"{name}\" can't be a file's name")
    expect run_command("write bare title={name}") == refusal
    expect run_command("read bare {name}") == refusal
  })
}

test "an error shows up to ten rows of a table of any size, and counts the rest" with scenarios {
  size = each(1, 9, 10, 11, 12, 1010)
  numbers = List.filled_by(size, at => size - at)
  rest: Text = if size > 10 { " and {size - 10} more" } else { "" }
  codes = numbers.first_items(10).map(number => "C{number}").join(", ")
  meanings = numbers.first_items(10).map(number => "\"m,{number}\"").join(", ")
  code_rows = numbers.map(number => "\n  C{number} = m,{number}").join("")
  with_tool(() => {
    scenarios.write_file("shots", "name \{shot\}\nfield shot codes{code_rows}")
    expect run_command("read shots x")
      == failure(1, "expected shot (one of {codes}{rest}) at \"x\"")
    expect run_command("write shots shot=x")
      == failure(1, "shot=x doesn't fit: it must be one of {meanings}{rest}")
  })
}
