// These tests run the real main on a simulated machine.
import server/scenarios { CommandResult, run_command }
import ./commands/samples {
  bare_title, camera, editorial, like_12_03_mxf, like_s12t03_mov, like_s12t03_mxf,
  scene_and_take_fields, slate, vague,
}

pub fn with_tool(scene: fn()) {
  scenarios.run(
    main,
    autostart: false,
    files: [
      ("camera", camera),
      ("editorial", editorial),
      ("slate", slate),
      ("vague", vague),
      ("empty", ""),
    ],
    scene,
  )
}

// Plans a change between two descriptions, which it saves as from and to. Any log is day.csv.
pub fn run_plan(from: Str, to: Str, list: Str, log: Str? = none) -> CommandResult {
  scenarios.write_file("from", from)
  scenarios.write_file("to", to)
  contents = log else return run_command("plan from to", input: list)
  scenarios.write_file("day.csv", contents)
  run_command("plan from to --log day.csv", input: list)
}

pub fn failure(exit_code: u8, message: Str) -> CommandResult {
  CommandResult { exit_code, stderr: "clipnames: {message}\n" }
}

const card: Str = embed "../examples/card.txt"

test "a convention is checked, and writes and reads a name" with scenarios {
  with_tool(() => {
    expect run_command("check editorial")
      == CommandResult { stdout: "ok: every name has one reading of scene, take, camera, shot\n" }
    expect run_command("write camera scene=12 camera=A reel=7 'shot=close up'")
      == CommandResult { stdout: "A007_S12_CU.mov\n" }
    expect run_command("read camera A007_S12_CU.mov")
      == CommandResult { stdout: "camera=A\nreel=7\nscene=12\nshot=close up\n" }
  })
}

test "no command accepts an ambiguous convention" with scenarios {
  command = each(
    "check vague",
    "write vague a=x b=x",
    "read vague xx",
    "plan vague camera",
    "plan camera vague",
  )
  reason = `the end of a can't be determined: "xxx" could be (a=x, b=xx) or (a=xx, b=x)`
  with_tool(() => {
    expect run_command(command) == failure(1, "vague:1: {reason}")
  })
}

test "fields that can't be written are explained" with scenarios {
  (fields, message) = each(
    ("scene=1 camera=A", "take is missing"),
    ("scene=1000", "scene=1000 doesn't fit: it must be an unpadded number up to 999"),
    ("scene=1 take=02", "take=02 doesn't fit: it must be an unpadded number"),
    ("scene=1 take=2 camera=a", "camera=a doesn't fit: it must be 1 character of A-Z"),
    ("scene=1 take=2 camera=A shot=CU", "shot=CU doesn't fit: it must be one of wide, close up"),
    ("scene=1 take=2 camera=A reel=1", `no field is called "reel"`),
  )

  with_tool(() => {
    expect run_command("write editorial {fields}") == failure(1, message)
  })
}

test "a name that can't be read is explained" with scenarios {
  (name, message) = each(
    ("A07_S1.mov", `expected reel (3 digits) at "07_S1.mov"`),
    ("A007_S", `expected scene (1 or more digits) at the end`),
    ("A007_S1.mxf", `expected "T" or "_" or ".mov" at ".mxf"`),
    ("A007_S1_MS.mov", `expected shot (one of W, CU) at "MS.mov"`),
    ("A007_S1.mov.bak", `expected nothing more at ".bak"`),
  )

  with_tool(() => {
    expect run_command("read camera {name}") == failure(1, message)
  })
}

test "a refusal states a range of lengths, and names a space" with scenarios {
  with_tool(() => {
    scenarios.write_file("titled", "name \{title\}\nfield title text 2-4 a-z - space")
    expect run_command("write titled title=x")
      == failure(1, "title=x doesn't fit: it must be 2 to 4 characters of a-z - space")
  })
}

test "bad arguments and files are reported" with scenarios {
  with_tool(() => {
    expect run_command("check empty") == failure(1, "empty: there's no name line")
    expect run_command("check gone") == failure(2, `"gone": no such file or folder`)
    expect run_command("write camera reel") == failure(2, `expected FIELD=VALUE, but got "reel"`)
    expect run_command("write camera reel=1 reel=2") == failure(2, "reel is given twice")
    expect run_command("").exit_code == 2
  })
}

test "half of an optional part isn't written" with scenarios {
  with_tool(() => {
    expect run_command("write slate reel=1 day=2")
      == failure(1, "day can't be written without the rest of an optional part")
  })
}

test "a plan lists each clip, with what it loses or why it's held" with scenarios {
  with_tool(() => {
    expect run_command("plan camera editorial", input: card) == CommandResult {
      exit_code: 1,
      stdout: """
        rename\tA007_S12T03_CU.mov\tHL-012-3A-close.mov\tloses reel=7
        rename\tB002_S12T03.mov\tHL-012-3B.mov\tloses reel=2
        hold\tA007_S14.mov\t\ttake is missing
        hold\tA007_S15T01_W.mov\t\tHL-015-1A-wide.mov would clash with the clip A008_S15T01_W.mov
        hold\tA008_S15T01_W.mov\t\tHL-015-1A-wide.mov would clash with the clip A007_S15T01_W.mov
        hold\tThumbs.db\t\texpected reel (3 digits) at "humbs.db"

        """,
      stderr: "2 to rename, 0 to keep, 4 to hold; 2 would lose information\n",
    }
  })
}

test "every field that a clip loses is printed, in the old name's order" with scenarios {
  with_tool(() => {
    by_scene = "name S\{scene\}.mov\nfield scene number 3"
    expect run_plan(camera, by_scene, "A007_S12.mov\nB002_S13T03_CU.mov") == CommandResult {
      stdout: """
        rename\tA007_S12.mov\tS012.mov\tloses camera=A, reel=7
        rename\tB002_S13T03_CU.mov\tS013.mov\tloses camera=B, reel=2, take=3, shot=close up

        """,
      stderr: "2 to rename, 0 to keep, 0 to hold; 2 would lose information\n",
    }
  })
}

test "a value with a comma can't pass for two" with scenarios {
  with_tool(() => {
    noted = """
      name \{reel\}_\{note\}[_\{take\}]
      field reel number 1
      field note text 1+ a-z 0-9 , = space
      field take number 1
      """
    expect run_plan(noted, "name \{reel\}\nfield reel number 1", "1_ok, take=7\n2_ok_7").stdout
      == """
        rename\t1_ok, take=7\t1\tloses note="ok, take=7"
        rename\t2_ok_7\t2\tloses note=ok, take=7

        """

    scenarios.write_file("shots", "name \{shot\}\nfield shot codes\n  W = wide\n  W,H = wide, held")
    expect run_command("write shots shot=held")
      == failure(1, `shot=held doesn't fit: it must be one of wide, "wide, held"`)
    expect run_command("read shots H") == failure(1, `expected shot (one of W, "W,H") at "H"`)
  })
}

test "a clip that keeps its name may still lose a field" with scenarios {
  with_tool(() => {
    a_only = "name A\{reel\}_S\{scene\}.mov\nfield reel number 3\nfield scene number 1+"
    expect run_plan(camera, a_only, "A007_S12.mov\nB002_S12.mov") == CommandResult {
      stdout: """
        keep\tA007_S12.mov\tA007_S12.mov\tloses camera=A
        rename\tB002_S12.mov\tA002_S12.mov\tloses camera=B

        """,
      stderr: "1 to rename, 1 to keep, 0 to hold; 2 would lose information\n",
    }
  })
}

test "neither . nor .. is written or read" with scenarios {
  name = each(".", "..")
  with_tool(() => {
    scenarios.write_file("bare", bare_title)
    refusal = failure(1, "\"{name}\" can't be a file's name")
    expect run_command("write bare title={name}") == refusal
    expect run_command("read bare {name}") == refusal
  })
}

test "the totals count the renames that change a fixed extension" with scenarios {
  with_tool(() => {
    expect run_plan(like_12_03_mxf, like_s12t03_mov, "12_03.mxf\n12_04.mxf\nThumbs.db\n")
      == CommandResult {
        exit_code: 1,
        stdout: """
          rename\t12_03.mxf\tS12T03.mov\t
          rename\t12_04.mxf\tS12T04.mov\t
          hold\tThumbs.db\t\texpected scene (2 digits) at "Thumbs.db"

          """,
        stderr: "2 to rename, 0 to keep, 1 to hold; 0 would lose information; "
          + "2 would change extension\n",
      }
  })
}

test "gaining an extension counts as a change, and recasing one doesn't" with scenarios {
  with_tool(() => {
    from = `name {scene}_{take}[.{ext}]` + scene_and_take_fields + "\nfield ext text 3 a-z A-Z"
    expect run_plan(from, like_s12t03_mov, "12_01.MOV\n12_02.mov\n12_03.wav\n12_04")
      == CommandResult {
        stdout: """
          rename\t12_01.MOV\tS12T01.mov\tloses ext=MOV
          rename\t12_02.mov\tS12T02.mov\tloses ext=mov
          rename\t12_03.wav\tS12T03.mov\tloses ext=wav
          rename\t12_04\tS12T04.mov\t

          """,
        stderr: "4 to rename, 0 to keep, 0 to hold; 3 would lose information; "
          + "2 would change extension\n",
      }
  })
}

test "a list may have a byte-order mark, CR LF and empty lines" with scenarios {
  with_tool(() => {
    expect run_command("plan slate slate -", input: "\u{feff}001\r\n\r\n002") == CommandResult {
      stdout: "keep\t001\t001\t\nkeep\t002\t002\t\n",
      stderr: "0 to rename, 2 to keep, 0 to hold; 0 would lose information\n",
    }
  })
}

test "a listed name can't add a column to the plan" with scenarios {
  with_tool(() => {
    expect run_command("plan slate slate", input: "001\tx").stdout
      == "hold\t001\u{fffd}x\t\texpected \"_\" or nothing more at \"\u{fffd}x\"\n"
  })
}

test "no plan is printed if it can't be made" with scenarios {
  with_tool(() => {
    expect run_command("plan editorial camera")
      == failure(1, "camera needs reel, which editorial doesn't have")
    expect run_command("plan slate slate", input: ['\n', 0xff])
      == failure(2, "line 2 of the list isn't UTF-8")
    expect run_command("plan slate slate gone") == failure(2, `"gone": no such file or folder`)
  })
}

test "read still takes a name with no folder" with scenarios {
  with_tool(() => {
    scenarios.write_file("from", like_12_03_mxf)
    expect run_command("read from card1/12_03.mxf")
      == failure(1, `expected scene (2 digits) at "card1/12_03.mxf"`)
  })
}

test "a zero-width space in a name line doesn't go into every new name" with scenarios {
  with_tool(() => {
    expect run_plan(like_12_03_mxf, like_s12t03_mxf.replace("T", "\u{200b}T"), "12_03.mxf\n")
      == failure(1, "to:1: fixed text can't contain an invisible character (U+200B)")
  })
}

test "a no-break space is refused in a code, but not in a comment or a meaning" with scenarios {
  pasted = """
    \u{feff}# Pasted\u{a0}from the\u{200b} delivery sheet.
    name \{title\}_\{shot\}.mov
    field title text 1+ a-z \u{200c}
    field shot codes
      CU = close\u{a0}up
      W\u{a0}= wide
    """
  with_tool(() => {
    scenarios.write_file("to", pasted)
    expect run_command("check to")
      == failure(1, "to:6: a code can't contain a no-break space (U+00A0)")
  })
}

test "a note shows only the first ten rows of a code table" with scenarios {
  code_rows = "LKJIHGFEDCBA".chars.map(code => "\n  {code} = {code.lower_ascii()}")
  from = "name \{shot\}.\{lens\}.exr\nfield shot codes{code_rows.join("")}\nfield lens codes"
    + List.filled_by(10, code => "\n  {code} = lens {code}").join("")
  to = "name HL_\{shot\}.exr\nfield shot codes{code_rows[1..].reversed().join("")}"
  with_tool(() => {
    expect run_plan(from, to, "A.1.exr\nreel1.dpx\nL.1.exr\nB.x.exr\n") == CommandResult {
      exit_code: 1,
      stdout: "rename\tA.1.exr\tHL_A.exr\tloses lens=lens 1\n"
        + "hold\treel1.dpx\t\t"
        + "expected shot (one of L, K, J, I, H, G, F, E, D, C and 2 more) at \"reel1.dpx\"\n"
        + "hold\tL.1.exr\t\t"
        + "shot=l doesn't fit: it must be one of a, b, c, d, e, f, g, h, i, j and 1 more\n"
        + "hold\tB.x.exr\t\texpected lens (one of 0, 1, 2, 3, 4, 5, 6, 7, 8, 9) at \"x.exr\"\n",
      stderr: "1 to rename, 0 to keep, 3 to hold; 1 would lose information\n",
    }
  })
}

test "an error shows up to ten rows of a table of any size, and counts the rest" with scenarios {
  size = each(1, 9, 10, 11, 12, 1010)
  numbers = List.filled_by(size, at => size - at)
  rest: Text = if size > 10 { " and {size - 10} more" } else { "" }
  codes = numbers.first_items(10).map(number => "C{number}").join(", ")
  meanings = numbers.first_items(10).map(number => "\"m,{number}\"").join(", ")
  code_rows = numbers.map(number => "\n  C{number} = m,{number}").join("")
  with_tool(() => {
    scenarios.write_file("shots", "name \{shot\}\nfield shot codes{code_rows}")
    expect run_command("read shots x")
      == failure(1, "expected shot (one of {codes}{rest}) at \"x\"")
    expect run_command("write shots shot=x")
      == failure(1, "shot=x doesn't fit: it must be one of {meanings}{rest}")
  })
}
