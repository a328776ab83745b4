// These tests run the real main on a simulated machine.
import server/scenarios { CommandResult, run_command }

const camera: Str = embed "../examples/camera.clips"
const editorial: Str = embed "../examples/editorial.clips"
const card: Str = embed "../examples/card.txt"

const slate =
  "name \{reel\}[_\{day\}\{unit\}]\nfield reel number 3\nfield day number 2\nfield unit number 1"

const vague = "name \{a\}\{b\}\nfield a text 1+ x\nfield b text 1+ x"

fn with_tool(scene: fn()) {
  scenarios.run(
    main,
    autostart: false,
    files: [
      ("camera", camera),
      ("editorial", editorial),
      ("slate", slate),
      ("vague", vague),
      ("empty", ""),
    ],
    scene,
  )
}

fn failure(exit_code: u8, message: Str) -> CommandResult {
  CommandResult { exit_code, stderr: "clipnames: {message}\n" }
}

test "a convention is checked, and writes and reads a name" with scenarios {
  with_tool(() => {
    expect run_command("check editorial")
      == CommandResult { stdout: "ok: every name has one reading of scene, take, camera, shot\n" }
    expect run_command("write camera scene=12 camera=A reel=7 'shot=close up'")
      == CommandResult { stdout: "A007_S12_CU.mov\n" }
    expect run_command("read camera A007_S12_CU.mov")
      == CommandResult { stdout: "camera=A\nreel=7\nscene=12\nshot=close up\n" }
  })
}

test "no command accepts an ambiguous convention" with scenarios {
  command = each(
    "check vague",
    "write vague a=x b=x",
    "read vague xx",
    "plan vague camera",
    "plan camera vague",
  )
  reason = `the end of a can't be determined: "xxx" could be (a=x, b=xx) or (a=xx, b=x)`
  with_tool(() => {
    expect run_command(command) == failure(1, "vague:1: {reason}")
  })
}

test "fields that can't be written are explained" with scenarios {
  (fields, message) = each(
    ("scene=1 camera=A", "take is missing"),
    ("scene=1000", "scene=1000 doesn't fit: it must be an unpadded number up to 999"),
    ("scene=1 take=02", "take=02 doesn't fit: it must be an unpadded number"),
    ("scene=1 take=2 camera=a", "camera=a doesn't fit: it must be 1 character of A-Z"),
    ("scene=1 take=2 camera=A shot=CU", "shot=CU doesn't fit: it must be one of wide, close up"),
    ("scene=1 take=2 camera=A reel=1", `no field is called "reel"`),
  )

  with_tool(() => {
    expect run_command("write editorial {fields}") == failure(1, message)
  })
}

test "a name that can't be read is explained" with scenarios {
  (name, message) = each(
    ("A07_S1.mov", `expected reel (3 digits) at "07_S1.mov"`),
    ("A007_S", `expected scene (1 or more digits) at the end`),
    ("A007_S1.mxf", `expected "T" or "_" or ".mov" at ".mxf"`),
    ("A007_S1_MS.mov", `expected shot (one of W, CU) at "MS.mov"`),
    ("A007_S1.mov.bak", `expected nothing more at ".bak"`),
  )

  with_tool(() => {
    expect run_command("read camera {name}") == failure(1, message)
  })
}

test "bad arguments and files are reported" with scenarios {
  with_tool(() => {
    expect run_command("check empty") == failure(1, "empty: there's no name line")
    expect run_command("check gone") == failure(2, `"gone": no such file or folder`)
    expect run_command("write camera reel") == failure(2, `expected FIELD=VALUE, but got "reel"`)
    expect run_command("write camera reel=1 reel=2") == failure(2, "reel is given twice")
    expect run_command("").exit_code == 2
  })
}

test "half of an optional part isn't written" with scenarios {
  with_tool(() => {
    expect run_command("write slate reel=1 day=2")
      == failure(1, "day can't be written without the rest of an optional part")
  })
}

test "a plan lists each clip, with what it loses or why it's held" with scenarios {
  with_tool(() => {
    expect run_command("plan camera editorial", input: card) == CommandResult {
      exit_code: 1,
      stdout: """
        rename\tA007_S12T03_CU.mov\tHL-012-3A-close.mov\tloses reel=7
        rename\tB002_S12T03.mov\tHL-012-3B.mov\tloses reel=2
        hold\tA007_S14.mov\t\ttake is missing
        hold\tA007_S15T01_W.mov\t\tHL-015-1A-wide.mov would clash with the clip A008_S15T01_W.mov
        hold\tA008_S15T01_W.mov\t\tHL-015-1A-wide.mov would clash with the clip A007_S15T01_W.mov
        hold\tThumbs.db\t\texpected reel (3 digits) at "humbs.db"

        """,
      stderr: "2 to rename, 0 to keep, 4 to hold; 2 would lose information\n",
    }
  })
}

test "a list may have a byte-order mark, CR LF and empty lines" with scenarios {
  with_tool(() => {
    expect run_command("plan slate slate -", input: "\u{feff}001\r\n\r\n002") == CommandResult {
      stdout: "keep\t001\t001\t\nkeep\t002\t002\t\n",
      stderr: "0 to rename, 2 to keep, 0 to hold; 0 would lose information\n",
    }
  })
}

test "a listed name can't add a column to the plan" with scenarios {
  with_tool(() => {
    expect run_command("plan slate slate", input: "001\tx").stdout
      == "hold\t001\u{fffd}x\t\texpected \"_\" or nothing more at \"\u{fffd}x\"\n"
  })
}

test "no plan is printed if it can't be made" with scenarios {
  with_tool(() => {
    expect run_command("plan editorial camera")
      == failure(1, "camera needs reel, which editorial doesn't have")
    expect run_command("plan slate slate", input: ['\n', 0xff])
      == failure(2, "line 2 of the list isn't UTF-8")
    expect run_command("plan slate slate gone") == failure(2, `"gone": no such file or folder`)
  })
}
