// How a plan reads its list, and what its rows, notes and totals say.
import server/scenarios { CommandResult, run_command }
import ../main { failure, run_plan, with_tool }
import ./samples { camera, like_12_03_mxf, like_s12t03_mov, nested, scene_and_take_fields }

const card: Str = embed "../../examples/card.txt"

test "a plan lists each clip, with what it loses or why it's held" with scenarios {
  with_tool(() => {
    expect run_command("plan camera editorial", input: card) == CommandResult {
      exit_code: 1,
      stdout: """
        rename\tA007_S12T03_CU.mov\tHL-012-3A-close.mov\tloses reel=7
        rename\tB002_S12T03.mov\tHL-012-3B.mov\tloses reel=2
        hold\tA007_S14.mov\t\ttake is missing
        hold\tA007_S15T01_W.mov\t\tHL-015-1A-wide.mov would clash with the clip A008_S15T01_W.mov
        hold\tA008_S15T01_W.mov\t\tHL-015-1A-wide.mov would clash with the clip A007_S15T01_W.mov
        hold\tThumbs.db\t\texpected reel (3 digits) at "humbs.db"

        """,
      stderr: "2 to rename, 0 to keep, 4 to hold; 2 would lose information\n",
    }
  })
}

test "no plan is printed if it can't be made" with scenarios {
  with_tool(() => {
    expect run_command("plan editorial camera")
      == failure(1, "camera needs reel, which editorial doesn't have")
    expect run_command("plan slate slate", input: ['\n', 0xff])
      == failure(2, "line 2 of the list isn't UTF-8")
    expect run_command("plan slate slate gone") == failure(2, `"gone": no such file or folder`)
  })
}

test "a list may have a byte-order mark, CR LF and empty lines" with scenarios {
  with_tool(() => {
    expect run_command("plan slate slate -", input: "\u{feff}001\r\n\r\n002") == CommandResult {
      stdout: "keep\t001\t001\t\nkeep\t002\t002\t\n",
      stderr: "0 to rename, 2 to keep, 0 to hold; 0 would lose information\n",
    }
  })
}

test "a listed name can't add a column to the plan" with scenarios {
  with_tool(() => {
    expect run_command("plan slate slate", input: "001\tx").stdout
      == "hold\t001\u{fffd}x\t\texpected \"_\" or nothing more at \"\u{fffd}x\"\n"
  })
}

test "every field that a clip loses is printed, in the old name's order" with scenarios {
  with_tool(() => {
    by_scene = "name S\{scene\}.mov\nfield scene number 3"
    expect run_plan(camera, by_scene, "A007_S12.mov\nB002_S13T03_CU.mov") == CommandResult {
      stdout: """
        rename\tA007_S12.mov\tS012.mov\tloses camera=A, reel=7
        rename\tB002_S13T03_CU.mov\tS013.mov\tloses camera=B, reel=2, take=3, shot=close up

        """,
      stderr: "2 to rename, 0 to keep, 0 to hold; 2 would lose information\n",
    }
  })
}

test "a clip loses an optional part that it can't fill, and is held if a value doesn't fit one"
    with scenarios {
  from = """
    name \{reel\}[_\{shot\}][_S\{scene\}][T\{take\}].mov
    field reel number 1
    field scene number 2
    field take number 1+
    field shot codes
      wide = wide
    """
  list = "1_wide_S12.mov\n2_wide_S12T3.mov\n3T4.mov\n4_S12T100.mov\n"
  with_tool(() => {
    expect run_plan(from, nested, list) == CommandResult {
      exit_code: 1,
      stdout: """
        rename\t1_wide_S12.mov\t#001.mov\tloses shot=wide, scene=12
        rename\t2_wide_S12T3.mov\t#002_S12T03_W.mov\t
        rename\t3T4.mov\t#003.mov\tloses take=4
        hold\t4_S12T100.mov\t\ttake=100 doesn't fit: it must be an unpadded number up to 99

        """,
      stderr: "3 to rename, 0 to keep, 1 to hold; 2 would lose information\n",
    }
  })
}

test "a value with a comma can't pass for two" with scenarios {
  with_tool(() => {
    noted = """
      name \{reel\}_\{note\}[_\{take\}]
      field reel number 1
      field note text 1+ a-z 0-9 , = space
      field take number 1
      """
    expect run_plan(noted, "name \{reel\}\nfield reel number 1", "1_ok, take=7\n2_ok_7").stdout
      == """
        rename\t1_ok, take=7\t1\tloses note="ok, take=7"
        rename\t2_ok_7\t2\tloses note=ok, take=7

        """

    scenarios.write_file("shots", "name \{shot\}\nfield shot codes\n  W = wide\n  W,H = wide, held")
    expect run_command("write shots shot=held")
      == failure(1, `shot=held doesn't fit: it must be one of wide, "wide, held"`)
    expect run_command("read shots H") == failure(1, `expected shot (one of W, "W,H") at "H"`)
  })
}

test "a clip that keeps its name may still lose a field" with scenarios {
  with_tool(() => {
    a_only = "name A\{reel\}_S\{scene\}.mov\nfield reel number 3\nfield scene number 1+"
    expect run_plan(camera, a_only, "A007_S12.mov\nB002_S12.mov") == CommandResult {
      stdout: """
        keep\tA007_S12.mov\tA007_S12.mov\tloses camera=A
        rename\tB002_S12.mov\tA002_S12.mov\tloses camera=B

        """,
      stderr: "1 to rename, 1 to keep, 0 to hold; 2 would lose information\n",
    }
  })
}

test "a note shows only the first ten rows of a code table" with scenarios {
  code_rows = "LKJIHGFEDCBA".chars.map(code => "\n  {code} = {code.lower_ascii()}")
  from = "name \{shot\}.\{lens\}.exr\nfield shot codes{code_rows.join("")}\nfield lens codes"
    + List.filled_by(10, code => "\n  {code} = lens {code}").join("")
  to = "name HL_\{shot\}.exr\nfield shot codes{code_rows[1..].reversed().join("")}"
  with_tool(() => {
    expect run_plan(from, to, "A.1.exr\nreel1.dpx\nL.1.exr\nB.x.exr\n") == CommandResult {
      exit_code: 1,
      stdout: "rename\tA.1.exr\tHL_A.exr\tloses lens=lens 1\n"
        + "hold\treel1.dpx\t\t"
        + "expected shot (one of L, K, J, I, H, G, F, E, D, C and 2 more) at \"reel1.dpx\"\n"
        + "hold\tL.1.exr\t\t"
        + "shot=l doesn't fit: it must be one of a, b, c, d, e, f, g, h, i, j and 1 more\n"
        + "hold\tB.x.exr\t\texpected lens (one of 0, 1, 2, 3, 4, 5, 6, 7, 8, 9) at \"x.exr\"\n",
      stderr: "1 to rename, 0 to keep, 3 to hold; 1 would lose information\n",
    }
  })
}

test "the totals count the renames that change a fixed extension" with scenarios {
  with_tool(() => {
    expect run_plan(like_12_03_mxf, like_s12t03_mov, "12_03.mxf\n12_04.mxf\nThumbs.db\n")
      == CommandResult {
        exit_code: 1,
        stdout: """
          rename\t12_03.mxf\tS12T03.mov\t
          rename\t12_04.mxf\tS12T04.mov\t
          hold\tThumbs.db\t\texpected scene (2 digits) at "Thumbs.db"

          """,
        stderr: "2 to rename, 0 to keep, 1 to hold; 0 would lose information; "
          + "2 would change extension\n",
      }
  })
}

test "gaining an extension counts as a change, and recasing one doesn't" with scenarios {
  with_tool(() => {
    from = `name {scene}_{take}[.{ext}]` + scene_and_take_fields + "\nfield ext text 3 a-z A-Z"
    expect run_plan(from, like_s12t03_mov, "12_01.MOV\n12_02.mov\n12_03.wav\n12_04")
      == CommandResult {
        stdout: """
          rename\t12_01.MOV\tS12T01.mov\tloses ext=MOV
          rename\t12_02.mov\tS12T02.mov\tloses ext=mov
          rename\t12_03.wav\tS12T03.mov\tloses ext=wav
          rename\t12_04\tS12T04.mov\t

          """,
        stderr: "4 to rename, 0 to keep, 0 to hold; 3 would lose information; "
          + "2 would change extension\n",
      }
  })
}
