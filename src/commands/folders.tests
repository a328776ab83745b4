// Plans for lists whose lines have folders.
import server/scenarios { CommandResult }
import ../main { run_plan, with_tool }
import ./samples {
  bare_title, letters, like_12_03_mxf, like_c001_mxf, like_s12t03_mxf, scene_and_take_fields,
  titled_reel,
}

test "a clip is renamed in its folder, however that's spelled" with scenarios {
  list = """
    ./card1/12_03.mxf
    12_04.mxf
    /Volumes/Day 3/caméra B/14_01.mxf
    ../pickups/15_02.mxf
    20_01.mxf/20_02.mxf
    """
  with_tool(() => {
    expect run_plan(like_12_03_mxf, like_s12t03_mxf, list) == CommandResult {
      stdout: """
        rename\t./card1/12_03.mxf\t./card1/S12T03.mxf\t
        rename\t12_04.mxf\tS12T04.mxf\t
        rename\t/Volumes/Day 3/caméra B/14_01.mxf\t/Volumes/Day 3/caméra B/S14T01.mxf\t
        rename\t../pickups/15_02.mxf\t../pickups/S15T02.mxf\t
        rename\t20_01.mxf/20_02.mxf\t20_01.mxf/S20T02.mxf\t

        """,
      stderr: "5 to rename, 0 to keep, 0 to hold; 0 would lose information\n",
    }
  })
}

test "a folder is printed as it was listed, with all that a clash ignores" with scenarios {
  folder = each(" a. /", "e\u{301}/", "\u{200f}יום 3\u{200e}/", "\u{202a}a\u{202c}/", `a\"b/`)
  with_tool(() => {
    expect run_plan(like_12_03_mxf, like_s12t03_mxf, "{folder}12_03.mxf\n{folder}S").stdout == """
      rename\t{folder}12_03.mxf\t{folder}S12T03.mxf\t
      hold\t{folder}S\t\texpected scene (2 digits) at "S"

      """
  })
}

test "a clip is held if its folder has a control character" with scenarios {
  control = each("\t", "\r", "\u{1b}", "\u{0}", "\u{85}")
  with_tool(() => {
    printed = run_plan(like_12_03_mxf, like_s12t03_mxf, "a{control}b/12_03.mxf")
    expect printed.stdout == "hold\ta\u{fffd}b/12_03.mxf\t\tits folder has a control character\n"
    expect printed.exit_code == 1
  })
}

test "only the name is read or quoted, and a backslash ends no folder" with scenarios {
  from =
    `name S{scene}[T{take}][_{camera}].mxf` + scene_and_take_fields + "\nfield camera text 1 A-Z"
  list = "card1/S12T03.mxf\ncard1/S12T04_A.mxf\ncard1/S14.mxf\ncard1/Thumbs.db\ncard2\\S15T01.mxf\n"
  with_tool(() => {
    expect run_plan(from, like_s12t03_mxf, list) == CommandResult {
      exit_code: 1,
      stdout: """
        keep\tcard1/S12T03.mxf\tcard1/S12T03.mxf\t
        rename\tcard1/S12T04_A.mxf\tcard1/S12T04.mxf\tloses camera=A
        hold\tcard1/S14.mxf\t\ttake is missing
        hold\tcard1/Thumbs.db\t\texpected "S" at "Thumbs.db"
        hold\tcard2\\S15T01.mxf\t\texpected "S" at "card2\\S15T01.mxf"

        """,
      stderr: "1 to rename, 1 to keep, 3 to hold; 1 would lose information\n",
    }
  })
}

test "only the name finds rows in a log" with scenarios {
  log = "Clip,Scene,Take\n1,12,1\n2,12,2\n4,14,1\n"
  list = "./card1/C001.mxf\n./card2/C002.mxf\n./card2/C003.mxf\n"
  with_tool(() => {
    expect run_plan(like_c001_mxf, like_s12t03_mxf, list, log) == CommandResult {
      exit_code: 1,
      stdout: """
        rename\t./card1/C001.mxf\t./card1/S12T01.mxf\tloses clip=1\tscene=12, take=1
        rename\t./card2/C002.mxf\t./card2/S12T02.mxf\tloses clip=2\tscene=12, take=2
        hold\t./card2/C003.mxf\t\tit isn't in the log\t

        """,
      stderr: "2 to rename, 0 to keep, 1 to hold; 2 would lose information; "
        + "1 unmatched in the log\n",
    }
  })
}

test "a folder doesn't count toward the 255 bytes" with scenarios {
  deep = "{"d".repeat(99)}/".repeat(3)
  (fits, too_long) = ("a".repeat(248), "b".repeat(249))
  to = letters.replace(`{a}`, `HL_{a}.mov`)
  with_tool(() => {
    expect run_plan(letters, to, "{deep}slate\ncard1/{fits}\ncard1/{too_long}\n") == CommandResult {
      exit_code: 1,
      stdout: """
        rename\t{deep}slate\t{deep}HL_slate.mov\t
        rename\tcard1/{fits}\tcard1/HL_{fits}.mov\t
        hold\tcard1/{too_long}\t\tthe new name has 256 bytes, and 255 is the most

        """,
      stderr: "2 to rename, 0 to keep, 1 to hold; 0 would lose information; "
        + "2 would change extension\n",
    }
  })
}

test "a dot in a folder begins no extension" with scenarios {
  from = `name {scene}_{take}[.{ext}]` + scene_and_take_fields + "\nfield ext text 3 a-z"
  to = `name S{scene}T{take}` + scene_and_take_fields
  with_tool(() => {
    expect run_plan(from, to, "day.1/12_03\nday.1/12_04.mov\n") == CommandResult {
      stdout: """
        rename\tday.1/12_03\tday.1/S12T03\t
        rename\tday.1/12_04.mov\tday.1/S12T04\tloses ext=mov

        """,
      stderr: "2 to rename, 0 to keep, 0 to hold; 1 would lose information; "
        + "1 would change extension\n",
    }
  })
}

test "neither . nor .. is a clip's name in a folder" with scenarios {
  with_tool(() => {
    expect run_plan(titled_reel, bare_title, "card/.._1").stdout
      == "hold\tcard/.._1\t\t\"..\" can't be a file's name\n"
    expect run_plan(bare_title, bare_title, "card/.").stdout
      == "hold\tcard/.\t\t\".\" can't be a file's name\n"
  })
}

test "a line that ends in a slash is held, and takes up no name" with scenarios {
  with_tool(() => {
    expect run_plan(titled_reel, bare_title, "a_1/\n/\ncard/..._2\n").stdout == """
      hold\ta_1/\t\tit's a folder, with no name after it
      hold\t/\t\tit's a folder, with no name after it
      rename\tcard/..._2\tcard/...\tloses reel=2

      """
  })
}

test "a clip isn't given the name of a folder beside it" with scenarios {
  list = """
    card1/12_03.mxf
    ./card1/S12T03.mxf/12_04.mxf
    card2/S12T05.mxf/12_05.mxf
    card1/12_06.mxf
    card2/S12T06.mxf/12_07.mxf
    """
  with_tool(() => {
    expect run_plan(like_12_03_mxf, like_s12t03_mxf, list).stdout == """
      hold\tcard1/12_03.mxf\t\tS12T03.mxf would clash with a folder of that name
      rename\t./card1/S12T03.mxf/12_04.mxf\t./card1/S12T03.mxf/S12T04.mxf\t
      rename\tcard2/S12T05.mxf/12_05.mxf\tcard2/S12T05.mxf/S12T05.mxf\t
      rename\tcard1/12_06.mxf\tcard1/S12T06.mxf\t
      rename\tcard2/S12T06.mxf/12_07.mxf\tcard2/S12T06.mxf/S12T07.mxf\t

      """
  })
}

test "a listed folder isn't renamed, or given a clip, even if .. follows it" with scenarios {
  list = """
    ./12_03.mxf
    ./12_03.mxf/12_04.mxf
    13_01.mxf
    S13T01.mxf/../13_02.mxf
    14_01.mxf
    ./14_01.MXF/../14_02.mxf
    a/15_01.mxf
    b/15_01.mxf/15_02.mxf
    """
  with_tool(() => {
    expect run_plan(like_12_03_mxf, like_s12t03_mxf, list) == CommandResult {
      exit_code: 1,
      stdout: """
        hold\t./12_03.mxf\t\tit's a folder
        rename\t./12_03.mxf/12_04.mxf\t./12_03.mxf/S12T04.mxf\t
        hold\t13_01.mxf\t\tS13T01.mxf would clash with a folder of that name
        rename\tS13T01.mxf/../13_02.mxf\tS13T01.mxf/../S13T02.mxf\t
        hold\t14_01.mxf\t\tit's a folder
        rename\t./14_01.MXF/../14_02.mxf\t./14_01.MXF/../S14T02.mxf\t
        rename\ta/15_01.mxf\ta/S15T01.mxf\t
        rename\tb/15_01.mxf/15_02.mxf\tb/15_01.mxf/S15T02.mxf\t

        """,
      stderr: "5 to rename, 0 to keep, 3 to hold; 0 would lose information\n",
    }
  })
}

test "a listed folder may be kept, and its names still clash" with scenarios {
  from = "name S\{scene\}[_\{camera\}]\nfield scene number 2\nfield camera text 1 A-Z"
  to = "name S\{scene\}\nfield scene number 2"
  list = "S01\nS01/S02_A\nS03_A\nS03_A/S04_A\nx/S03_B\nS05_A\nS05_A/\n"
  with_tool(() => {
    expect run_plan(from, to, list) == CommandResult {
      exit_code: 1,
      stdout: """
        keep\tS01\tS01\t
        rename\tS01/S02_A\tS01/S02\tloses camera=A
        hold\tS03_A\t\tS03 would clash with the clip x/S03_B
        rename\tS03_A/S04_A\tS03_A/S04\tloses camera=A
        hold\tx/S03_B\t\tS03 would clash with the clip S03_A
        hold\tS05_A\t\tit's a folder
        hold\tS05_A/\t\tit's a folder, with no name after it

        """,
      stderr: "2 to rename, 1 to keep, 4 to hold; 2 would lose information\n",
    }
  })
}

test "a line with several faults is held for the first of them" with scenarios {
  from = "name \{title\}_\{take\}\nfield title text 1+ a-z\nfield take number 1"
  to = "name HL_\{title\}.mov\nfield title text 1+ a-z"
  long = "a".repeat(249)
  list = "x\ty/e_1\ne_2\nx\ty/{long}_1\nx\ty/b_1\nx\ty/HL_b.mov/\nc_1\nc_1/\nHL_c.mov/\nd_1\nd_1/\n"
  with_tool(() => {
    expect run_plan(from, to, list) == CommandResult {
      exit_code: 1,
      stdout: """
        hold\tx\u{fffd}y/e_1\t\tHL_e.mov would clash with the clip e_2
        hold\te_2\t\tHL_e.mov would clash with the clip x\u{fffd}y/e_1
        hold\tx\u{fffd}y/{long}_1\t\tthe new name has 256 bytes, and 255 is the most
        hold\tx\u{fffd}y/b_1\t\tits folder has a control character
        hold\tx\u{fffd}y/HL_b.mov/\t\tit's a folder, with no name after it
        hold\tc_1\t\tHL_c.mov would clash with a folder of that name
        hold\tc_1/\t\tit's a folder, with no name after it
        hold\tHL_c.mov/\t\tit's a folder, with no name after it
        hold\td_1\t\tit's a folder
        hold\td_1/\t\tit's a folder, with no name after it

        """,
      stderr: "0 to rename, 0 to keep, 10 to hold; 0 would lose information\n",
    }
  })
}
