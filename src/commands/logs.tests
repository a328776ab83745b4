// Plans with a shot log: its rows, its headings, and logs that were joined.
import server/scenarios { CommandResult, run_command }
import ../main { failure, run_plan, with_tool }
import ./samples {
  editorial, like_c001_mxf, like_s12t03_mov, like_s12t03_mxf, original, scene_and_take_fields,
}

test "clips are named from a log as a spreadsheet saves it, and may share a row" with scenarios {
  from = """
    name \{camera\}\{reel\}C\{clip\}.\{ext\}
    field camera text 1 A-Z
    field reel number 3
    field clip number 3
    field ext text 3 a-z
    """
  to = """
    name HL_\{scene\}-\{take\}_\{camera\}[_\{shot\}].\{ext\}
    field scene number 3
    field take number 2
    field camera text 1 A-Z
    field shot codes
      CU = close up
      WH = wide, handheld
    field ext text 3 a-z
    """
  log = [
    "\u{feff}Camera,Reel,Clip, Take ,Scene,Shot,Notes,,Notes",
    `A,001,002,3,12,close up,"good, ""print""",,`,
    `A,1,3, 04 ,012,"wide, handheld",,,`,
    ",,,,,,,,",
    "B,1,2,3,12,,,,",
    "",
  ]

  with_tool(() => {
    list = "A001C002.mxf\nA001C002.xml\nA001C003.mxf\nB001C002.mxf\n"
    printed = run_plan(from, to, list, log: log.join("\r\n"))
    close = "scene=12, take=3, shot=close up"
    wide = `scene=12, take=4, shot="wide, handheld"`
    expect printed == CommandResult {
      stdout: "rename\tA001C002.mxf\tHL_012-03_A_CU.mxf\tloses reel=1, clip=2\t{close}\n"
        + "rename\tA001C002.xml\tHL_012-03_A_CU.xml\tloses reel=1, clip=2\t{close}\n"
        + "rename\tA001C003.mxf\tHL_012-04_A_WH.mxf\tloses reel=1, clip=3\t{wide}\n"
        + "rename\tB001C002.mxf\tHL_012-03_B.mxf\tloses reel=1, clip=2\tscene=12, take=3\n",
      stderr: "the log has no column for ext; ignoring Notes, Notes\n"
        + "4 to rename, 0 to keep, 0 to hold; 4 would lose information\n",
    }

    scenarios.write_file("card.txt", list)
    expect run_command("plan from to card.txt --log day.csv") == printed
  })
}

test "a log fills in a name's optional fields, and never overrules them" with scenarios {
  from = `name S{scene}[T{take}][_{unit}].mov` + scene_and_take_fields + "\nfield unit text 1 a-z"
  log = "scene,unit,take\n10,b,1\n11,,2\n12,,4\n13,,\n14,b,6\n15,,7\n"
  list = "S10.mov\nS11T02.mov\nS12T03.mov\nS13T05_a.mov\nS14T01_a.mov\nS15.mov\ns15t07.MOV\n"
  with_tool(() => {
    expect run_plan(from, like_s12t03_mov, list, log) == CommandResult {
      exit_code: 1,
      stdout: """
        rename\tS10.mov\tS10T01.mov\t\ttake=1
        keep\tS11T02.mov\tS11T02.mov\t\t
        hold\tS12T03.mov\t\tthe name has take=3, but the log has take=4\t
        rename\tS13T05_a.mov\tS13T05.mov\tloses unit=a\t
        hold\tS14T01_a.mov\t\tthe name has unit=a, but the log has unit=b\t
        hold\tS15.mov\t\tS15T07.mov would clash with the clip s15t07.MOV\t
        hold\ts15t07.MOV\t\texpected "S" at "s15t07.MOV"\t

        """,
      stderr: "2 to rename, 1 to keep, 4 to hold; 1 would lose information\n",
    }
  })
}

test "a clip that keeps its name may still gain a field" with scenarios {
  with_tool(() => {
    first_takes = "name S\{scene\}T01.mxf\nfield scene number 2"
    expect run_plan(first_takes, like_s12t03_mxf, "S12T01.mxf", log: "scene,take\n12,1").stdout
      == "keep\tS12T01.mxf\tS12T01.mxf\t\ttake=1\n"
  })
}

test "a clip is held if its rows are missing, disagree or make no free name" with scenarios {
  log = """
    clip,scene,take,notes
    1,12,1,"two
    lines"

    2,12,2,
    2,12,02,again
    2,12,3,
    001,12,01,
    4,12,,
    5,12A,1,
    6,14,1,
    7,14,1,
    8,15,1,
    8,15,,
    9,12,2,
    """
  list = List.filled_by(9, at => "C00{at + 1}.mxf\n").join("") + "Thumbs.db\n"
  with_tool(() => {
    expect run_plan(like_c001_mxf, like_s12t03_mxf, list, log) == CommandResult {
      exit_code: 1,
      stdout: """
        rename\tC001.mxf\tS12T01.mxf\tloses clip=1\tscene=12, take=1
        hold\tC002.mxf\t\tlog lines 5 and 7 disagree\t
        hold\tC003.mxf\t\tit isn't in the log\t
        hold\tC004.mxf\t\ttake is missing\t
        hold\tC005.mxf\t\tscene=12A doesn't fit: it must be an unpadded number up to 99\t
        hold\tC006.mxf\t\tS14T01.mxf would clash with the clip C007.mxf\t
        hold\tC007.mxf\t\tS14T01.mxf would clash with the clip C006.mxf\t
        hold\tC008.mxf\t\tlog lines 13 and 14 disagree\t
        rename\tC009.mxf\tS12T02.mxf\tloses clip=9\tscene=12, take=2
        hold\tThumbs.db\t\texpected "C" at "Thumbs.db"\t

        """,
      stderr: "2 to rename, 0 to keep, 8 to hold; 2 would lose information\n",
    }
  })
}

test "a contradicted value is quoted, and a cell can't add a row or a column" with scenarios {
  noted = "name \{reel\}[_\{note\}]\nfield reel number 1\nfield note text 1+ a-z ,"
  log = "reel,note\n1,\"c\"\"d\"\n2,\"x\ny\tz\"\n"
  with_tool(() => {
    expect run_plan(noted, noted, "1_a,b\n2_a", log).stdout == """
      hold\t1_a,b\t\tthe name has note="a,b", but the log has note="c\\"d"\t
      hold\t2_a\t\tthe name has note=a, but the log has note=x\u{fffd}y\u{fffd}z\t

      """
  })
}

test "a text key's zeros matter, and a clip with no row keeps its name taken" with scenarios {
  from = "name \{clip\}.mov\nfield clip text 3 0-9"
  to = "name \{slate\}.mov\nfield slate number 3"
  log = "clip,slate\n001,2\n2,50\n003,000\n"
  with_tool(() => {
    expect run_plan(from, to, "001.mov\n002.mov\n003.mov\n", log) == CommandResult {
      exit_code: 1,
      stdout: """
        hold\t001.mov\t\t002.mov would clash with the clip 002.mov\t
        hold\t002.mov\t\tit isn't in the log\t
        rename\t003.mov\t000.mov\tloses clip=003\tslate=0

        """,
      stderr: "1 to rename, 0 to keep, 2 to hold; 1 would lose information; "
        + "1 unmatched in the log\n",
    }
  })
}

test "rows that belong to no clip are counted last, and aren't an error" with scenarios {
  from = "name R\{reel\}C\{clip\}.tif\nfield reel number 3\nfield clip number 3"
  to = """
    name \{date\}_C\{clip\}[_\{lab\}\{reel\}].tiff
    field date text 4 0-9
    field clip number 3
    field lab text 1 A-Z
    field reel number 3
    """
  log = "reel,date,lab\n1,0105,L\n2,0106,\n3,0107,L\n,0108,L\n"
  list = "R001C001.tif\nR001C002.tif\nR002C001.tif\n"
  with_tool(() => {
    expect run_plan(from, to, list, log) == CommandResult {
      stdout: """
        rename\tR001C001.tif\t0105_C001_L001.tiff\t\tdate=0105, lab=L
        rename\tR001C002.tif\t0105_C002_L001.tiff\t\tdate=0105, lab=L
        rename\tR002C001.tif\t0106_C001.tiff\tloses reel=2\tdate=0106

        """,
      stderr: "3 to rename, 0 to keep, 0 to hold; 1 would lose information; "
        + "3 would change extension; 2 unmatched in the log\n",
    }
  })
}

test "no plan is printed if the log is bad, or lacks a field that's needed" with scenarios {
  (log, exit_code, message) = each(
    ("clip,scene,take\n1,12,1\n2,12\n", 2, "day.csv:3: expected 3 cells, but got 2"),
    (
      "file,scene,take\nC001.mxf,12,1\n",
      2,
      "day.csv:1: there's no key: expected a column for clip",
    ),
    ("", 2, "day.csv: there are no headings"),
    ("clip,scene\n1,12\n", 1, "to needs take, which neither from nor day.csv has"),
    ("clip,scene\n1,12,3\n", 2, "day.csv:2: expected 2 cells, but got 3"),
  )

  with_tool(() => {
    expect run_plan(like_c001_mxf, like_s12t03_mxf, "C001.mxf\n", log)
      == failure(u8(exit_code), message)
    expect run_command("plan from to --log gone") == failure(2, `"gone": no such file or folder`)
  })
}

test "a no-break space after a heading doesn't give a clip another camera's row" with scenarios {
  log = "Camera\u{a0},Reel,Clip,Scene,Take,Notes\nB,1,2,12,3,\n"
  with_tool(() => {
    expect run_plan(original, editorial, "A001C002.mov\n", log) == CommandResult {
      exit_code: 1,
      stdout: "hold\tA001C002.mov\t\tit isn't in the log\t\n",
      stderr: "0 to rename, 0 to keep, 1 to hold; 0 would lose information; "
        + "1 unmatched in the log\n",
    }
  })
}

test "a heading, a value, fixed text and a clash each treat unusual spaces their own way"
    with scenarios {
  from = "name C\{clip\}.mov\nfield clip number 3"
  to = "name \{title\}\u{2003}\{clip\}.mov\nfield title text 1+ a-z \u{a0}\nfield clip number 3"
  log = "\u{2003}Clip\u{200b},Title\n1, dawn \n2,dusk\u{a0}\n3,noon\n"
  stray = "NOON\u{2003}003.mov.\u{2003}"
  with_tool(() => {
    expect run_plan(from, to, "C001.mov\nC002.mov\nC003.mov\n{stray}\n", log) == CommandResult {
      exit_code: 1,
      stdout: """
        rename\tC001.mov\tdawn\u{2003}001.mov\t\ttitle=dawn
        rename\tC002.mov\tdusk\u{a0}\u{2003}002.mov\t\ttitle=dusk\u{a0}
        hold\tC003.mov\t\tnoon\u{2003}003.mov would clash with the clip {stray}\t
        hold\t{stray}\t\texpected "C" at "{stray}"\t

        """,
      stderr: "2 to rename, 0 to keep, 2 to hold; 0 would lose information\n",
    }
  })
}

test "a plan warns if an ignored column may have been meant as a key" with scenarios {
  log = "Roll,Cam,Clip,Scene,Take,,\"Notes, sound\"\n1,B,2,12,3,,\n"
  with_tool(() => {
    expect run_plan(original, editorial, "B001C002.mov\n", log) == CommandResult {
      stdout: "rename\tB001C002.mov\tHL-012-3B.mov\tloses reel=1, clip=2\tscene=12, take=3\n",
      stderr: """
        the log has no column for camera, reel; ignoring Roll, Cam, "Notes, sound"
        1 to rename, 0 to keep, 0 to hold; 1 would lose information

        """,
    }
  })
}

test "a warning is one line, with the fields in the name's order and every heading" with scenarios {
  from = original.replace(`{camera}{reel}`, `{reel}{camera}`)
  log = "Clip,\"Camera\nletter\",Scene,Take,Notes,Notes\n"
  with_tool(() => {
    expect run_plan(from, editorial, "", log).stderr == """
      the log has no column for reel, camera; ignoring Camera\u{fffd}letter, Notes, Notes
      0 to rename, 0 to keep, 0 to hold; 0 would lose information

      """
  })
}

test "joined logs can't swap scene and take" with scenarios {
  log = "Camera,Reel,Clip,Scene,Take\nA,1,2,12,3\nCamera,Reel,Clip,Take,Scene\nA,1,3,4,12\n"
  with_tool(() => {
    expect run_plan(original, editorial, "A001C002.mov\nA001C003.mov\n", log)
      == failure(2, "day.csv:3: these headings differ from those on line 1")
  })
}

test "joined logs are read as one if their fields are in the same columns" with scenarios {
  log = "Camera\u{a0},Reel,Clip,Scene,Take,Notes\nB,1,2,12,3,camera\n"
    + "\u{feff}CAMERA,reel,Clip,Scene,Take,Remarks\nA,1,3,12,4,\n"
  list = "A001C002.mov\nB001C002.mov\nA001C003.mov\n"
  with_tool(() => {
    expect run_plan(original, editorial, list, log) == CommandResult {
      exit_code: 1,
      stdout: """
        hold\tA001C002.mov\t\tit isn't in the log\t
        rename\tB001C002.mov\tHL-012-3B.mov\tloses reel=1, clip=2\tscene=12, take=3
        rename\tA001C003.mov\tHL-012-4A.mov\tloses reel=1, clip=3\tscene=12, take=4

        """,
      stderr: "2 to rename, 0 to keep, 1 to hold; 2 would lose information\n",
    }
  })
}

test "later headings add nothing to the warning, and a row that names one field twice is data"
    with scenarios {
  log = """
    Cam,Reel,Clip,Take,Scene,Notes
    A,1,2,3,12,take
    Unit,REEL,clip,take,scene,Remarks
    A,1,3,4,12,
    take,1,9,1,14,Take
    """
  with_tool(() => {
    expect run_plan(original, editorial, "A001C002.mov\nA001C003.mov\n", log) == CommandResult {
      stdout: """
        rename\tA001C002.mov\tHL-012-3A.mov\tloses reel=1, clip=2\tscene=12, take=3
        rename\tA001C003.mov\tHL-012-4A.mov\tloses reel=1, clip=3\tscene=12, take=4

        """,
      stderr: "the log has no column for camera; ignoring Cam, Notes\n"
        + "2 to rename, 0 to keep, 0 to hold; 2 would lose information; 1 unmatched in the log\n",
    }
  })
}
