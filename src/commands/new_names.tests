// The new names that a plan refuses: those that clash, are too long, or name no file.
import server/scenarios { CommandResult, run_command }
import ../main { run_plan, with_tool }
import ./samples {
  bare_title, camera, letters, like_12_03_mxf, like_s12t03_mxf, scene_and_take_fields, titled_reel,
}

const any_title = "name \{title\}\nfield title text 1+ a-z A-Z . space"
const prefixed = "name PREFIX_\{a\}.mov\nfield a text 1+ a-z A-Z é"

test "a change of case is a rename, and a name that's listed twice is held" with scenarios {
  with_tool(() => {
    capitals = camera.replace(".mov", ".MOV")
    expect run_plan(camera, capitals, "A007_S1.mov\nA007_S2.mov\nA007_S1.mov") == CommandResult {
      exit_code: 1,
      stdout: """
        hold\tA007_S1.mov\t\tit's listed more than once
        rename\tA007_S2.mov\tA007_S2.MOV\t
        hold\tA007_S1.mov\t\tit's listed more than once

        """,
      stderr: "1 to rename, 0 to keep, 2 to hold; 0 would lose information\n",
    }
  })
}

test "two clips can't swap names" with scenarios {
  swapped = `name {take}_{scene}.mxf` + scene_and_take_fields
  list = "01_02.mxf\n02_01.mxf\n03_03.mxf\n04_05.mxf\n04_05.mxf\n06_07.mxf\n"
  with_tool(() => {
    expect run_plan(like_12_03_mxf, swapped, list) == CommandResult {
      exit_code: 1,
      stdout: """
        hold\t01_02.mxf\t\t02_01.mxf would clash with the clip 02_01.mxf
        hold\t02_01.mxf\t\t01_02.mxf would clash with the clip 01_02.mxf
        keep\t03_03.mxf\t03_03.mxf\t
        hold\t04_05.mxf\t\tit's listed more than once
        hold\t04_05.mxf\t\tit's listed more than once
        rename\t06_07.mxf\t07_06.mxf\t

        """,
      stderr: "1 to rename, 1 to keep, 4 to hold; 0 would lose information\n",
    }
  })
}

test "two clips aren't given names that differ only in a final dot" with scenarios {
  with_tool(() => {
    versioned = any_title.replace(`{title}`, `{title}_v{version}`) + "\nfield version number 1"
    list = "pickup_v1\npickup._v2\n.pickup_v3\npick.up_v4\nwild._v5\n"
    printed = run_plan(versioned, any_title, list)
    expect printed.stdout == """
      hold\tpickup_v1\t\tpickup would clash with the clip pickup._v2
      hold\tpickup._v2\t\tpickup. would clash with the clip pickup_v1
      rename\t.pickup_v3\t.pickup\tloses version=3
      rename\tpick.up_v4\tpick.up\tloses version=4
      rename\twild._v5\twild.\tloses version=5

      """
    expect printed.exit_code == 1
  })
}

test "listed names clash if they differ in case and in final dots and spaces" with scenarios {
  with_tool(() => {
    printed = run_plan(any_title, any_title, "slate\nSLATE. .\nwild.\n")
    expect printed.stdout == """
      hold\tslate\t\tslate would clash with the clip SLATE. .
      hold\tSLATE. .\t\tSLATE. . would clash with the clip slate
      keep\twild.\twild.\t

      """
    expect printed.exit_code == 1
  })
}

test "names clash whatever their folders are" with scenarios {
  other = each("", "./card1/", "card1//", "CARD1/", "/Volumes/Day 3/card1/", "card2/")
  list = "card1/12_03.mxf\n{other}12_03.mxf\ncard1/12_04.mxf\n{other}s12t04.MXF\n"
  with_tool(() => {
    expect run_plan(like_12_03_mxf, like_s12t03_mxf, list).stdout == """
      hold\tcard1/12_03.mxf\t\tS12T03.mxf would clash with the clip {other}12_03.mxf
      hold\t{other}12_03.mxf\t\tS12T03.mxf would clash with the clip card1/12_03.mxf
      hold\tcard1/12_04.mxf\t\tS12T04.mxf would clash with the clip {other}s12t04.MXF
      hold\t{other}s12t04.MXF\t\texpected scene (2 digits) at "s12t04.MXF"

      """
    expect run_plan(like_12_03_mxf, like_s12t03_mxf, "{other}12_03.mxf\n".repeat(2)).stdout
      == "hold\t{other}12_03.mxf\t\tit's listed more than once\n".repeat(2)
  })
}

test "a byte-order mark where two lists were joined doesn't hide a clip" with scenarios {
  with_tool(() => {
    joined = "\u{feff}A007_S12T03.mov\r\n" + "\u{feff}HL-012-3A.mov\r\n"
    expect run_command("plan camera editorial", input: joined).stdout.lines()[0]
      == "hold\tA007_S12T03.mov\t\tHL-012-3A.mov would clash with the clip \u{feff}HL-012-3A.mov"
  })
}

test "a clip is held if its new name has more than 255 bytes" with scenarios {
  names = ["a".repeat(250), "b".repeat(244), "c".repeat(245), "é".repeat(122), "é".repeat(123)]
  with_tool(() => {
    printed = run_plan(letters, prefixed, names.join("\n"))
    expect printed.stdout == """
      hold\t{names[0]}\t\tthe new name has 261 bytes, and 255 is the most
      rename\t{names[1]}\tPREFIX_{names[1]}.mov\t
      hold\t{names[2]}\t\tthe new name has 256 bytes, and 255 is the most
      rename\t{names[3]}\tPREFIX_{names[3]}.mov\t
      hold\t{names[4]}\t\tthe new name has 257 bytes, and 255 is the most

      """
    expect printed.exit_code == 1
  })
}

test "a new name that clashes and is too long has the clash's note" with scenarios {
  lower = "a".repeat(250)
  upper = "A".repeat(250)
  with_tool(() => {
    printed = run_plan(letters, prefixed, "{lower}\n{upper}\n")
    expect printed.stdout == """
      hold\t{lower}\t\tPREFIX_{lower}.mov would clash with the clip {upper}
      hold\t{upper}\t\tPREFIX_{upper}.mov would clash with the clip {lower}

      """
    expect printed.exit_code == 1
  })
}

test "a new name that's too long still clashes with one that isn't" with scenarios {
  dots = ".".repeat(255)
  with_tool(() => {
    expect run_plan(titled_reel, bare_title, "a_1\na{dots}_2").stdout == """
      hold\ta_1\t\ta would clash with the clip a{dots}_2
      hold\ta{dots}_2\t\ta{dots} would clash with the clip a_1

      """
  })
}

test "a long name can be kept, shortened, written and read" with scenarios {
  long = "é".repeat(130)
  noted = letters.replace(`{a}`, `{a}[_{note}]`) + "\nfield note text 1+ a-z A-Z é"
  with_tool(() => {
    expect run_plan(noted, letters, "{long}\nslate_{long}\n") == CommandResult {
      stdout: "keep\t{long}\t{long}\t\nrename\tslate_{long}\tslate\tloses note={long}\n",
      stderr: "1 to rename, 1 to keep, 0 to hold; 1 would lose information\n",
    }

    scenarios.write_file("letters", letters)
    expect run_command("write letters a={long}") == CommandResult { stdout: "{long}\n" }
    expect run_command("read letters {long}") == CommandResult { stdout: "a={long}\n" }
  })
}

test "a plan doesn't rename anything to or from . or .." with scenarios {
  with_tool(() => {
    expect run_plan(titled_reel, bare_title, "._1\n.._2\n..._3\n.a_4").stdout == """
      hold\t._1\t\t"." can't be a file's name
      hold\t.._2\t\t".." can't be a file's name
      rename\t..._3\t...\tloses reel=3
      rename\t.a_4\t.a\tloses reel=4

      """

    // This is what `ls -a` lists.
    expect run_plan(bare_title, bare_title.replace("name ", "name X"), ".\n..\na").stdout == """
      hold\t.\t\t"." can't be a file's name
      hold\t..\t\t".." can't be a file's name
      rename\ta\tXa\t

      """
  })
}
