// Runs the real main on a simulated machine. The tests in commands/ use these helpers, and have a
// file for each subject.
import server/scenarios { CommandResult, run_command }
import ./commands/samples { camera, editorial, slate, vague }

pub fn with_tool(scene: fn()) {
  scenarios.run(
    main,
    autostart: false,
    files: [
      ("camera", camera),
      ("editorial", editorial),
      ("slate", slate),
      ("vague", vague),
      ("empty", ""),
    ],
    scene,
  )
}

// Plans a change between two descriptions, which it saves as from and to. Any log is day.csv.
pub fn run_plan(from: Str, to: Str, list: Str, log: Str? = none) -> CommandResult {
  scenarios.write_file("from", from)
  scenarios.write_file("to", to)
  contents = log else return run_command("plan from to", input: list)
  scenarios.write_file("day.csv", contents)
  run_command("plan from to --log day.csv", input: list)
}

pub fn failure(exit_code: u8, message: Str) -> CommandResult {
  CommandResult { exit_code, stderr: "clipnames: {message}\n" }
}

test "bad arguments and files are reported" with scenarios {
  with_tool(() => {
    expect run_command("check empty") == failure(1, "empty: there's no name line")
    expect run_command("check gone") == failure(2, `"gone": no such file or folder`)
    expect run_command("write camera reel") == failure(2, `expected FIELD=VALUE, but got "reel"`)
    expect run_command("write camera reel=1 reel=2") == failure(2, "reel is given twice")
    expect run_command("").exit_code == 2
  })
}
