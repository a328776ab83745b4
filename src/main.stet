// The command line. This is the only module that reads files or prints.
import cli
import io
import system
import ./convention { Convention, NoPlaceFor, NotAFileName }
import ./converter { Converter }
import ./description
import ./field { Fields }
import ./log_file
import ./reader { Mismatch }
import ./report
import ./shot_log { ShotLog }
import ./wording
import ./writer { Unwritable }

// Writes and reads clip names by a convention, and plans renames from one convention to another.
type Command =
  | check(convention: cli.File)  // check that a convention's names can always be read
  | write(convention: cli.File, fields: List<Text>)  // print the name for some FIELD=VALUE pairs
  | read(convention: cli.File, name: Text)  // print the fields of a name
  | plan(from: cli.File, to: cli.File, list: cli.FileOrDash?, Plan)  // propose new names for clips

data Plan {
  log: cli.File?,  // take the fields that old names lack from this CSV shot log
}

Command is cli.Cli
Plan is cli.Cli { log as "--log LOG" }

type Failure = refused(Text) | bad_input(Text)

const exit_refused: u8 = 1
const exit_trouble: u8 = 2

spec fn ended(lines: [Text]) -> [u8] { lines.flat_map(line => "{line}\n".bytes) }

// Fails if any output is lost, so that half a plan can't pass for a whole one.
fn print_lines(lines: [Text]) {
  claim if succeeds { io.printed() == ended(lines) }

  io.with_stdout(add => {
    for line in lines { add("{line}\n") }
  })
}

fn located(file: cli.File, line: Int?, message: Str) -> Text {
  if line is some(number) {
    "{file.text()}:{number}: {message}"
  } else {
    "{file.text()}: {message}"
  }
}

fn load(file: cli.File) -> Convention {
  source = io.read_text(file.path())
  description.compile(source) catch refusal {
    fail Failure.refused(located(file, refusal.line, refusal.message))
  }
}

fn check_convention(file: cli.File) {
  names = load(file).pattern.field_names()
  print_lines(["ok: every name has one reading of {names.join(", ")}"])
}

fn parse_fields(arguments: [Text]) -> Fields {
  var fields: Fields = Map()
  for argument in arguments {
    (name, some(value)) =
      argument.cut('=') else fail Failure.bad_input("expected FIELD=VALUE, but got \"{argument}\"")
    if fields.has(name) { fail Failure.bad_input("{name} is given twice") }
    fields[name] = value
  }

  fields
}

fn write_name(naming: Convention, fields: Fields) {
  name = naming.write(fields) catch e {
    fail Failure.refused(match e {
      Unwritable(problem) => wording.unwritable(naming.pattern, problem)
      NoPlaceFor(left) => wording.no_place(naming.pattern, left.names)
      NotAFileName(problem) => wording.not_a_file_name(problem)
    })
  }

  print_lines([name])
}

fn read_name(naming: Convention, name: Str) {
  fields = naming.read(name) catch e {
    fail Failure.refused(match e {
      Mismatch(problem) => wording.mismatch(naming.pattern, problem)
      NotAFileName(problem) => wording.not_a_file_name(problem)
    })
  }

  print_lines(fields.map((key, value) => "{key}={value}"))
}

fn load_log(file: cli.File, source: Convention, target: Convention) -> ShotLog {
  contents = io.read(file.path())
  log_file.parse(contents, source.pattern, target.pattern) catch bad {
    fail Failure.bad_input(located(file, bad.line, bad.message))
  }
}

fn connect(from: cli.File, to: cli.File, log: cli.File?) -> Converter {
  source = load(from)
  target = load(to)
  shots = log.map(file => load_log(file, source, target))
  Converter(source, target, shots) catch converter.NoSourceFor(missing) {
    lack = match log {
      some(file) => "neither {from.text()} nor {file.text()} has"
      none => "{from.text()} doesn't have"
    }

    fail Failure.refused("{to.text()} needs {missing.names.join(", ")}, which {lack}")
  }
}

fn read_list(list: cli.FileOrDash?) -> List<Text> {
  var listed = List<Text>(), line_number = 0
  io.reader_or_stdin(list?.path()).each_line(line => {
    line_number += 1
    text = line.utf8() else fail Failure.bad_input("line {line_number} of the list isn't UTF-8")
    if not text.is_empty() { listed.push(text) }
  })

  listed
}

fn print_plan(connection: Converter, listed: [Text]) -> u8 {
  // Each row is printed once, in order, and nothing else is.
  claim if succeeds {
    io.printed() == ended(report.rows(connection, listed).map(row => row.line()))
  }

  claim if succeeds {
    result == if report.rows(connection, listed).any(row => row.action == :hold) { 1 } else { 0 }
  }

  rows = report.rows(connection, listed)
  print_lines(rows.map(row => row.line()))
  if report.log_warning(connection) is some(warning) { io.print_error(warning) }
  io.print_error(report.summary(rows, connection.count_unmatched(listed)))
  if rows.any(row => row.action == :hold) { exit_refused } else { 0 }
}

fn run(command: Command) -> u8 {
  match command {
    :check(file) => check_convention(file)
    :write(file, arguments) => write_name(load(file), parse_fields(arguments))
    :read(file, name) => read_name(load(file), name)
    :plan(from, to, list, options) =>
      return print_plan(connect(from, to, options.log), read_list(list))
  }

  0
}

fn complain(exit_code: u8, message: Str) -> u8 {
  io.report(exit_code, "clipnames: {system.unquoted_line(message)}")
}

fn main() -> u8 {
  command = cli.read<Command>("clipnames") catch e { return cli.report(e) }
  run(command) catch e {
    match e {
      Failure(:refused(message)) => complain(exit_refused, message)
      Failure(:bad_input(message)) => complain(exit_trouble, message)
      io.Error(problem) => complain(exit_trouble, "{problem}")
    }
  }
}
