// The command line. This is the only module that reads files or prints.
import cli
import io
import system
import ./convention { Convention, NoPlaceFor, NotAFileName }
import ./converter { Converter }
import ./description
import ./field { Fields }
import ./reader { Mismatch }
import ./report
import ./wording
import ./writer { Unwritable }

// Writes and reads clip names by a convention, and plans renames from one convention to another.
type Command =
  | check(convention: cli.File)  // check that a convention's names can always be read
  | write(convention: cli.File, fields: List<Text>)  // print the name for some FIELD=VALUE pairs
  | read(convention: cli.File, name: Text)  // print the fields of a name
  | plan(from: cli.File, to: cli.File, list: cli.FileOrDash?)  // propose new names for clips

Command is cli.Cli

type Failure = refused(Text) | bad_input(Text)

const exit_refused: u8 = 1
const exit_trouble: u8 = 2

spec fn ended(lines: [Text]) -> [u8] { lines.flat_map(line => "{line}\n".bytes) }

// Fails if any output is lost, so that half a plan can't pass for a whole one.
fn print_lines(lines: [Text]) {
  claim if succeeds { io.printed() == ended(lines) }

  io.with_stdout(add => {
    for line in lines { add("{line}\n") }
  })
}

fn load(file: cli.File) -> Convention {
  source = io.read_text(file.path())
  description.compile(source) catch refusal {
    place = if refusal.line is some(line) { "{file.text()}:{line}" } else { file.text() }
    fail Failure.refused("{place}: {refusal.message}")
  }
}

fn check_convention(file: cli.File) {
  names = load(file).pattern.field_names()
  print_lines(["ok: every name has one reading of {names.join(", ")}"])
}

fn parse_fields(arguments: [Text]) -> Fields {
  var fields: Fields = Map()
  for argument in arguments {
    (name, some(value)) =
      argument.cut('=') else fail Failure.bad_input("expected FIELD=VALUE, but got \"{argument}\"")
    if fields.has(name) { fail Failure.bad_input("{name} is given twice") }
    fields[name] = value
  }

  fields
}

fn write_name(naming: Convention, fields: Fields) {
  name = naming.write(fields) catch e {
    fail Failure.refused(match e {
      Unwritable(problem) => wording.unwritable(naming.pattern, problem)
      NoPlaceFor(left) => wording.no_place(naming.pattern, left.names)
      NotAFileName(problem) => wording.not_a_file_name(problem)
    })
  }

  print_lines([name])
}

fn read_name(naming: Convention, name: Str) {
  fields = naming.read(name) catch e {
    fail Failure.refused(match e {
      Mismatch(problem) => wording.mismatch(naming.pattern, problem)
      NotAFileName(problem) => wording.not_a_file_name(problem)
    })
  }

  print_lines(fields.map((key, value) => "{key}={value}"))
}

fn connect(source: cli.File, target: cli.File) -> Converter {
  Converter(load(source), load(target)) catch converter.NoSourceFor(missing) {
    names = missing.names.join(", ")
    fail Failure.refused("{target.text()} needs {names}, which {source.text()} doesn't have")
  }
}

fn read_list(list: cli.FileOrDash?) -> List<Text> {
  var names = List<Text>(), line_number = 0
  io.reader_or_stdin(list?.path()).each_line(line => {
    line_number += 1
    name = line.utf8() else fail Failure.bad_input("line {line_number} of the list isn't UTF-8")
    if not name.is_empty() { names.push(name) }
  })

  names
}

fn print_plan(connection: Converter, old_names: [Text]) -> u8 {
  // Each row is printed once, in order, and nothing else is.
  claim if succeeds {
    io.printed() == ended(report.rows(connection, old_names).map(row => row.line()))
  }

  claim if succeeds {
    result == if report.rows(connection, old_names).any(row => row.action == :hold) { 1 } else { 0 }
  }

  rows = report.rows(connection, old_names)
  print_lines(rows.map(row => row.line()))
  io.print_error(report.summary(rows))
  if rows.any(row => row.action == :hold) { exit_refused } else { 0 }
}

fn run(command: Command) -> u8 {
  match command {
    :check(file) => check_convention(file)
    :write(file, arguments) => write_name(load(file), parse_fields(arguments))
    :read(file, name) => read_name(load(file), name)
    :plan(source, target, list) => return print_plan(connect(source, target), read_list(list))
  }

  0
}

fn complain(exit_code: u8, message: Str) -> u8 {
  io.report(exit_code, "clipnames: {system.unquoted_line(message)}")
}

fn main() -> u8 {
  command = cli.read<Command>("clipnames") catch e { return cli.report(e) }
  run(command) catch e {
    match e {
      Failure(:refused(message)) => complain(exit_refused, message)
      Failure(:bad_input(message)) => complain(exit_trouble, message)
      io.Error(problem) => complain(exit_trouble, "{problem}")
    }
  }
}
