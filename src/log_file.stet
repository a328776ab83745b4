// Reads a shot log from CSV. The two conventions decide what each column means.
import csv
import unicode
import ./field { Field, Fields }
import ./pattern { Pattern }
import ./shot_log { LogRow, ShotLog }
import ./unseen { is_space_or_invisible }

pub data BadLog { line: Int?, message: Text }

// What a row means as headings: for each cell, the field that it stands for, if any.
type Layout = List<read Field?>

// The log's first row.
data Headings { line: Int, layout: Layout, ignored: List<Text> }

pub fn parse(contents: [u8], source: Pattern, target: Pattern) -> ShotLog {
  var input = csv.reader(as_text(contents), ',')
  known = known_fields(source, target)
  headings = read_headings(edit input, known)
  names = headings.layout.filter_map(column => copy column?.name)
  possible_keys = source.required_field_names()
  key_names = names.filter(name => possible_keys.has(name))
  if key_names.is_empty() {
    fail BadLog {
      line: headings.line,
      message: "there's no key: expected a column for {possible_keys.join(" or ")}",
    }
  }

  ShotLog(
    key_names,
    value_names: names.filter(name => not possible_keys.has(name)),
    rows: read_rows(edit input, headings, known),
    missing_keys: possible_keys.filter(name => not names.has(name)),
    ignored_headings: headings.ignored,
  )
}

// The fields that a heading can stand for. If both conventions have one, it's the source's.
fn known_fields(source: Pattern, target: Pattern) -> Map<Text, read Field> {
  var known = Map<Text, read Field>()
  for name in source.field_names() + target.field_names() {
    known[name] = (source.field_called(name) else target.field_called(name))
      else panic("one of the two has this field")
  }

  known
}

fn read_headings(edit input: csv.Reader, known: Map<Text, read Field>) -> Headings {
  cells = next_row(edit input) else fail BadLog { line: none, message: "there are no headings" }
  layout = layout_of(cells, known)
  var seen = Set<Text>(), ignored = List<Text>()
  for position, cell in cells {
    if layout[position] is some(column) {
      if not seen.add(column.name) {
        fail BadLog { line: input.line, message: "there are two columns for {column.name}" }
      }
    } else if not as_heading(cell).is_empty() {
      ignored.push(as_heading(cell))
    }
  }

  Headings { line: input.line, layout, ignored }
}

fn read_rows(
  edit input: csv.Reader,
  headings: Headings,
  known: Map<Text, read Field>,
) -> List<LogRow> {
  width = headings.layout.size
  var rows = List<LogRow>()
  while next_row(edit input) is some(cells) {
    if cells.size != width {
      fail BadLog {
        line: input.line,
        message: "expected {width.with_noun("cell", "cells")}, but got {cells.size}",
      }
    }

    // Where two logs were joined, a later row has headings too.
    layout = layout_of(cells, known)
    if not is_row_of_headings(layout) {
      rows.push(LogRow { line: input.line, fields: fields_in(cells, headings.layout) })
    } else if not is_same_layout(layout, headings.layout) {
      fail BadLog {
        line: input.line,
        message: "these headings differ from those on line {headings.line}",
      }
    }
  }

  rows
}

fn layout_of(cells: [Text], known: Map<Text, read Field>) -> Layout {
  cells.map(cell => if cell.is_empty() { none } else { known.get(as_heading(cell).lower_ascii()) })
}

fn as_heading(cell: Str) -> Str { unicode.trim_where(cell, is_space_or_invisible) }

// A value may happen to be a field's name, so it takes two different ones to make a row headings.
fn is_row_of_headings(layout: Layout) -> Bool {
  first = layout.find_where(column => column is not none) else return false
  layout.any(column => column is not none and column?.name != layout[first]?.name)
}

fn is_same_layout(one: Layout, other: Layout) -> Bool {
  one.size == other.size and every at, column in one { column?.name == other[at]?.name }
}

fn fields_in(cells: [Text], layout: Layout) -> Fields {
  var fields: Fields = Map()
  for position, cell in cells {
    if layout[position] is some(column) and not cell.is_empty() {
      fields[column.name] = column.value_in_cell(cell)
    }
  }

  fields
}

fn as_text(contents: [u8]) -> Str {
  if contents.utf8() is some(text) { return text }
  index = contents.split('\n').list().find_where(line => line.utf8() is none)
    else panic("a line break is never inside a character")
  fail BadLog { line: index + 1, message: "the line isn't UTF-8" }
}

// Drops the spaces at each cell's ends, and skips any row that's then empty.
fn next_row(edit input: csv.Reader) -> List<Text>? {
  loop {
    has_row = input.next() catch e {
      fail BadLog { line: input.line, message: "{e.kind.message()}" }
    }

    if not has_row { return none }
    cells = input.row.map(cell => copy cell.trim_chars(" "))
    if cells.any(cell => not cell.is_empty()) { return cells }
  }
}
