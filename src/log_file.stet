// Reads a shot log from CSV. The two conventions decide what each column means.
import csv
import unicode
import ./field { Field, Fields }
import ./pattern { Pattern }
import ./shot_log { LogRow, ShotLog }
import ./unseen { is_space_or_invisible }

pub data BadLog { line: Int?, message: Text }

// A column that isn't ignored.
data Column { position: Size, field: Field }

pub fn parse(contents: [u8], source: Pattern, target: Pattern) -> ShotLog {
  var input = csv.reader(as_text(contents), ',')
  headings = next_row(edit input) else fail BadLog { line: none, message: "there are no headings" }
  first_line = input.line
  columns = find_columns(headings, first_line, source, target)
  names = columns.map(column => copy column.field.name)
  possible_keys = source.required_field_names()
  key_names = names.filter(name => possible_keys.has(name))
  if key_names.is_empty() {
    fail BadLog {
      line: first_line,
      message: "there's no key: expected a column for {possible_keys.join(" or ")}",
    }
  }

  known = Set.of(source.field_names() + target.field_names())
  layout = named_fields(headings, known)
  var rows = List<LogRow>()
  while next_row(edit input) is some(cells) {
    if cells.size != headings.size {
      fail BadLog {
        line: input.line,
        message: "expected {headings.size.with_noun("cell", "cells")}, but got {cells.size}",
      }
    }

    // Where two logs were joined, a later row has headings too.
    named = named_fields(cells, known)
    if not has_different_fields(named) {
      rows.push(LogRow { line: input.line, fields: fields_in(cells, columns) })
    } else if named != layout {
      fail BadLog {
        line: input.line,
        message: "these headings differ from those on line {first_line}",
      }
    }
  }

  value_names = names.filter(name => not possible_keys.has(name))
  missing_keys = possible_keys.filter(name => not names.has(name))
  ShotLog(key_names, value_names, rows, missing_keys, ignored_headings(headings, known))
}

fn as_text(contents: [u8]) -> Str {
  if contents.utf8() is some(text) { return text }
  index = contents.split('\n').list().find_where(line => line.utf8() is none)
    else panic("a line break is never inside a character")
  fail BadLog { line: index + 1, message: "the line isn't UTF-8" }
}

// Drops the spaces at each cell's ends, and skips any row that's then empty.
fn next_row(edit input: csv.Reader) -> List<Text>? {
  loop {
    has_row = input.next() catch e {
      fail BadLog { line: input.line, message: "{e.kind.message()}" }
    }

    if not has_row { return none }
    cells = input.row.map(cell => copy cell.trim_chars(" "))
    if cells.any(cell => not cell.is_empty()) { return cells }
  }
}

fn as_heading(cell: Str) -> Str { unicode.trim_where(cell, is_space_or_invisible) }

// The name of the field that a heading would stand for.
fn name_in_heading(cell: Str) -> Text { as_heading(cell).lower_ascii() }

// The fields that a row's cells would name as headings, by their positions.
fn named_fields(cells: [Text], known: Set<Text>) -> Map<Size, Text> {
  var named = Map<Size, Text>()
  for position, cell in cells {
    name = name_in_heading(cell)
    if known.has(name) { named[position] = name }
  }

  named
}

fn has_different_fields(named: Map<Size, Text>) -> Bool { Set.of(named.values()).size >= 2 }

fn ignored_headings(headings: [Text], known: Set<Text>) -> List<Text> {
  ignored = headings.filter(heading => not known.has(name_in_heading(heading)))
  ignored.map(heading => copy as_heading(heading)).filter(heading => not heading.is_empty())
}

fn find_columns(headings: [Text], line: Int, source: Pattern, target: Pattern) -> List<Column> {
  var columns = List<Column>()
  for position, heading in headings {
    name = name_in_heading(heading)
    found = (source.field_called(name) else target.field_called(name)) else continue
    if columns.any(column => column.field.name == name) {
      fail BadLog { line, message: "there are two columns for {name}" }
    }

    columns.push(Column { position, field: found })
  }

  columns
}

fn fields_in(cells: [Text], columns: [Column]) -> Fields {
  var fields: Fields = Map()
  for column in columns {
    cell = cells[column.position]
    if not cell.is_empty() { fields[column.field.name] = column.field.value_in_cell(cell) }
  }

  fields
}
