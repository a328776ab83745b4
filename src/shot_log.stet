// A shot log's rows, and what they say about a clip.
import ./field { Fields }

// The fields are in the order of their columns, and an empty cell has none.
pub data LogRow { line: Size, fields: Fields }

pub type ShotLog {
  pub readonly key_names: List<Text>,
  pub readonly value_names: List<Text>,
  pub readonly rows: List<LogRow>,
  groups: Map<List<Text?>, Group>,
}

// Of the rows that have one key, the position of the first, and of the first that differs from it.
data Group { first: Size, differing: Size? = none }

// Why the log can't be used for a clip.
pub type Discrepancy =
  | no_row
  | rows_differ(line: Size, other_line: Size)
  | contradicts(name: Text, in_name: Text, in_log: Text)

pub fn ShotLog.new(
  take key_names: List<Text>,
  take value_names: List<Text>,
  take rows: List<LogRow>,
) -> ShotLog {
  var groups = Map<List<Text?>, Group>()
  for at, row in rows {
    edit group = groups.get_or_insert(key_of(key_names, row.fields), Group { first: at })
    if group.differing is none and row.fields != rows[group.first].fields { group.differing = at }
  }

  ShotLog { key_names, value_names, rows, groups }
}

fn key_of(key_names: [Text], fields: Fields) -> List<Text?> {
  key_names.map(name => copy fields.get(name))
}

// Returns the fields that all of the clip's rows have, given those of its name.
pub fn ShotLog.fields_for(self, clip: Fields) -> Fields {
  group = @groups.get(key_of(@key_names, clip)) else fail Discrepancy.no_row
  first = @rows[group.first]
  if group.differing is some(other) { fail Discrepancy.rows_differ(first.line, @rows[other].line) }
  for name, in_log in first.fields {
    if clip.get(name) is some(in_name) and in_name != in_log {
      fail Discrepancy.contradicts(name, in_name, in_log)
    }
  }

  first.fields
}

pub fn ShotLog.count_unmatched(self, clips: [Fields]) -> Int {
  listed = Set.of(clips.map(clip => key_of(@key_names, clip)))
  @rows.count(row => not listed.has(key_of(@key_names, row.fields)))
}
