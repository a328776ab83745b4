// A shot log's rows, and what they say about a clip.
import ./field { Fields, are_compatible }

// The fields are in the order of their columns, and an empty cell has none.
pub data LogRow { line: Size, fields: Fields }

pub type ShotLog {
  pub readonly key_names: List<Text>,
  pub readonly value_names: List<Text>,
  pub readonly rows: List<LogRow>,
  pub readonly missing_keys: List<Text>,      // Fields that would be keys if they had a column.
  pub readonly ignored_headings: List<Text>,  // Empty ones are left out.
  groups: Map<List<Text?>, Group>,
}
  claim is_index(@groups, @key_names, @rows, @rows.size)

// Of the rows that have one key, the position of the first, and of the first that differs from it.
data Group { first: Size, differing: Size? = none }

// Why the log can't be used for a clip.
pub type Discrepancy =
  | no_row
  | rows_differ(line: Size, other_line: Size)
  | contradicts(name: Text, in_name: Text, in_log: Text)

// Whether a row is one of a clip's own.
pub spec fn ShotLog.is_for(self, row: LogRow, clip: Fields) -> Bool {
  every name in @key_names { row.fields.get(name) == clip.get(name) }
}

// Whether the clip has no row, two that differ, or one that contradicts its name.
pub spec fn ShotLog.has_discrepancy(self, clip: Fields) -> Bool {
  (every row in @rows { not @is_for(row, clip) })
    or (any row in @rows {
      any other in @rows {
        @is_for(row, clip) and @is_for(other, clip) and row.fields != other.fields
      }
    })
    or any row in @rows { @is_for(row, clip) and not are_compatible(clip, row.fields) }
}

pub fn ShotLog.new(
  take key_names: List<Text>,
  take value_names: List<Text>,
  take rows: List<LogRow>,
  take missing_keys: List<Text> = [],
  take ignored_headings: List<Text> = [],
) -> ShotLog {
  claim result.key_names == old key_names and identical(result.rows, old rows)

  var groups = Map<List<Text?>, Group>()
  for at, row in rows {
    invariant is_index(groups, key_names, rows, at)

    edit group = groups.get_or_insert(key_of(key_names, row.fields), Group { first: at })
    if group.differing is none and row.fields != rows[group.first].fields { group.differing = at }
  }

  ShotLog { key_names, value_names, rows, missing_keys, ignored_headings, groups }
}

fn key_of(key_names: [Text], fields: Fields) -> List<Text?> {
  claim has_key(key_names, fields, result)

  key_names.map(name => copy fields.get(name))
}

spec fn has_key(key_names: [Text], fields: Fields, key: [Text?]) -> Bool {
  key.size == key_names.size and every at, name in key_names { key[at] == fields.get(name) }
}

// Whether the map has the right group for each key of the first `count` rows, and no others.
spec fn is_index(
  groups: Map<List<Text?>, Group>,
  key_names: [Text],
  rows: [LogRow],
  count: Int,
) -> Bool {
  count <= rows.size
    and (every at in 0..count {
      any key, _ in groups { has_key(key_names, rows[at].fields, key) }
    })
    and every key, group in groups { is_group(group, key, key_names, rows, count) }
}

spec fn is_group(
  group: Group,
  key: [Text?],
  key_names: [Text],
  rows: [LogRow],
  count: Int,
) -> Bool {
  group.first < count <= rows.size
    and has_key(key_names, rows[group.first].fields, key)
    and (if group.differing is some(other) {
      group.first < other < count
        and has_key(key_names, rows[other].fields, key)
        and rows[other].fields != rows[group.first].fields
    })
    and every at in 0..(group.differing else count) {
      if has_key(key_names, rows[at].fields, key) {
        at >= group.first and rows[at].fields == rows[group.first].fields
      }
    }
}

// Returns the fields that all of the clip's rows have, given those of its name.
pub fn ShotLog.fields_for(self, clip: Fields) -> Fields {
  claim fails == @has_discrepancy(clip)
  claim if succeeds { are_compatible(clip, result) }
  claim if succeeds {
    every row in @rows {
      if @is_for(row, clip) { row.fields == result }
    }
  }

  group = @groups.get(key_of(@key_names, clip)) else fail Discrepancy.no_row
  first = @rows[group.first]
  if group.differing is some(other) { fail Discrepancy.rows_differ(first.line, @rows[other].line) }
  for name, in_log in first.fields {
    if clip.get(name) is some(in_name) and in_name != in_log {
      fail Discrepancy.contradicts(name, in_name, in_log)
    }
  }

  prove @is_for(first, clip) and are_compatible(clip, first.fields)
  prove every row in @rows {
    if @is_for(row, clip) { row.fields == first.fields }
  }

  prove every row in @rows {
    if @is_for(row, clip) { are_compatible(clip, row.fields) }
  }

  prove every row in @rows {
    every other in @rows {
      if @is_for(row, clip) and @is_for(other, clip) { row.fields == other.fields }
    }
  } by {
    both_equal(row.fields, other.fields, first.fields)
  }

  first.fields
}

proof fn both_equal(one: Fields, other: Fields, third: Fields) {
  claim if one == third and other == third { one == other }
}

pub fn ShotLog.count_unmatched(self, clips: [Fields]) -> Int {
  claim result == @rows.count(row => not any clip in clips { @is_for(row, clip) })

  listed = Set.of(clips.map(clip => key_of(@key_names, clip)))
  prove every row in @rows {
    if listed.has(key_of(@key_names, row.fields)) {
      any clip in clips { @is_for(row, clip) }
    }
  }

  prove every row in @rows {
    every clip in clips {
      if @is_for(row, clip) { listed.has(key_of(@key_names, row.fields)) }
    }
  }

  @rows.count(row => not listed.has(key_of(@key_names, row.fields)))
}
