// One convention's parser, connected to another's formatter. Fields are matched by their names.
import ./convention { Convention, Written, is_divided }
import ./field { Fields, are_compatible, is_difference, is_part_of }
import ./listing { name_in }
import ./shot_log { ShotLog }

pub type Converter {
  pub readonly source: Convention,
  pub readonly target: Convention,
  pub readonly log: ShotLog?,
}

// A clip's new name, the old name's fields that it lacks, and its own that the old name lacks.
pub data Converted { name: Text, lost: Fields, gained: Fields }

// Fields that every new name needs, and that neither an old name nor the log can have.
pub data NoSourceFor { names: List<Text> }

pub fn Converter.new(
  take source: Convention,
  take target: Convention,
  take log: ShotLog? = none,
) -> Converter {
  claim if succeeds {
    identical(result.source, old source)
      and identical(result.target, old target)
      and identical(result.log, old log)
  }

  var known = Set.of(source.pattern.field_names())
  if log is some(shots) { known.extend(shots.value_names) }
  unknown = target.pattern.required_field_names().filter(name => not known.has(name))
  if not unknown.is_empty() { fail NoSourceFor { names: unknown } }
  Converter { source, target, log }
}

pub fn Converter.convert(self, old_name: Str) -> Converted {
  claim if succeeds {
    @source.read(old_name) succeeds and @target.read(result.name) never fails
  }

  // The new name never contradicts the old one, and just what it loses and gains is reported.
  claim if succeeds and @source.read(old_name) returns found {
    if @target.read(result.name) returns carried {
      are_compatible(found, carried)
        and is_difference(result.lost, found, carried)
        and is_difference(result.gained, carried, found)
    }
  }

  // The clip has a row. Each of its rows has all that was gained, and doesn't contradict the new
  // name.
  claim if succeeds and @log is some(shots) and @source.read(old_name) returns found {
    if @target.read(result.name) returns carried {
      not shots.has_discrepancy(found) and every row in shots.rows {
        if shots.is_for(row, found) {
          is_part_of(result.gained, row.fields) and are_compatible(row.fields, carried)
        }
      }
    }
  }

  // If its rows are sound, it only fails if the name's fields and the row's can't be written.
  claim if @log is some(shots) and @source.read(old_name) returns found {
    if shots.fields_for(found) returns logged {
      if @target.write_what_fits(together(found, logged)) returns _ { succeeds }
    }
  }

  // If there's a new name that says all that the old one and its row do, the clip gets it.
  claim every new_name: Text {
    if @log is some(shots) and @source.read(old_name) returns found {
      if shots.fields_for(found) returns logged and @target.read(new_name) returns same {
        if same == together(found, logged) { succeeds and result.name == new_name }
      }
    }
  }

  // Without a log, the new name says nothing that the old one didn't, and all that it doesn't say
  // is reported.
  claim if succeeds and @log is none {
    if @target.read(result.name) returns carried {
      is_divided(@source.read(old_name), carried, result.lost)
    }
  }

  // It then only fails if the old name can't be read, or its fields can't be written.
  claim if @log is none and @source.read(old_name) returns found {
    if @target.write_what_fits(found) returns _ { succeeds }
  }

  // If there's a new name that says all that the old one did, the clip gets it and loses nothing.
  claim every new_name: Text {
    if @log is none and @source.read(old_name) returns found {
      if @target.read(new_name) returns same {
        if same == found {
          succeeds and result.name == new_name and result.lost.is_empty()
        }
      }
    }
  }

  own = @source.read(old_name)
  log = @log else {
    Written { name, left_out, .. } = @target.write_what_fits(own)
    return Converted { name, lost: left_out, gained: Map() }
  }

  in_log = log.fields_for(own)
  known = together(own, in_log)
  prove are_compatible(own, in_log)
  prove is_part_of(own, known) and is_part_of(in_log, known)
  written = @target.write_what_fits(known)
  prove is_part_of(written.carried, known)
  prove are_compatible(own, written.carried)
  prove are_compatible(in_log, written.carried)
  prove every key, value in written.carried { own.has(key) or in_log.get(key) == value }
  Converted {
    name: written.name,
    lost: own.filter((key, _) => not written.carried.has(key)),
    gained: written.carried.filter((key, _) => not own.has(key)),
  }
}

fn together(take fields: Fields, logged: Fields) -> Fields {
  claim every key: Text {
    result.get(key) == if logged.has(key) { logged.get(key) } else { (old fields).get(key) }
  }

  for key, value in logged { fields[key] = value }
  fields
}

// How many of the log's rows belong to none of the listed clips.
pub fn Converter.count_unmatched(self, lines: [Text]) -> Int {
  log = @log else return 0
  log.count_unmatched(lines.filter_map(line => @readable_fields(name_in(line))))
}

fn Converter.readable_fields(self, old_name: Str) -> Fields? {
  @source.read(old_name) catch _ { return none }
}
