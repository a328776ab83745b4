// One convention's parser, connected to another's formatter. Fields are matched by their names.
part proofs/converter

import ./convention { Convention, Written, is_divided }
import ./field { Fields, are_compatible, is_difference, is_part_of }
import ./listing { name_in }
import ./shot_log { ShotLog }

pub type Converter {
  pub readonly source: Convention,
  pub readonly target: Convention,
  pub readonly log: ShotLog?,
}

// A clip's new name, the old name's fields that it lacks, and its own that the old name lacks.
pub data Converted { name: Text, lost: Fields, gained: Fields }

// Fields that every new name needs, and that neither an old name nor the log can have.
pub data NoSourceFor { names: List<Text> }

pub fn Converter.new(
  take source: Convention,
  take target: Convention,
  take log: ShotLog? = none,
) -> Converter {
  claim if succeeds {
    identical(result.source, old source)
      and identical(result.target, old target)
      and identical(result.log, old log)
  }

  var known = Set.of(source.pattern.field_names())
  if log is some(shots) { known.extend(shots.value_names) }
  unknown = target.pattern.required_field_names().filter(name => not known.has(name))
  if not unknown.is_empty() { fail NoSourceFor { names: unknown } }
  Converter { source, target, log }
}

pub fn Converter.convert(self, old_name: Str) -> Converted {
  claim if succeeds {
    @source.read(old_name) succeeds and @target.read(result.name) never fails
  }

  // The new name never contradicts the old one, and just what it loses and gains is reported.
  claim if succeeds and @source.read(old_name) returns found {
    if @target.read(result.name) returns carried {
      are_compatible(found, carried)
        and is_difference(result.lost, found, carried)
        and is_difference(result.gained, carried, found)
    }
  }

  // Without a log, the new name says nothing that the old one didn't. With one, the clip has a row,
  // and each of its rows has all that was gained and doesn't contradict the new name.
  claim if succeeds and @source.read(old_name) returns found {
    if @target.read(result.name) returns carried {
      match @log {
        none => is_divided(found, carried, result.lost)
        some(shots) => not shots.has_discrepancy(found) and every row in shots.rows {
          if shots.is_for(row, found) {
            is_part_of(result.gained, row.fields) and are_compatible(row.fields, carried)
          }
        }
      }
    }
  }

  // It only fails if the old name can't be read, its rows are unsound, or what they and the name
  // say can't be written.
  claim if @source.read(old_name) returns found and @added_by_log(found) returns added {
    if @target.write_what_fits(extended(found, added)) returns _ { succeeds }
  }

  // If there's a new name that says all that the old one and any row do, the clip gets it and loses
  // nothing.
  claim every new_name: Text {
    if @source.read(old_name) returns found and @added_by_log(found) returns added {
      if @target.read(new_name) returns same and same == extended(found, added) {
        succeeds and result.name == new_name and result.lost.is_empty()
      }
    }
  }

  own = @source.read(old_name)
  from_log = @added_by_log(own)
  spec in_name = own
  known = extended(own, from_log)
  Written { name, carried, left_out } = @target.write_what_fits(known)

  // A logged value that the new name has no place for isn't a loss.
  spec unwritten = left_out
  lost = without(left_out, from_log)
  gained = carried.filter((key, _) => from_log.has(key))
  proof changes_are_reported(in_name, from_log, known, carried, unwritten, lost, gained)
  prove if @log is some(shots) and shots.fields_for(in_name) returns logged {
    is_part_of(gained, logged) and are_compatible(logged, carried)
  } by {
    if @log is some(shots) and shots.fields_for(in_name) returns logged {
      row_is_kept_to(in_name, logged, from_log, carried, gained)
    }
  }

  Converted { name, lost, gained }
}

// The fields that the clip's rows have and its name lacks. It fails if they contradict the name, so
// neither ever overrules the other.
fn Converter.added_by_log(self, own: Fields) -> Fields {
  claim match @log {
    none => succeeds and result.is_empty()
    some(shots) => fails == shots.has_discrepancy(own)
      and if succeeds { is_difference(result, shots.fields_for(own), own) }
  }

  log = @log else return Map()
  without(log.fields_for(own), own)
}

fn without(take fields: Fields, other: Fields) -> Fields {
  claim is_difference(result, old fields, other)

  fields.retain((key, _) => not other.has(key))
  fields
}

fn extended(take fields: Fields, added: Fields) -> Fields {
  proved require every key, _ in added { not fields.has(key) }
  claim every key: Text {
    result.get(key) == if added.has(key) { added.get(key) } else { (old fields).get(key) }
  }

  claim if added.is_empty() { identical(result, old fields) }

  for key, value in added { fields[key] = value }
  fields
}

// How many of the log's rows belong to none of the listed clips.
pub fn Converter.count_unmatched(self, lines: [Text]) -> Int {
  log = @log else return 0
  log.count_unmatched(lines.filter_map(line => @readable_fields(name_in(line))))
}

fn Converter.readable_fields(self, old_name: Str) -> Fields? {
  @source.read(old_name) catch _ { return none }
}
