// One convention's parser, connected to another's formatter. Fields are matched by their names.
import ./convention { Convention, Written, is_divided }
import ./field { Fields }
import ./pattern { required_fields }
import ./shot_log { ShotLog }

pub type Converter {
  pub readonly source: Convention,
  pub readonly target: Convention,
  pub readonly log: ShotLog?,
}

// A clip's new name, the old name's fields that it lacks, and its own that the old name lacks.
pub data Converted { name: Text, lost: Fields, gained: Fields }

// Fields that every new name needs, and that neither an old name nor the log can have.
pub data NoSourceFor { names: List<Text> }

pub fn Converter.new(
  take source: Convention,
  take target: Convention,
  take log: ShotLog? = none,
) -> Converter {
  claim if succeeds {
    identical(result.source, old source)
      and identical(result.target, old target)
      and identical(result.log, old log)
  }

  var known = Set.of(source.pattern.field_names())
  if log is some(shots) { known.extend(shots.value_names) }
  needed = required_fields(target.pattern.steps, 0, target.pattern.steps.size)
  unknown = needed.filter(name => not known.has(name))
  if not unknown.is_empty() { fail NoSourceFor { names: unknown } }
  Converter { source, target, log }
}

pub fn Converter.convert(self, old_name: Str) -> Converted {
  claim if succeeds {
    @source.read(old_name) succeeds and @target.read(result.name) never fails
  }

  // The new name says nothing that the old one didn't, and all that it doesn't say is reported.
  claim if succeeds and @log is none {
    if @target.read(result.name) returns carried {
      is_divided(@source.read(old_name), carried, result.lost)
    }
  }

  // It only fails if the old name can't be read, or its fields can't be written.
  claim if @log is none and @source.read(old_name) returns found {
    if @target.write_what_fits(found) returns _ { succeeds }
  }

  // If there's a new name that says all that the old one did, the clip gets it and loses nothing.
  claim every new_name: Text {
    if @log is none and @source.read(old_name) returns found {
      if @target.read(new_name) returns same {
        if same == found {
          succeeds and result.name == new_name and result.lost.is_empty()
        }
      }
    }
  }

  own = @source.read(old_name)
  log = @log else {
    Written { name, left_out, .. } = @target.write_what_fits(own)
    return Converted { name, lost: left_out, gained: Map() }
  }

  written = @target.write_what_fits(together(own, log.fields_for(own)))
  Converted {
    name: written.name,
    lost: own.filter((key, _) => not written.carried.has(key)),
    gained: written.carried.filter((key, _) => not own.has(key)),
  }
}

fn together(take fields: Fields, logged: Fields) -> Fields {
  for key, value in logged { fields[key] = value }
  fields
}

// How many of the log's rows belong to none of these clips.
pub fn Converter.count_unmatched(self, old_names: [Text]) -> Int {
  log = @log else return 0
  log.count_unmatched(old_names.filter_map(name => @readable_fields(name)))
}

fn Converter.readable_fields(self, old_name: Str) -> Fields? {
  @source.read(old_name) catch _ { return none }
}
