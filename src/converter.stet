// One convention's parser, connected to another's formatter. Fields are matched by their names.
import ./convention { Convention, Written, is_divided }
import ./pattern { required_fields }

pub type Converter { pub readonly source: Convention, pub readonly target: Convention }

// Fields that every new name needs, and that no old name has.
pub data NoSourceFor { names: List<Text> }

pub fn Converter.new(take source: Convention, take target: Convention) -> Converter {
  known = Set.of(source.pattern.field_names())
  needed = required_fields(target.pattern.steps, 0, target.pattern.steps.size)
  unknown = needed.filter(name => not known.has(name))
  if not unknown.is_empty() { fail NoSourceFor { names: unknown } }
  Converter { source, target }
}

pub fn Converter.convert(self, old_name: Str) -> Written {
  claim if succeeds {
    @source.read(old_name) succeeds and @target.read(result.name) never fails
  }

  // The new name says nothing that the old one didn't, and all that it doesn't say is reported.
  claim if succeeds {
    if @target.read(result.name) returns carried {
      is_divided(@source.read(old_name), carried, result.left_out)
    }
  }

  @target.write_what_fits(@source.read(old_name))
}
