// A pattern that has passed the boundary check, with its formatter and its parser.
import system
import ./boundaries { find_ambiguity, is_unambiguous }
import ./field { Fields, is_part_of }
import ./matcher
import ./pattern { Pattern }
import ./reader
import ./tokens { Token, fields_of, follows, joined, name_of }
import ./unseen { is_unseen }
import ./writer

pub type Convention { pub readonly pattern: Pattern }
  claim is_unambiguous(@pattern)
  claim @pattern.is_well_formed()

// A name, the given fields that it carries, in its own order, and those that it doesn't.
pub data Written { name: Text, carried: Fields, left_out: Fields }

// Fields that a name would have had to leave out.
pub data NoPlaceFor { names: List<Text> }

// A name that fits the pattern, and that no file can have, such as "..".
pub data NotAFileName { name: Text }

// Whether the name means one file in a folder, and not that folder or a way out of it.
pub spec fn is_file_name(name: Str) -> Bool {
  name != "" and name != "." and name != ".." and not name.has('/') and not name.has('\0')
}

fn check_file_name(name: Str) {
  claim succeeds == is_file_name(name)

  if system.FileName.of(name) is none { fail NotAFileName { name } }
}

pub fn Convention.new(take pattern: Pattern) -> Convention {
  proved require pattern.is_well_formed()
  claim if succeeds { identical(result.pattern, old pattern) }

  if find_ambiguity(pattern) is some(ambiguity) { fail ambiguity }
  Convention { pattern }
}

pub fn Convention.read(self, name: Str) -> Fields {
  claim if succeeds { is_file_name(name) }

  // A file's name that fits the pattern is never refused.
  claim every path: List<Token> {
    if is_file_name(name)
        and follows(@pattern, 0, path)
        and joined(path) == name.chars.remaining() {
      succeeds
    }
  }

  found = reader.split(@pattern, name)
  check_file_name(name)
  fields_of(@pattern, found)
}

// A name only has an unseen character as part of a text field's value. That covers the names that
// are written and planned, since they all read back.
pub proof fn unseen_comes_from_text(naming: Convention, name: Str, char: Char) {
  require is_unseen(char), name.chars.remaining().has(char)
  claim if naming.read(name) returns fields { naming.pattern.is_in_text_value(char, fields) }

  if reader.split(naming.pattern, name) returns found {
    tokens.steps_rise(naming.pattern, 0, found)
    if naming.read(name) returns fields {
      tokens.unseen_is_in_text(naming.pattern, 0, found, fields, char)
    }
  }
}

pub fn Convention.write(self, fields: Fields) -> Text {
  claim if succeeds { is_file_name(result) }

  // Reading a generated name returns exactly the fields that produced it.
  claim if succeeds { @read(result) never fails }
  claim if succeeds {
    if @read(result) returns found { found == fields }
  }

  // Writing the fields that were read from a name is never refused, and gives that same name.
  claim every known: Text {
    if @read(known) returns found {
      if found == fields { succeeds and result == known }
    }
  }

  written = @write_what_fits(fields)
  if not written.left_out.is_empty() { fail NoPlaceFor { names: written.left_out.keys() } }
  written.name
}

// Writes those of the fields that the convention has a place for.
pub fn Convention.write_what_fits(self, fields: Fields) -> Written {
  claim if succeeds { is_file_name(result.name) }
  claim if succeeds { @read(result.name) never fails }
  claim if succeeds {
    if @read(result.name) returns carried { is_divided(fields, carried, result.left_out) }
  }

  claim if succeeds {
    if @read(result.name) returns carried { identical(carried, result.carried) }
  }

  // Fields that were read from a name all fit, and make that name again.
  claim every known: Text {
    if @read(known) returns found {
      if found == fields {
        succeeds and result.name == known and result.left_out.is_empty()
      }
    }
  }

  // The reader's tokens are a way to write the fields, and the writer takes any way that there is.
  prove every known: Text {
    if @read(known) returns found {
      if found == fields {
        writer.spell_out(@pattern, 0, reader.split(@pattern, known), fields)
      }
    }
  } by {
    if @read(known) returns _ {
      tokens.steps_rise(@pattern, 0, reader.split(@pattern, known))
    }
  }

  written = writer.write(@pattern, fields)
  carried = fields_of(@pattern, written)
  name = name_of(written)

  // The reader finds some reading if there is one, and the pattern allows no other.
  prove identical(reader.split(@pattern, name), written)

  prove every known: Text {
    if known.chars.remaining() == name.chars.remaining() { known == name }
  } by {
    matcher.same_chars_same_text(known, name)
  }

  check_file_name(name)
  left_out = fields.filter((key, _) => not carried.has(key))
  Written { name, carried, left_out }
}

// Whether each of the fields is either carried or left out, and nothing else is.
pub spec fn is_divided(fields: Fields, carried: Fields, left_out: Fields) -> Bool {
  is_part_of(carried, fields)
    and is_part_of(left_out, fields)
    and every key, _ in fields { carried.has(key) != left_out.has(key) }
}
