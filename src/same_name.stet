// When two names count as the same, whether they're clips' or folders'.
import unicode
import ./unseen { is_invisible, is_space_or_invisible }

// Names with the same key may be the same file, since a drive may ignore case. Invisible characters
// don't count either, as one may have come from the list, like a byte-order mark where two meet.
pub fn file_key(name: Str) -> Text {
  visible = without_ending(name.char_list()).filter(char => not is_invisible(char))
  unicode.name_key(Text.from_chars(visible))
}

// Windows drops the dots and spaces at a name's end. Other kinds of space and invisible characters
// go with them, so that nothing which the key ignores can hide a dot.
fn without_ending(name: [Char]) -> [Char] {
  last = name.find_last_where(char => char != '.' and not is_space_or_invisible(char))
  if last is some(at) { name[..=at] } else { [] }
}

// The claims about clashes compare keys, so by this they also cover names like `a` and `a. .`.
pub proof fn final_dots_and_spaces_are_ignored(one: Str, other: Str, stem: [Char]) {
  require has_stem(one.char_list(), stem), has_stem(other.char_list(), stem)
  claim file_key(one) == file_key(other)

  prove without_ending(one.char_list()) == without_ending(other.char_list())
}

// Whether the name is the stem, followed by any number of dots and spaces.
spec fn has_stem(name: [Char], stem: [Char]) -> Bool {
  stem.size <= name.size
    and name[..stem.size] == stem
    and every at in stem.size..name.size { name[at] is '.' | ' ' }
}
