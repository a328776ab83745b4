// Characters that can be pasted into a description without anyone seeing them.
import unicode

// A no-break space can be seen, but can't be told from a plain one.
pub fn is_unseen(char: Char) -> Bool { unicode.is_default_ignorable(char) or char == '\u{a0}' }

pub spec fn has_no_unseen(text: Str) -> Bool {
  every char in text.chars.remaining() { not is_unseen(char) }
}
