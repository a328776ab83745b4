// Characters that can be pasted into a description without anyone seeing them.
import unicode

// A no-break space can be seen, but can't be told from a plain one.
pub fn is_unseen(char: Char) -> Bool { unicode.is_default_ignorable(char) or char == '\u{a0}' }

pub spec fn has_no_unseen(text: Str) -> Bool {
  every char in text.chars.remaining() { not is_unseen(char) }
}

pub fn first_unseen(text: Str) -> Char? {
  claim (result is none) == has_no_unseen(text)

  text.char_list().first_where(is_unseen)
}

// Gives the character's number, since printing it would show nothing.
pub fn described(char: Char) -> Text {
  kind = if char == '\u{a0}' { "a no-break space" } else { "an invisible character" }
  "{kind} ({code_point(char)})"
}

pub fn code_point(char: Char) -> Text { "U+{Int(char).hex(4).upper_ascii()}" }
