// Characters that can get into a name, a heading or a description without anyone seeing them.
import unicode

pub fn is_invisible(char: Char) -> Bool { unicode.is_default_ignorable(char) }

// What's ignored at the end of a name or a heading, where no kind of space shows.
pub fn is_space_or_invisible(char: Char) -> Bool { char.is_space() or is_invisible(char) }

// What fixed text and codes can't have. This leaves out most spaces, since inside a name they show
// as a gap, which the convention may want. A no-break space does too, but looks like a plain one.
pub fn is_unseen(char: Char) -> Bool { is_invisible(char) or char == '\u{a0}' }

pub spec fn has_no_unseen(text: Str) -> Bool {
  every char in text.chars.remaining() { not is_unseen(char) }
}

pub fn first_unseen(text: Str) -> Char? {
  claim (result is none) == has_no_unseen(text)

  text.char_list().first_where(is_unseen)
}

// Gives the character's number, since printing it would show nothing.
pub fn described(char: Char) -> Text {
  kind = if char == '\u{a0}' { "a no-break space" } else { "an invisible character" }
  "{kind} ({code_point(char)})"
}

pub fn code_point(char: Char) -> Text { "U+{Int(char).hex(4).upper_ascii()}" }
