// A model of one pair of conventions, whose clips have names and folders that trouble a drive.
import ./model { Outcome }

const title_field = "\nfield title text 1+ a A É e \u{301} . space \u{a0} \u{200b}"
pub const source = `name {title}[_{take}]` + title_field + "\nfield take number 1"
pub const target = `name {title}` + title_field

const long_word = "É".repeat(127)
const long_ending = ". ".repeat(127)

// Titles made of these often differ only in ways that a drive ignores, or have about 255 bytes.
pub table TitlePiece | text: Str {
  letter             | "a"
  capital            | "A"
  accented_capital   | "É"
  letter_and_accent  | "e\u{301}"
  dot                | "."
  space              | " "
  no_break_space     | "\u{a0}"
  invisible          | "\u{200b}"
  long_word          | long_word
  long_ending        | long_ending
}

// A plan drops the take, so a clip without one keeps its name.
pub data TitledClip { pieces: List<TitlePiece>, has_take: Bool } where 1 <= pieces.size <= 4

fn TitledClip.title(self) -> Text { @pieces.map(piece => piece.text).join("") }

pub fn TitledClip.name(self) -> Text {
  if @has_take { "{@title()}_1" } else { @title() }
}

pub fn TitledClip.outcome_alone(self) -> Outcome {
  title = @title()
  if title is "." | ".." { return :not_a_file_name(title) }
  :named(title, if @has_take { Map.of_pairs([("take", "1")]) } else { Map() }, [])
}

// Folders made of these are often one folder under two spellings, or have a clip's new name.
pub table FolderPart | text: Str {
  nothing            | ""
  here               | "."
  parent             | ".."
  letter             | "a"
  dotted_capital     | "A."
  accent             | "e\u{301}"
  like_a_clip        | "a_1"
  tab                | "a\tb"
}

pub type FolderParts = List<FolderPart> where it.size <= 3

pub data FiledClip { parts: FolderParts, clip: TitledClip }

pub fn FiledClip.line(self) -> Text { @parts.map(part => "{part.text}/").join("") + @clip.name() }
