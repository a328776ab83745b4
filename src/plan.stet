// Decides which clips of a list can be renamed.
import ./convention { NotAFileName }
import ./converter { Converted, Converter }
import ./folders { Folders }
import ./listing { folder_in, name_in }
import ./reader { Mismatch }
import ./rivals { NameKeys, find_rivals }
import ./same_name { file_key }
import ./shot_log { Discrepancy }
import ./writer { Unwritable }

pub const max_name_bytes = 255  // Many drives refuse a longer name.

// A clip is kept if its name is already right, and held if it can't be given the right one.
pub type Decision = rename(Converted) | keep(Converted) | hold(Obstacle)

pub type Obstacle =
  | ends_in_slash  // The line is a folder, with no name after it.
  | unreadable(Mismatch)
  | discrepancy(Discrepancy)
  | unwritable(Unwritable)
  | not_a_file_name(NotAFileName)
  | clash(new_name: Text, rival: Size)  // The clip at `rival` has that name, or would get it too.
  | too_long(byte_count: Size)
  | unprintable_folder  // It has a control character, so a row can't show it as it was listed.
  | onto_folder(new_name: Text)  // `mv` would move the clip into the folder that has this name.
  | listed_folder  // The line looks like a clip, but another line passes through it.

// What the conventions and the log make of a line, whatever else is listed.
type Proposal = named(Converted) | failed(Obstacle)

fn propose(converter: Converter, line: Str) -> Proposal {
  claim match result {
    :named(new) => converter.convert(name_in(line)) == new
    :failed(:ends_in_slash) => name_in(line) == "" and converter.convert(name_in(line)) fails _
    :failed(:unreadable(_) | :discrepancy(_) | :unwritable(_) | :not_a_file_name(_)) =>
      converter.convert(name_in(line)) fails _
    :failed(_) => false
  }

  old_name = name_in(line)
  new = converter.convert(old_name) catch e {
    return :failed(match e {
      Mismatch(_) if old_name.is_empty() => :ends_in_slash
      Mismatch(problem) => :unreadable(problem)
      Discrepancy(problem) => :discrepancy(problem)
      Unwritable(problem) => :unwritable(problem)
      NotAFileName(problem) => :not_a_file_name(problem)
    })
  }

  :named(new)
}

// Decides on a clip that has a new name. It's held for the first of these reasons that applies.
fn judge(line: Str, new: Converted, rival: Size?, shown: Folders) -> Decision {
  if rival is some(other) { return :hold(:clash(new.name, other)) }
  old_name = name_in(line)
  is_changed = new.name != old_name

  // The drive has already taken a name that stays the same, whatever its length.
  if is_changed and new.name.size > max_name_bytes { return :hold(:too_long(new.name.size)) }
  folder = folder_in(line)
  if folder.has_controls() { return :hold(:unprintable_folder) }
  if not is_changed { return :keep(new) }
  if shown.has(folder, new.name) { return :hold(:onto_folder(new.name)) }
  if shown.has(folder, old_name) { return :hold(:listed_folder) }
  :rename(new)
}

// The key of the name that a listed clip has now. A line that ends in `/` takes up no name.
pub fn taken_key(line: Str) -> Text? {
  claim if name_in(line) == "" { result is none } else { result == file_key(name_in(line)) }

  name = name_in(line)
  if name.is_empty() { none } else { file_key(name) }
}

fn name_keys(line: Str, proposal: Proposal) -> NameKeys {
  claim result.old_key == taken_key(line)
  claim match proposal {
    :named(new) => result.new_key == file_key(new.name)
    :failed(_) => result.new_key is none
  }

  NameKeys {
    old_key: taken_key(line),
    new_key: if proposal is :named(new) { file_key(new.name) } else { none },
  }
}

// Returns a decision for each line of the list. A name that any other clip has now is never given
// out, even if that clip is renamed too, so the renames are safe in any order. Names clash whatever
// their folders are, since two folders that are spelled differently may be the same one.
pub fn decide(converter: Converter, lines: [Text]) -> List<Decision> {
  claim result.size == lines.size

  // No two clips end up with the same name, whichever of the renames are carried out.
  claim every at, decision in result {
    if decision is :rename(new) | :keep(new) {
      every other in 0..result.size {
        if other != at {
          taken_key(lines[other]) != file_key(new.name)
            and if result[other] is :rename(also) | :keep(also) {
              file_key(new.name) != file_key(also.name)
            }
        }
      }
    }
  }

  // Nor does a clip get the name that a held one would have had.
  claim every at, decision in result {
    every other, line in lines {
      if decision is :rename(new) | :keep(new) and other != at {
        if converter.convert(name_in(line)) returns also {
          file_key(new.name) != file_key(also.name)
        }
      }
    }
  }

  // Each new name, and what it loses, comes from that clip's own old name, and its folder can be
  // printed.
  claim every at, decision in result {
    if decision is :rename(new) | :keep(new) {
      converter.convert(name_in(lines[at])) == new and not folder_in(lines[at]).has_controls()
    }
  }

  claim every at, decision in result {
    if decision is :keep(new) { new.name == name_in(lines[at]) }
  }

  // A rename changes the name, to one of at most 255 bytes. Neither of its names is a folder's.
  claim every at, decision in result {
    if decision is :rename(new) {
      new.name != name_in(lines[at])
        and new.name.size <= 255
        and not Folders(lines).has(folder_in(lines[at]), new.name)
        and not Folders(lines).has(folder_in(lines[at]), name_in(lines[at]))
    }
  }

  // A clip is only held if it can't be converted, if another has or would get its new name, or
  // failing those, if that name is too long or a folder's, if its own folder can't be printed, or
  // if it's a folder itself.
  claim every at, decision in result {
    match decision {
      :rename(_) | :keep(_) => true
      :hold(:ends_in_slash) =>
        name_in(lines[at]) == "" and converter.convert(name_in(lines[at])) fails _
      :hold(:unreadable(_) | :discrepancy(_) | :unwritable(_) | :not_a_file_name(_)) =>
        converter.convert(name_in(lines[at])) fails _
      :hold(:clash(new_name, rival)) => rival != at
        and rival < lines.size
        and converter.convert(name_in(lines[at])).name == new_name
        and (taken_key(lines[rival]) == file_key(new_name)
          or file_key(converter.convert(name_in(lines[rival])).name) == file_key(new_name))
      :hold(:too_long(byte_count)) => converter.convert(name_in(lines[at])) returns new
        and new.name != name_in(lines[at])
        and byte_count == new.name.size
        and byte_count > 255
        and every other, line in lines {
          if other != at {
            taken_key(line) != file_key(new.name)
              and if converter.convert(name_in(line)) returns also {
                file_key(also.name) != file_key(new.name)
              }
          }
        }
      :hold(:unprintable_folder) => folder_in(lines[at]).has_controls()
      :hold(:onto_folder(new_name)) => converter.convert(name_in(lines[at])).name == new_name
        and new_name != name_in(lines[at])
        and Folders(lines).has(folder_in(lines[at]), new_name)
      :hold(:listed_folder) => converter.convert(name_in(lines[at])) returns new
        and new.name != name_in(lines[at])
        and Folders(lines).has(folder_in(lines[at]), name_in(lines[at]))
    }
  }

  proposals = lines.map(line => propose(converter, line))
  found_rivals = find_rivals(List.filled_by(lines.size, at => name_keys(lines[at], proposals[at])))
  shown = Folders(lines)
  List.filled_by(lines.size, at => match proposals[at] {
    :named(new) => judge(lines[at], new, found_rivals[at], shown)
    :failed(obstacle) => :hold(obstacle)
  })
}
