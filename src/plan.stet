// Decides which clips of a list can be renamed.
import ./convention { NotAFileName }
import ./converter { Converted, Converter }
import ./folders { Folders }
import ./listing { folder_in, name_in }
import ./reader { Mismatch }
import ./same_name { file_key }
import ./shot_log { Discrepancy }
import ./writer { Unwritable }

pub const max_name_bytes = 255  // Many drives refuse a longer name.

// A clip that's held keeps its name.
pub type Decision = rename(Converted) | hold(Obstacle)

pub type Obstacle =
  | unreadable(Mismatch)
  | discrepancy(Discrepancy)
  | unwritable(Unwritable)
  | not_a_file_name(NotAFileName)
  | clash(new_name: Text, rival: Size)  // The clip at `rival` has that name, or would get it too.
  | too_long(byte_count: Size)
  | unprintable_folder  // It has a control character, so a row can't show it as it was listed.
  | onto_folder(new_name: Text)  // `mv` would move the clip into the folder that has this name.
  | folder  // The list shows that the line is a folder itself.

// The key of the name that a listed clip has now. A line that ends in `/` takes up no name.
pub fn taken_key(line: Str) -> Text? {
  claim if name_in(line) == "" { result is none } else { result == file_key(name_in(line)) }

  name = name_in(line)
  if name.is_empty() { none } else { file_key(name) }
}

// Returns a decision for each line of the list. A name that any other clip has now is never given
// out, even if that clip is renamed too, so the renames are safe in any order. Names clash whatever
// their folders are, since two folders that are spelled differently may be the same one.
pub fn decide(converter: Converter, lines: [Text]) -> List<Decision> {
  claim result.size == lines.size

  // No two clips end up with the same name, whichever of the renames are carried out.
  claim every at, decision in result {
    if decision is :rename(new) {
      every other in 0..result.size {
        if other != at {
          taken_key(lines[other]) != file_key(new.name)
            and if result[other] is :rename(also) { file_key(new.name) != file_key(also.name) }
        }
      }
    }
  }

  // Nor does a clip get the name that a held one would have had.
  claim every at, decision in result {
    every other, line in lines {
      if decision is :rename(new) and other != at {
        if converter.convert(name_in(line)) returns also {
          file_key(new.name) != file_key(also.name)
        }
      }
    }
  }

  // Each new name, and what it loses, comes from that clip's own old name.
  claim every at, decision in result {
    if decision is :rename(new) { converter.convert(name_in(lines[at])) == new }
  }

  // A name of more than 255 bytes may be kept, but is never given out.
  claim every at, decision in result {
    if decision is :rename(new) { new.name == name_in(lines[at]) or new.name.size <= 255 }
  }

  // A clip that isn't held has a folder that can be printed, and isn't renamed onto another.
  // Nor is a folder renamed.
  claim every at, decision in result {
    if decision is :rename(new) {
      not folder_in(lines[at]).has_controls()
        and not is_onto_folder(Folders(lines), lines[at], new.name)
        and not moves_folder(Folders(lines), lines[at], new.name)
    }
  }

  // A clip is only held if it can't be converted, if another has or would get its new name, or
  // failing those, if that name is too long or a folder's, if its own folder can't be printed, or
  // if it's a folder itself.
  claim every at, decision in result {
    match decision {
      :rename(_) => true
      :hold(:unreadable(_) | :discrepancy(_) | :unwritable(_) | :not_a_file_name(_)) =>
        converter.convert(name_in(lines[at])) fails _
      :hold(:clash(new_name, rival)) => rival != at
        and rival < lines.size
        and converter.convert(name_in(lines[at])).name == new_name
        and (taken_key(lines[rival]) == file_key(new_name)
          or file_key(converter.convert(name_in(lines[rival])).name) == file_key(new_name))
      :hold(:too_long(byte_count)) => converter.convert(name_in(lines[at])) returns new
        and new.name != name_in(lines[at])
        and byte_count == new.name.size
        and byte_count > 255
        and every other, line in lines {
          if other != at {
            taken_key(line) != file_key(new.name)
              and if converter.convert(name_in(line)) returns also {
                file_key(also.name) != file_key(new.name)
              }
          }
        }
      :hold(:unprintable_folder) => folder_in(lines[at]).has_controls()
      :hold(:onto_folder(new_name)) => converter.convert(name_in(lines[at])).name == new_name
        and is_onto_folder(Folders(lines), lines[at], new_name)
      :hold(:folder) => converter.convert(name_in(lines[at])) returns new
        and moves_folder(Folders(lines), lines[at], new.name)
    }
  }

  proposals = lines.map(line => propose(converter, line))
  rivals = find_rivals(proposals)
  shown = Folders(lines)
  var decisions = List<Decision>()
  for at, proposal in proposals {
    invariant decisions.size == at
    invariant every done, decision in decisions {
      if decision is :hold(:clash(new_name, rival)) {
        proposals[done].decision is :rename(new) and new.name == new_name and rivals[done] == rival
      } else if decision is :hold(:too_long(byte_count)) {
        proposals[done].decision is :rename(new)
          and is_too_long(name_in(lines[done]), new.name)
          and byte_count == new.name.size
          and rivals[done] is none
      } else if decision is :hold(:unprintable_folder) {
        folder_in(lines[done]).has_controls()
      } else if decision is :hold(:onto_folder(new_name)) {
        proposals[done].decision is :rename(new)
          and new.name == new_name
          and is_onto_folder(shown, lines[done], new_name)
      } else if decision is :hold(:folder) {
        proposals[done].decision is :rename(new) and moves_folder(shown, lines[done], new.name)
      } else {
        identical(decision, proposals[done].decision)
          and if decision is :rename(new) {
            rivals[done] is none
              and not is_too_long(name_in(lines[done]), new.name)
              and not folder_in(lines[done]).has_controls()
              and not is_onto_folder(shown, lines[done], new.name)
              and not moves_folder(shown, lines[done], new.name)
          }
      }
    }

    if proposal.decision is :rename(new) and rivals[at] is some(rival) {
      decisions.push(:hold(:clash(new.name, rival)))
    } else if proposal.decision is :rename(new) and is_too_long(name_in(lines[at]), new.name) {
      decisions.push(:hold(:too_long(new.name.size)))
    } else if proposal.decision is :rename(_) and folder_in(lines[at]).has_controls() {
      decisions.push(:hold(:unprintable_folder))
    } else if proposal.decision is :rename(new) and is_onto_folder(shown, lines[at], new.name) {
      decisions.push(:hold(:onto_folder(new.name)))
    } else if proposal.decision is :rename(new) and moves_folder(shown, lines[at], new.name) {
      decisions.push(:hold(:folder))
    } else {
      decisions.push(proposal.decision)
    }
  }

  decisions
}

// The drive has already taken a name that stays the same, whatever its length.
fn is_too_long(old_name: Str, new_name: Str) -> Bool {
  new_name.size > max_name_bytes and new_name != old_name
}

pub fn is_onto_folder(shown: Folders, line: Str, new_name: Str) -> Bool {
  new_name != name_in(line) and shown.has(folder_in(line), new_name)
}

pub fn moves_folder(shown: Folders, line: Str, new_name: Str) -> Bool {
  new_name != name_in(line) and shown.has(folder_in(line), name_in(line))
}

// What would happen to a clip if it were the only one.
data Proposal { decision: Decision, old_key: Text?, new_key: Text? }

fn propose(converter: Converter, line: Str) -> Proposal {
  claim result.old_key == taken_key(line)
  claim if result.decision is :rename(new) {
    result.new_key == file_key(new.name) and converter.convert(name_in(line)) == new
  }

  claim if result.decision is :hold(obstacle) {
    result.new_key == result.old_key
      and obstacle is :unreadable(_) | :discrepancy(_) | :unwritable(_) | :not_a_file_name(_)
      and converter.convert(name_in(line)) fails _
  }

  old_key = taken_key(line)
  new = converter.convert(name_in(line)) catch e {
    obstacle: Obstacle = match e {
      Mismatch(problem) => :unreadable(problem)
      Discrepancy(problem) => :discrepancy(problem)
      Unwritable(problem) => :unwritable(problem)
      NotAFileName(problem) => :not_a_file_name(problem)
    }

    return Proposal { decision: :hold(obstacle), old_key, new_key: old_key }
  }

  Proposal { old_key, new_key: file_key(new.name), decision: :rename(new) }
}

spec fn Proposal.involves(self, key: Text?) -> Bool { @old_key == key or @new_key == key }

// For each clip, finds another that has its new name, or would get it too.
fn find_rivals(clips: [Proposal]) -> List<Size?> {
  claim result.size == clips.size
  claim every at, found in result { is_rival(clips, at, found) }

  var involved = Map<Text?, List<Size>>()
  for at, clip in clips {
    invariant is_index(involved, clips, at)

    involved.get_or_insert(clip.old_key, []).push(at)
    involved.get_or_insert(clip.new_key, []).push(at)
  }

  var rivals = List<Size?>()
  for at, clip in clips {
    invariant rivals.size == at
    invariant every done, found in rivals { is_rival(clips, done, found) }

    rivals.push(involved[clip.new_key].first_where(other => other != at))
  }

  rivals
}

// A rival is real, and there's one whenever there could be.
spec fn is_rival(clips: [Proposal], at: Int, found: Size?) -> Bool {
  clip = clips.get(at) else return false
  match found {
    some(rival) => rival != at and rival < clips.size and clips[rival].involves(clip.new_key)
    none => every other, each in clips { other == at or not each.involves(clip.new_key) }
  }
}

// Whether the map lists, for each key, just those of the first `count` clips that involve it.
spec fn is_index(involved: Map<Text?, List<Size>>, clips: [Proposal], count: Int) -> Bool {
  count <= clips.size
    and (every at in 0..count {
      involved.get(clips[at].old_key) is some(having)
        and having.has(at)
        and involved.get(clips[at].new_key) is some(wanting)
        and wanting.has(at)
    })
    and every key, listed in involved {
      every at in listed { at < count and clips[at].involves(key) }
    }
}
