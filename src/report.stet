// Lays a plan out for people and for scripts.
import printf { replace_control_chars }
import ./convention { is_file_name }
import ./converter { Converter }
import ./field { Fields, as_list_item }
import ./folders { Folders }
import ./listing { folder_in, name_in }
import ./plan { Obstacle, taken_key }
import ./same_name { file_key }
import ./wording

pub type Action = rename | keep | hold

// Both names are in the one folder. Only a plan with a log has a column for `gains`.
pub data Row {
  action: Action,
  folder: Text = "",
  old_name: Text,
  new_name: Text,
  note: Text,
  gains: Text? = none,
}

pub fn rows(converter: Converter, lines: [Text]) -> List<Row> {
  // Each clip has one row, in the list's order.
  claim result.size == lines.size
  claim every at, row in result {
    row.folder == folder_in(lines[at]) and row.old_name == name_in(lines[at])
  }

  // A row that isn't held has that clip's own new name, and lists just what that name loses.
  claim every row in result {
    if row.action != :hold {
      row.new_name == converter.convert(row.old_name).name
        and row.note == loss_note(converter.convert(row.old_name).lost)
    }
  }

  // Just with a log, each row also lists what its new name gained.
  claim every row in result {
    if converter.log is none {
      row.gains is none
    } else if row.action == :hold {
      row.gains == ""
    } else {
      row.gains == field.listed(converter.convert(row.old_name).gained)
    }
  }

  claim every row in result {
    match row.action {
      :rename => row.new_name != row.old_name
      :keep => row.new_name == row.old_name
      :hold => row.new_name == ""
    }
  }

  // Whoever carries out any of the rows, in any order, overwrites no listed clip.
  claim every at, row in result {
    every other_at, other in result {
      if row.action != :hold and other_at != at {
        (other.old_name == "" or file_key(row.new_name) != file_key(other.old_name))
          and (other.action == :hold or file_key(row.new_name) != file_key(other.new_name))
      }
    }
  }

  // Nor do they give out the name that a held clip would have had, even one that's too long.
  claim every at, row in result {
    every other_at, other in lines {
      if row.action != :hold and other_at != at {
        if converter.convert(name_in(other)) returns also {
          file_key(row.new_name) != file_key(also.name)
        }
      }
    }
  }

  // Nor do they move a clip out of its folder, or move a folder.
  claim every row in result {
    if row.action != :hold { is_file_name(row.old_name) and is_file_name(row.new_name) }
  }

  // Their folders are printed as they were listed, and no new name is that of a folder there.
  claim every row in result {
    if row.action != :hold { printed_folder(row.folder) == row.folder }
  }

  claim every row in result {
    if row.action == :rename { not Folders(lines).has(row.folder, row.new_name) }
  }

  // A line that the list shows to be a folder isn't moved.
  claim every row in result {
    if row.action == :rename { not Folders(lines).has(row.folder, row.old_name) }
  }

  // Nor does a drive refuse one of the renames for its length.
  claim every row in result {
    if row.action == :rename { row.new_name.size <= 255 }
  }

  // A clip that can be converted is only held if it would be renamed to something too long, if its
  // folder can't be printed, or if a folder has its old or new name, or another clip has or would
  // get the new one.
  claim every at, row in result {
    if row.action == :hold {
      if converter.convert(row.old_name) returns new {
        (new.name.size > 255 and new.name != row.old_name)
          or row.folder.has_controls()
          or (new.name != row.old_name and Folders(lines).has(row.folder, new.name))
          or (new.name != row.old_name and Folders(lines).has(row.folder, row.old_name))
          or any other_at, other in lines {
            other_at != at
              and (taken_key(other) == file_key(new.name)
                or (converter.convert(name_in(other)) returns also
                  and file_key(also.name) == file_key(new.name)))
          }
      }
    }
  }

  decisions = plan.decide(converter, lines)
  has_log = converter.log is not none
  List.filled_by(lines.size, at => {
    folder = folder_in(lines[at])
    old_name = name_in(lines[at])
    match decisions[at] {
      :rename(new) | :keep(new) => Row {
        action: if decisions[at] is :keep(_) { :keep } else { :rename },
        folder,
        old_name,
        new_name: new.name,
        note: loss_note(new.lost),
        gains: if has_log { field.listed(new.gained) } else { none },
      }
      :hold(obstacle) => Row {
        action: :hold,
        folder,
        old_name,
        new_name: "",
        note: explain(converter, lines, at, obstacle),
        gains: if has_log { "" } else { none },
      }
    }
  })
}

fn loss_note(lost: Fields) -> Text {
  claim result
    == if lost.is_empty() {
      ""
    } else {
      "loses "
        + lost.entry_list().map(each => "{each.key}={as_list_item(each.value)}".bytes).join(", ")
    }

  if lost.is_empty() { "" } else { "loses {field.listed(lost)}" }
}

fn explain(converter: Converter, lines: [Text], at: Size, obstacle: Obstacle) -> Text {
  match obstacle {
    :ends_in_slash => "it's a folder, with no name after it"
    :unreadable(problem) => wording.mismatch(converter.source.pattern, problem)
    :discrepancy(problem) => wording.discrepancy(problem)
    :unwritable(problem) => wording.unwritable(converter.target.pattern, problem)
    :not_a_file_name(problem) => wording.not_a_file_name(problem)
    :clash(_, rival) if lines[rival] == lines[at] => "it's listed more than once"
    :clash(new_name, rival) => "{new_name} would clash with the clip {lines[rival]}"
    :too_long(byte_count) =>
      "the new name has {byte_count} bytes, and {plan.max_name_bytes} is the most"
    :unprintable_folder => "its folder has a control character"
    :onto_folder(new_name) => "{new_name} would clash with a folder of that name"
    :listed_folder => "it's a folder"
  }
}

// Always has four columns, or five with a log, even if a listed name contains a tab.
pub fn Row.line(self) -> Text {
  claim result
    == "{@action.name}\t{printed_folder(@folder)}{replace_control_chars(@old_name)}\t"
      + (if @action == :hold { "" } else { printed_folder(@folder) })
      + "{replace_control_chars(@new_name)}\t{replace_control_chars(@note)}"
      + if @gains is some(gains) { "\t{replace_control_chars(gains)}" } else { "" }

  folder = printed_folder(@folder)
  new_folder: Str = if @action == :hold { "" } else { folder }
  line = "{@action.name}\t{folder}{replace_control_chars(@old_name)}\t"
    + "{new_folder}{replace_control_chars(@new_name)}\t{replace_control_chars(@note)}"
  if @gains is some(gains) { "{line}\t{replace_control_chars(gains)}" } else { line }
}

// `mv` needs the folder just as it was listed, even with a direction mark. One with a control
// character can't be printed that way, so its clips are held.
fn printed_folder(folder: Str) -> Text {
  claim folder.has_controls() or result == folder
  claim not result.has('\t') and not result.has('\n')

  if folder.has_controls() { replace_control_chars(folder) } else { folder }
}

// If an ignored column was meant as a key, then a clip may have been given another clip's row.
pub fn log_warning(converter: Converter) -> Text? {
  log = try converter.log
  if log.missing_keys.is_empty() or log.ignored_headings.is_empty() { return none }
  ignored = log.ignored_headings.map(heading => as_list_item(heading)).join(", ")
  missing = log.missing_keys.join(", ")
  "the log has no column for {missing}; ignoring {replace_control_chars(ignored)}"
}

pub fn summary(all_rows: [Row], unmatched: Int) -> Text {
  counts =
    Action.all.map(action => "{all_rows.count(row => row.action == action)} to {action.name}")
  losing = all_rows.count(row => row.action != :hold and not row.note.is_empty())
  var totals = "{counts.join(", ")}; {losing} would lose information"
  relabeled = all_rows.count(row => row.changes_extension())
  if relabeled > 0 { totals += "; {relabeled} would change extension" }
  if unmatched > 0 { totals += "; {unmatched} unmatched in the log" }
  totals
}

fn Row.changes_extension(self) -> Bool {
  @action == :rename and not extension(@old_name).equals_no_case_ascii(extension(@new_name))
}

// What follows the last dot, even if the name begins with that dot.
fn extension(name: Str) -> Str { name.cut_last('.').1 else "" }
