// Lays a plan out for people and for scripts.
import printf { replace_control_chars }
import ./converter { Converter }
import ./field
import ./plan { Decision, Obstacle }
import ./wording

pub type Action = rename | keep | hold

pub data Row { action: Action, old_name: Text, new_name: Text, note: Text }

pub fn rows(converter: Converter, old_names: [Text], decisions: [Decision]) -> List<Row> {
  require decisions.size == old_names.size

  List.filled_by(old_names.size, at => {
    old_name = old_names[at]
    match decisions[at] {
      :rename(new) => Row {
        action: if new.name == old_name { :keep } else { :rename },
        old_name,
        new_name: new.name,
        note: if new.left_out.is_empty() { "" } else { "loses {field.listed(new.left_out)}" },
      }
      :hold(obstacle) => Row {
        action: :hold,
        old_name,
        new_name: "",
        note: explain(converter, old_names, at, obstacle),
      }
    }
  })
}

fn explain(converter: Converter, old_names: [Text], at: Size, obstacle: Obstacle) -> Text {
  match obstacle {
    :unreadable(problem) => wording.mismatch(converter.source.pattern, problem)
    :unwritable(problem) => wording.unwritable(converter.target.pattern, problem)
    :clash(_, rival) if old_names[rival] == old_names[at] => "it's listed more than once"
    :clash(new_name, rival) => "{new_name} would clash with the clip {old_names[rival]}"
  }
}

// Always has four columns, even if a listed name contains a tab.
pub fn Row.line(self) -> Text {
  [@action.name, @old_name, @new_name, @note].map(cell => replace_control_chars(cell)).join("\t")
}

pub fn summary(all_rows: [Row]) -> Text {
  counts =
    Action.all.map(action => "{all_rows.count(row => row.action == action)} to {action.name}")
  losing = all_rows.count(row => row.action != :hold and not row.note.is_empty())
  "{counts.join(", ")}; {losing} would lose information"
}
