// Compares whole printed plans with the models', on generated conventions, lists and logs.
import server/scenarios { CommandResult }
import ../converter { Converter }
import ../log_model { Footage, Sheet }
import ../main { run_plan, with_tool }
import ../model { Design, Outcome, Pick }
import ../title_model { FiledClip, FolderParts, TitledClip }

// What standard error should say of a plan's log.
data LogRemarks { unmatched: Int, warning: Text }

fn expect_plan(
  printed: CommandResult,
  names: [Text],
  outcomes: [Outcome],
  log: LogRemarks? = none,
) {
  fourth_tab = if log is none { "" } else { "\t" }
  lines = printed.stdout.lines()
  expect lines.size == names.size

  var renamed = 0, kept = 0, held = 0, losing = 0, relabeled = 0
  for at, outcome in outcomes {
    :named(new_name, lost, gains) = outcome else {
      held += 1
      start = "hold\t{without_tabs(names[at])}\t\t"
      expect lines[at].strip_prefix(start)?.strip_suffix(fourth_tab) is some(note)
        and is_reason(note, names, at, outcome)
      continue
    }

    // The model's fields are in the order of their names.
    losses = lost.keys().sorted().map(key => "{key}={lost[key]}").join(", ")
    note = if lost.is_empty() { "" } else { "loses {losses}" }
    (folder, old_name) = model.folder_and_name(names[at])
    action = if new_name == old_name { "keep" } else { "rename" }
    expect lines[at]
      == "{action}\t{names[at]}\t{folder}{new_name}\t{note}{fourth_tab}{gains.join(", ")}"
    if action == "keep" { kept += 1 } else { renamed += 1 }
    if not lost.is_empty() { losing += 1 }
    if model.extension(new_name) != model.extension(old_name) { relabeled += 1 }
  }

  var totals =
    "{renamed} to rename, {kept} to keep, {held} to hold; {losing} would lose information"
  if relabeled > 0 { totals += "; {relabeled} would change extension" }
  if log?.unmatched is some(count) and count > 0 { totals += "; {count} unmatched in the log" }
  expect printed.stderr == "{log?.warning else ""}{totals}\n"
  expect printed.exit_code == u8(held > 0)
}

// Whether the note gives the model's reason for holding the clip.
fn is_reason(note: Str, names: [Text], at: Size, outcome: Outcome) -> Bool {
  match outcome {
    :named(_, _, _) => false
    :unreadable => note.starts_with("expected ")
    :discrepancy(expected) => note == expected
    :unwritable(:missing(name)) => note == "{name} is missing"
    :unwritable(:does_not_fit(name, value)) => note.starts_with("{name}={value} doesn't fit: ")
    :not_a_file_name(name) => note == "\"{name}\" can't be a file's name"
    :too_long(byte_count) => note == "the new name has {byte_count} bytes, and 255 is the most"
    :unprintable_folder => note == "its folder has a control character"
    :onto_folder(new_name) => note == "{new_name} would clash with a folder of that name"
    :folder => note == "it's a folder"
    :clash(new_name, rivals) => rivals.any(rival => if names[rival] == names[at] {
      note == "it's listed more than once"
    } else {
      note == "{new_name} would clash with the clip {without_tabs(names[rival])}"
    })
  }
}

fn without_tabs(line: Str) -> Text { line.replace("\t", "\u{fffd}") }

fn expect_models_plan(from: Design, to: Design, picks: [Pick]) {
  names = model.picked_names(from, to, picks)
  printed = run_plan(from.source(), to.source(), names.join("\n"))
  expect_plan(printed, names, model.outcomes(from, to, names))
}

test "a printed plan is the model's" (from: Design, to: Design, picks: List<Pick>) with scenarios {
  source = from.compile() else return
  target = to.compile() else return
  _ = Converter(source, target) catch _ { return }
  with_tool(() => expect_models_plan(from, to, picks))
}

// Unrelated designs seldom agree on a name, so few of their clips are kept.
test "a printed plan is the model's, if the new convention just drops some fields" (
  from: Design,
  dropped: u8,
  picks: List<Pick>,
) with scenarios {
  to = Design { ..from, parts: from.parts[..from.parts.size - dropped % from.parts.size] }
  if from.compile() is none or to.compile() is none { return }
  with_tool(() => expect_models_plan(from, to, picks))
}

fn plan_titles(lines: [Text]) -> CommandResult {
  run_plan(title_model.source, title_model.target, lines.join("\n"))
}

test "a plan holds just the clips that a drive would have trouble with" (clips: List<TitledClip>)
    with scenarios {
  names = clips.map(clip => clip.name())
  with_tool(() => {
    printed = plan_titles(names)
    expect_plan(printed, names, model.judge_names(names, clips.map(clip => clip.outcome_alone())))
  })
}

fn expect_models_plan_with_folders(clips: [FiledClip]) {
  lines = clips.map(filed => filed.line())
  alone = clips.map(filed => filed.clip.outcome_alone())
  with_tool(() => expect_plan(plan_titles(lines), lines, model.judge_lines(lines, alone)))
}

test "a printed plan with folders is the model's" (clips: List<FiledClip>) with scenarios {
  expect_models_plan_with_folders(clips)
}

// In a drawn list, a clip's new name is seldom a folder's and no other clip's.
test "a printed plan is the model's, if a folder may have a clip's new name" (
  own: FolderParts,
  other: FolderParts,
) with scenarios {
  renamed = TitledClip { pieces: [:letter], has_take: true }
  bystander = TitledClip { pieces: [:accented_capital], has_take: false }
  expect_models_plan_with_folders([
    FiledClip { parts: own, clip: renamed },
    FiledClip { parts: other, clip: bystander },
  ])
}

test "a printed plan with a log is the model's" (sheet: Sheet, clips: List<Footage>)
    with scenarios {
  names = clips.map(clip => clip.name())
  with_tool(() => {
    printed = run_plan(log_model.source, log_model.target, names.join("\n"), log: sheet.saved())
    if sheet.refusal() is some(exit_code) {
      expect printed.exit_code == exit_code and printed.stdout == ""
    } else {
      outcomes = model.judge_names(names, clips.map(clip => sheet.outcome_alone(clip)))
      remarks = LogRemarks { unmatched: sheet.unmatched(clips), warning: sheet.warning() }
      expect_plan(printed, names, outcomes, remarks)
    }
  })
}
