// Why the writer has an optional part just when the name that was read had it.
part of writer

spec fn gives_part(pattern: Pattern, start: Size, end: Size, fields: Fields) -> Bool {
  every at in start..end {
    if is_own_field(pattern.steps, start, at) and name_at(pattern.steps, at) is some(name) {
      fields.has(name)
    }
  }
}

proof fn part_is_there_if_given(
  pattern: Pattern,
  at: Size,
  end: Size,
  path: [Token],
  fields: Fields,
) {
  require spell_out(pattern, at, path, fields)
  require at < pattern.steps.size and pattern.steps[at] is :optional(same) and same == end
  claim spell_out(
    pattern,
    if gives_part(pattern, at + 1, end, fields) { at + 1 } else { end },
    path,
    fields,
  )

  if follows(pattern, at + 1, path) {
    // The path goes through each of the part's own fields, so they're all given.
    prove every own in at + 1..end {
      if is_own_field(pattern.steps, at + 1, own) { tokens.has_step(path, own) }
    } by {
      tokens.own_field_is_there(pattern, at + 1, path, own)
    }
  } else {
    tokens.steps_rise(pattern, end, path)

    // The part has a field of its own. The path begins after it, so it isn't given.
    prove not gives_part(pattern, at + 1, end, fields)
  }
}
