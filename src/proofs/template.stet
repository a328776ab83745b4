// What's true of a template's steps, partway through compiling it.
part of template

// The open parts have no end yet. Each closed one has a field of its own, and no open part in it.
spec fn is_partly_closed(steps: [Step], open_parts: [Size]) -> Bool {
  is_nested(steps)
    and (every later, start in open_parts {
      start < steps.size
        and steps[start] is :optional(0)
        and every earlier in 0..later { open_parts[earlier] < start }
    })
    and every at, step in steps {
      if step is :optional(end) and not open_parts.has(at) {
        at < end <= steps.size
          and has_own_field(steps, at + 1, end)
          and every start in open_parts { not (at < start < end) }
      }
    }
}
