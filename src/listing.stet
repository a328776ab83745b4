// Splits a line of the list into a clip's folder and its name.

// All of the line up to and including its last `/`, or nothing if it has none.
pub fn folder_in(line: Str) -> Str { line[..name_start(line)] }

// The rest of the line, which is empty if the line ends in `/`.
pub fn name_in(line: Str) -> Str { line[name_start(line)..] }

fn name_start(line: Str) -> Size {
  if line.bytes.find_last('/') is some(slash) { slash + 1 } else { 0 }
}
