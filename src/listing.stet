// Splits a line of the list into a clip's folder and its name.

// All of the line up to and including its last `/`, or nothing if it has none.
pub fn folder_in(line: Str) -> Str { line[..name_start(line)] }

// The rest of the line, which is empty if the line ends in `/`.
pub fn name_in(line: Str) -> Str { line[name_start(line)..] }

// The two make up the line, and meet just after its last `/`.
pub proof fn line_is_split(line: Str) {
  claim folder_in(line).bytes + name_in(line).bytes == line.bytes
  claim folder_in(line) == "" or folder_in(line).bytes.last() == '/'
  claim not name_in(line).has('/')
}

fn name_start(line: Str) -> Size {
  if line.bytes.find_last('/') is some(slash) { slash + 1 } else { 0 }
}
