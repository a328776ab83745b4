// The folders that a list shows, as far as their spelling tells.
import ./listing { folder_in }
import ./same_name { file_key }

// A tree, so that a deep path takes no more room than its parts do. Each folder has a number.
pub type Folders {
  numbers: Map<Branch, Size> = Map(),
  listed: Map<Text, Size> = Map(),  // Where each line's folder leads, to save following it again.
}

// A folder's key, and the number of the one that it's in, unless it's where paths start.
data Branch { parent: Size?, key: Text }

pub fn Folders.new(lines: [Text]) -> Folders {
  // So folders hold up no clip in a list that has none.
  claim if lines.all(line => not line.has('/')) { result.numbers.is_empty() }

  var shown = Folders {}
  for line in lines {
    folder = folder_in(line)
    if not folder.is_empty() and not shown.listed.has(folder) { shown.add(folder) }
  }

  shown
}

// Adds each folder that the path passes through, even one that `..` then leaves.
fn Folders.add(edit self, path: Str) {
  var keys = start_of(path), trail = List<Size>()
  for part in path.split('/') {
    follow(edit keys, part)
    trail.truncate(keys.size)
    for key in keys[trail.size..] {
      trail.push(@numbers.get_or_insert(Branch { parent: trail.last(), key }, @numbers.size))
    }
  }

  @listed[path] = trail.last() else panic("a path starts somewhere")
}

// Whether the list shows a folder with this name, inside `parent`.
pub fn Folders.has(self, parent: Str, name: Str) -> Bool {
  claim if @numbers.is_empty() { not result }

  if @numbers.is_empty() { return false }
  number = @number_of(parent) else return false
  @numbers.has(Branch { parent: number, key: file_key(name) })
}

fn Folders.number_of(self, path: Str) -> Size? {
  if @listed.get(path) is some(known) { return known }
  var keys = start_of(path), number: Size? = none
  for part in path.split('/') { follow(edit keys, part) }
  for key in take keys { number = try @numbers.get(Branch { parent: number, key }) }
  number
}

fn start_of(path: Str) -> List<Text> {
  if path.starts_with("/") { ["/"] } else { ["."] }
}

// Takes one step along a path. The keys lead from its start to the folder that it has reached.
fn follow(edit keys: List<Text>, part: Str) {
  match part {
    "" | "." => {}
    ".." if keys.size > 1 and keys.last() != ".." => _ = keys.pop()
    ".." => keys.push("..")
    else => keys.push(file_key(part))
  }
}
