// The folders that a list shows, as far as their spelling tells.
import ./listing { folder_in }
import ./plan { file_key }

// The keys are sorted, so those at or below any one folder are next to each other.
pub type Folders { keys: List<Text> }

pub fn Folders.new(lines: [Text]) -> Folders {
  // So folders hold up no clip in a list that has none.
  claim if lines.all(line => not line.has('/')) { result.keys.is_empty() }

  var listed = Set<Text>()
  for line in lines {
    folder = folder_in(line)
    if not folder.is_empty() { listed.add(folder) }
  }

  Folders { keys: listed.map(folder => folder_key(folder)).sorted() }
}

// Whether the list shows a folder with this name, inside `parent`.
pub fn Folders.has(self, parent: Str, name: Str) -> Bool {
  claim if @keys.is_empty() { not result }

  if @keys.is_empty() { return false }
  wanted = folder_key("{parent}{name}/")
  @keys.get(@keys.partition_point(key => key < wanted)) is some(next) and next.starts_with(wanted)
}

// A folder's key begins with the key of each folder that it's in.
fn folder_key(folder: Str) -> Text {
  var parts = List<Text>()
  for part in folder.split('/') {
    match part {
      "" | "." => {}
      ".." if parts.last() is some(last) and last != "../" => _ = parts.pop()
      ".." => parts.push("../")
      else => parts.push("{file_key(part)}/")
    }
  }

  (if folder.starts_with("/") { "/" } else { "./" }) + parts.join("")
}
