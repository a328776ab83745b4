// The folders that a list shows, as far as their spelling tells.
import ./listing { folder_in }
import ./same_name { file_key }

// A tree, so that a deep path takes no more room than its parts do.
pub type Folders {
  id_by_location: Map<Location, FolderId> = Map(),
  id_by_path: Map<Text, FolderId> = Map(),  // Saves following a line's folder a second time.
}

type FolderId = Size

// Where a folder is. Nothing tells where the working folder is on the drive, or what the folders
// above it are called, so none of these is taken for another.
type Location =
  | top_of_drive
  | working_folder
  | above(FolderId)  // `..` has climbed past the path's start.
  | inside(parent: FolderId, key: Text)

pub fn Folders.new(lines: [Text]) -> Folders {
  // So folders hold up no clip in a list that has none.
  claim if lines.all(line => not line.has('/')) { result.id_by_location.is_empty() }

  var shown = Folders {}
  for line in lines {
    folder = folder_in(line)
    if not folder.is_empty() and not shown.id_by_path.has(folder) { shown.add(folder) }
  }

  shown
}

// Adds each folder that the path passes through, even one that `..` then leaves.
fn Folders.add(edit self, path: Str) {
  id = follow(path, location => @id_by_location.get_or_insert(location, @id_by_location.size))
  @id_by_path[path] = id else panic("each folder on the path was given an id")
}

// Whether the list shows a folder with this name, inside the one that `path` leads to.
pub fn Folders.has(self, path: Str, name: Str) -> Bool {
  claim if @id_by_location.is_empty() { not result }

  if @id_by_location.is_empty() { return false }
  parent = @id_of(path) else return false
  @id_by_location.has(:inside(parent, file_key(name)))
}

fn Folders.id_of(self, path: Str) -> FolderId? {
  @id_by_path.get(path) else follow(path, location => @id_by_location.get(location))
}

// Returns the folder that a path leads to, and asks `id_at` for each one on the way. A folder with
// no id doesn't end the walk, since `..` may lead back out of it.
fn follow(path: Str, id_at: fn(Location) -> FolderId?) -> FolderId? {
  var here = id_at(if path.starts_with("/") { :top_of_drive } else { :working_folder })
  var way_back = List<FolderId?>()
  for part in path.split('/') {
    match part {
      "" | "." => {}
      ".." if not way_back.is_empty() => here = way_back.remove(way_back.size - 1)
      ".." => if here is some(id) { here = id_at(:above(id)) }
      else => {
        way_back.push(here)
        if here is some(id) { here = id_at(:inside(id, file_key(part))) }
      }
    }
  }

  here
}
