import ./model

fn shows(line: Str, parent: Str, name: Str) -> Bool {
  Folders(["0/x", "x", copy line, "z/x"]).has(parent, name)
}

test "a list shows each folder on the way to a line" {
  expect shows(each("a/", "a/x", "a/b/c/x"), "", "a")
  expect shows("a/b/c/x", "a/", "b")
  expect shows("/a/b/x", "/a/", "b")
  expect shows("../../a/x", "../../", "a")
}

test "a folder is found under another spelling" {
  line = each("é/b/", "./é//b/x", "É./B /x", "e\u{301}/./b/x", "é/c/../b/x")
  expect shows(line, each("é/", "./É/", "c/../é//"), "b")
}

test "a name is free if no folder there has it" {
  line = each("a/b", "a/bb/x", "a/c/b/x", "b/x", "c/b/x", "/a/b/x", "../a/b/x", "../../a/b/x")
  expect not shows(line, "a/", "b")
  expect not shows("a/x", "a/", "...")
}

// Every folder of up to `depth` parts, from a few that often lead to the same place.
fn all_folders(depth: Int) -> List<Text> {
  if depth == 0 { return [""] }
  var found: List<Text> = [""]
  for rest in all_folders(depth - 1) {
    for part in ["", ".", "..", "a", "B."] { found.push("{part}/{rest}") }
  }

  found
}

test "a list shows just the folders that its lines pass through" {
  lines: List<Text> = ["b/a/x", "{each(all_folders(4))}a"]
  shown = Folders(lines)
  for parent in all_folders(2) {
    for name in ["a", "b"] {
      expect shown.has(parent, name) == model.is_passed_through(lines, "{parent}{name}")
    }
  }
}
