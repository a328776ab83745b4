fn shows(line: Str, parent: Str, name: Str) -> Bool {
  Folders(["0/x", "x", copy line, "z/x"]).has(parent, name)
}

test "a list shows each folder on the way to a line" {
  expect shows(each("a/", "a/x", "a/b/c/x"), "", "a")
  expect shows("a/b/c/x", "a/", "b")
  expect shows("/a/b/x", "/a/", "b")
  expect shows("../../a/x", "../../", "a")
}

test "a folder is found under another spelling" {
  line = each("é/b/", "./é//b/x", "É./B /x", "e\u{301}/./b/x", "é/c/../b/x")
  expect shows(line, each("é/", "./É/", "c/../é//"), "b")
}

test "a name is free if no folder there has it" {
  line = each("a/b", "a/bb/x", "a/c/b/x", "b/x", "c/b/x", "/a/b/x", "../a/b/x", "../../a/b/x")
  expect not shows(line, "a/", "b")
  expect not shows("a/x", "a/", "...")
}
