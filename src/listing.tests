test "a line's folder ends at its last slash" {
  (folder, name) = each(
    ("", "a.mov"),
    ("", `card\a.mov`),
    ("./", "a.mov"),
    ("/", "a.mov"),
    ("/Day 3/é//", "é.mov"),
    ("card/", ""),
    ("card/", ".."),
  )

  expect folder_in(folder + name) == folder and name_in(folder + name) == name
}
