import ./description

const fields = "\nfield a text 1+ A-Z a-z é \u{301} space\nfield b text 1+ A-Z a-z"

// Plans a change from names such as x_y, and lists each clip's new name or why it's held.
fn planned(target: Str, names: Str) -> Text {
  converter = Converter(description.compile(`name {a}_{b}` + fields), description.compile(target))
  outcomes = decide(converter, names.split(',').filter(name => name != "").map(name => copy name))
    .map(decision => match decision {
      :rename(new) | :keep(new) => new.name
      :hold(:unreadable(_)) => "unreadable"
      :hold(:discrepancy(_)) => panic("there's no log")
      :hold(:unwritable(_)) => "unwritable"
      :hold(:not_a_file_name(_)) => "impossible"
      :hold(:clash(_, rival)) => "clash:{rival}"
      :hold(:too_long(byte_count)) => "long:{byte_count}"
      :hold(:unprintable_folder) => "unprintable"
      :hold(:ends_in_slash | :onto_folder(_) | :listed_folder) => "folder"
    })

  outcomes.join(" ")
}

const only_a = "name \{a\}\nfield a text 1-2 A-Z a-z é \u{301} space"
const swapped = `name {b}_{a}` + fields

test "a clip that can't be converted doesn't hold up the others" {
  expect planned(only_a, "x_p,7,long_p,y_p") == "x unreadable unwritable y"
  expect planned(only_a, "") == ""
}

test "if several clips would get one name, none of them does" {
  expect planned(only_a, "x_p,y_p,x_q,x_r") == "clash:2 y clash:0 clash:0"
  expect planned(only_a, "x_p,x_p") == "clash:1 clash:0"
}

test "names clash if they differ only in case or in how an accent is encoded" {
  expect planned(only_a, each("x_p,X_q", "é_p,e\u{301}_q")) == "clash:1 clash:0"
}

test "names clash if they differ only in spaces at their ends" {
  expect planned(only_a, each("x_p,x _q", "x_p, x_q", " x_p,X _q")) == "clash:1 clash:0"
  expect planned(only_a, each("x_p,x ", "x_p, x", "x_p,  x  ", "x _p,x")) == "clash:1 unreadable"
}

test "final dots and spaces don't free a listed name, even among all else that's ignored" {
  taken =
    each("é.", "é...", "é. .", "É .", " e\u{301}. ", "é.\u{feff}.\u{200b}", "é\u{a0}.\u{3000}")
  expect planned(only_a, "é_p,{taken}") == "clash:1 unreadable"
}

test "a dot anywhere else tells names apart" {
  expect planned(only_a, "xy_p,{each(".xy", ". xy", "x.y", "xy.z", "xy.\u{301}")}")
    == "xy unreadable"
}

// The byte-order mark, joiners, direction marks, a soft hyphen, a variation selector and a tag.
const invisible: List<Char> = [
  '\u{feff}', '\u{200b}', '\u{200c}', '\u{200d}', '\u{2060}', '\u{200e}', '\u{202a}', '\u{206f}',
  '\u{ad}', '\u{fe0f}', '\u{e0001}',
]

test "nothing invisible in a listed name lets another clip take it" (marks: List<(u8, u8)>) {
  var taken = each("xy", "XY", " xy ", "e\u{301}y").char_list()
  wanted = if taken[0] == 'e' { "éy" } else { "xy" }
  for (at, mark) in marks {
    taken.insert(Int(at) % (taken.size + 1), invisible[Int(mark) % invisible.size])
  }

  expect planned(only_a, "{wanted}_p,{Text.from_chars(taken)},z_p") == "clash:1 unreadable z"
}

test "an accent, or a space inside a name, tells names apart" {
  expect planned(only_a, "e_p,é_p") == "e é"
  expect planned(swapped, "x_p, x_p,  x_p") == "p_x p_ x p_  x"
}

test "a clip never takes another's present name" {
  expect planned(only_a, "x_p,X") == "clash:1 unreadable"
  expect planned(swapped, "x_y,y_x") == "clash:1 clash:0"
}

test "a clip doesn't clash with itself" { expect planned(swapped, "x_x,y_Y") == "x_x Y_y" }
