// Descriptions that the tests of several subjects share.

pub const camera: Str = embed "../../examples/camera.clips"
pub const editorial: Str = embed "../../examples/editorial.clips"
pub const original: Str = embed "../../examples/original.clips"

pub const slate =
  "name \{reel\}[_\{day\}\{unit\}]\nfield reel number 3\nfield day number 2\nfield unit number 1"

pub const vague = "name \{a\}\{b\}\nfield a text 1+ x\nfield b text 1+ x"
pub const letters = "name \{a\}\nfield a text 1+ a-z A-Z é"
pub const bare_title = "name \{title\}\nfield title text 1+ a-z ."
pub const titled_reel = "name \{title\}_\{reel\}\nfield title text 1+ a-z .\nfield reel number 1"

// It has one optional part inside another.
pub const nested = """
  name \\#\{reel\}[_S\{scene\}T\{take\}[_\{shot\}]].mov
  field reel number 3
  field scene number 1+
  field take number 2
  field shot codes
    W = wide
    CU = close up
  """

// The lines that follow a name line with these two fields.
pub const scene_and_take_fields = "\nfield scene number 2\nfield take number 2"

// Each of these is called after one of its names.
pub const like_12_03_mxf = `name {scene}_{take}.mxf` + scene_and_take_fields
pub const like_s12t03_mxf = `name S{scene}T{take}.mxf` + scene_and_take_fields
pub const like_s12t03_mov = `name S{scene}T{take}.mov` + scene_and_take_fields
pub const like_c001_mxf = "name C\{clip\}.mxf\nfield clip number 3"
