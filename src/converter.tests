import ./field
import ./helpers { sample_pattern }
import ./writer { Unwritable }

fn converted(source: Str, target: Str, name: Str) -> Text {
  converter = Converter(Convention(sample_pattern(source)), Convention(sample_pattern(target)))
  written = converter.convert(name)
  "{written.name} ({field.listed(written.lost)})"
}

test "fields move to their new places, and the rest are reported" {
  expect converted(`{camera}{reel}`, `{reel}-{camera}`, "A007") == "007-A ()"
  expect converted(`{camera}{reel}{shot}`, `R{reel}`, "A007CU") == "R007 (camera=A, shot=close)"
}

test "half of an optional part is lost, and the other half isn't made up" {
  expect converted(`{reel}_{scene}`, `{reel}[_S{scene}T{take}]`, "007_4") == "007 (scene=4)"
}

test "a field that the old name left out isn't made up" {
  expect converted(`{reel}[T{take}]`, `{reel}-{take}`, "007T02") == "007-02 ()"
  expect converted(`{reel}[T{take}]`, `{reel}-{take}`, "007") fails Unwritable.missing("take")
}

test "conventions aren't connected if no name could be converted" {
  expect converted(`{reel}`, `{camera}{reel}[{take}]`, "007") fails NoSourceFor {
    names: ["camera"],
  }
}
