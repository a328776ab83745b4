import ./helpers { sample_fields }

// The keys are reel and clip, and the rows begin on line 2.
fn sample_log(rows: [Str]) -> ShotLog {
  numbered =
    List.filled_by(rows.size, at => LogRow { line: at + 2, fields: sample_fields(rows[at]) })
  ShotLog(["reel", "clip"], ["unit", "take"], numbered)
}

test "a clip's rows have all of its keys" {
  log = sample_log(["reel=1 clip=12 take=3", "reel=11 clip=2 take=4", "reel=1 take=5"])
  expect log.fields_for(sample_fields("clip=2 reel=11 ext=mov"))
    == sample_fields("reel=11 clip=2 take=4")
  expect log.fields_for(sample_fields(each("reel=1 clip=2", "reel=12 clip=1"))) fails :no_row
}

test "a clip's rows may repeat, but not differ, even by an empty cell" {
  same = "reel=1 clip=2 take=3"
  clip = sample_fields("reel=1 clip=2")
  expect sample_log([same, same]).fields_for(clip) == sample_fields(same)

  other = each("reel=1 clip=2 take=4", "reel=1 clip=2", "reel=1 clip=2 unit=a take=3")
  log = sample_log(["reel=1 clip=1", same, same, other, "reel=1 clip=2 take=9", same])
  expect log.fields_for(clip) fails Discrepancy.rows_differ(3, 5)
}

test "the leftmost column that contradicts the name is reported, unless the rows differ" {
  row = "reel=1 clip=2 unit=b take=4"
  clip = sample_fields("reel=1 clip=2 take=3 unit=a")
  expect sample_log([row]).fields_for(clip) fails Discrepancy.contradicts("unit", "a", "b")
  expect sample_log([row, "reel=1 clip=2"]).fields_for(clip) fails Discrepancy.rows_differ(2, 3)
  expect sample_log(["reel=1 clip=2 take=3"]).fields_for(clip) succeeds
}
