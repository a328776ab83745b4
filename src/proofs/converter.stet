// Why what's lost and gained can be told from the fields that the log added.
part of converter

proof fn changes_are_reported(
  own: Fields,
  added: Fields,
  known: Fields,
  carried: Fields,
  left_out: Fields,
  lost: Fields,
  gained: Fields,
) {
  require every key, _ in added { not own.has(key) }
  require every key: Text {
    known.get(key) == if added.has(key) { added.get(key) } else { own.get(key) }
  }

  require is_divided(known, carried, left_out), is_difference(lost, left_out, added)
  require is_part_of(gained, carried), every key, _ in carried { gained.has(key) == added.has(key) }
  claim are_compatible(own, carried) and is_part_of(gained, added)
  claim is_difference(lost, own, carried) and is_difference(gained, carried, own)
}

proof fn row_is_kept_to(own: Fields, row: Fields, added: Fields, carried: Fields, gained: Fields) {
  require are_compatible(own, row), is_difference(added, row, own)
  require are_compatible(own, carried),
    is_difference(gained, carried, own),
    is_part_of(gained, added)
  claim is_part_of(gained, row) and are_compatible(row, carried)
}
