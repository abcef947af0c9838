pub fn entries_of(batch: Batch) -> List<Entry> {
  narrow = List.filled_by(batch.values.size, at => {
    Entry { key: batch.heavy_key else batch.keys[at], value: batch.values[at] }
  })

  narrow + batch.wide
}

test "a batch keeps values on both sides of what fits in 16 bits" {
  var batch = Batch { heavy_key: each<Int?>(none, 7) }
  values = [Int.min_value(), -1, 0, 65_535, 65_536, Int.max_value()]
  for value in values { batch.push(7, value) }
  expect batch.size() == 6 and batch.values == [0, 65_535]
  expect entries_of(batch).sorted_by(entry => entry.value)
    == values.map(value => Entry { key: 7, value })
  expect batch.successor() == Batch { heavy_key: batch.heavy_key }
}
