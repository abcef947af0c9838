pub fn entries_of(batch: Batch) -> List<Entry> {
  narrow = List.filled_by(batch.values.size, at => {
    Entry { key: batch.heavy_key else batch.keys[at], value: batch.values[at] }
  })

  narrow + batch.wide
}

test "a batch keeps values on both sides of what fits in 16 bits" {
  var batch = Batch { heavy_key: each<Int?>(none, 7) }
  values = [Int.min_value(), -1, 0, 65_535, 65_536, Int.max_value()]
  for value in values { batch.push(7, value) }
  expect batch.size() == 6 and batch.values == [0, 65_535]
  expect entries_of(batch).sorted_by(entry => entry.value)
    == values.map(value => Entry { key: 7, value })
}

test "a spare batch is given out once, empty, and only for its own kind of keys" {
  (old_key, key, other_kind) = each<(Int?, Int?, Int?)>((none, none, 7), (7, 8, none))
  var batch = Batch { heavy_key: old_key }, spares = Spares.new()
  for value in [1, -1] { batch.push(7, value) }
  spares.put(batch)
  expect spares.take_for(other_kind) is none
  expect spares.take_for(key) == Batch { heavy_key: key }
  expect spares.take_for(key) is none
  expect spares.successor(batch) == Batch { heavy_key: old_key }
}
