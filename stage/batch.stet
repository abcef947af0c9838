// Readings on their way to a worker. Moving them between cores is much of what the stage costs, so
// a value that fits in 16 bits, as a packet's size does, takes only that, and a heavy key is sent
// once for its whole batch.

pub data Entry { key: Int, value: Int }

// The readings are in no particular order. Its parcel says which window they belong to.
pub data Batch {
  // The key of every reading, if there's just one.
  heavy_key: Int? = none,
  // Otherwise, the key of each of `values`.
  keys: List<Int> = [],
  values: List<u16> = [],
  // The readings whose values don't fit in `values`.
  wide: List<Entry> = [],
}

pub fn Batch.size(self) -> Int { @values.size + @wide.size }

pub inline fn Batch.push(edit self, key: Int, value: Int) {
  if u16.of(value) is some(narrow) {
    // Taking the key back is quicker than a branch on which kind of batch this is.
    @keys.push(key)
    @keys.truncate(@keys.size - Int(@heavy_key is not none))
    @values.push(narrow)
  } else {
    @wide.push(Entry { key, value })
  }
}

// Returns an empty batch for the same keys, with room for the same readings again.
pub fn Batch.successor(self) -> Batch {
  var next = Batch { heavy_key: @heavy_key }
  next.keys.reserve_exact(@keys.size)
  next.values.reserve_exact(@values.size)
  next.wide.reserve_exact(@wide.size)
  next
}
